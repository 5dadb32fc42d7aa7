// The runs of hours in which a building is in use.
fn bookings(site: Site, day: Int) -> Text {
  var runs = List<Text>(), start = 0
  for hour in 0..=24 {
    if hour < 24 and is_booked(site, day, hour) { continue }
    if start < hour { runs.push("{start}–{hour}") }
    start = hour + 1
  }

  runs.join(", ")
}

test bookings {
  :labs, 0     => "8–19"
  :labs, 1     => "8–19"
  :lectures, 0 => "9–13, 15–18"
  :lectures, 1 => "8–14, 18–21"
  :lectures, 2 => "9–13, 15–18"
  :library, 0  => "9–23"
  :library, 1  => "9–23"
  :sports, 0   => "16–22"
  :sports, 1   => "6–9, 17–22"
  :sports, 3   => "6–9, 17–22"
  :elm, 0      => "0–9, 17–24"
  :elm, 1      => "0–9, 17–24"
  :north, 0    => "0–24"
  :north, 1    => "0–24"
}
