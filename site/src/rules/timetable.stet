// When each building has people in it. The week alternates between two days of classes.
import ./building { Site }

// `day` counts from Monday, and `hour` from midnight.
pub fn is_booked(site: Site, day: Int, hour: Int) -> Bool {
  is_monday_pattern = day % 2 == 0
  match site {
    :labs => 8 <= hour < 19
    :lectures if is_monday_pattern => 9 <= hour < 13 or 15 <= hour < 18
    :lectures => 8 <= hour < 14 or 18 <= hour < 21
    :library => 9 <= hour < 23
    :sports if is_monday_pattern => 16 <= hour < 22
    :sports => 6 <= hour < 9 or 17 <= hour < 22
    :elm => hour < 9 or hour >= 17
    :north => true
  }
}
