import ../rules/desk { Span }
import ../rules/samples { no_boiler }

test "an area steps up and down with its value" {
  shift = Shift(:winter)

  // The timeline starts at step 24, and each unit shows the campus at the end of its step.
  path = area(shift, campus => if 30 < campus.time <= 40 { 25 } else { 0 })
  expect path == "M 0 100 H 6 V 75 H 16 V 100 H 336 V 100 Z"
}

test "an hour of hot water is a streak that reaches each building when the water does" {
  var shift = Shift(:winter)
  shift.obey(:set(Span { from: 6, until: 7 }, :supply(95)))
  shift.obey(:set(Span { from: 7, until: 8 }, :supply(70)))
  hottest = heat_map(shift).last() else panic("the map is empty")
  expect hottest.temperature == 96_000 and hottest.path.starts_with("M 48 0 H 60 l 4 4 H 52 Z")

  // It begins at the Lecture Hall after 40 minutes, and ends at North Dorm two hours after 07:00.
  expect band_at(shift, 48 + 8, 8) >= band_at(shift, 48 + 7, 8) + 6000
  expect band_at(shift, 60 + 24, 24) <= band_at(shift, 60 + 23, 24) - 6000
}

test "cold is drawn only where a building is both in use and too cold" {
  var shift = Shift(:winter)
  expect Site.all.all(site => cold_strokes(shift, site) == "")
  shift.obey(no_boiler)
  shift.obey(:trip)
  expect cold_strokes(shift, :sports).ends_with("16 H 240")
  expect cold_strokes(shift, :north).ends_with("24 H 336")
}
