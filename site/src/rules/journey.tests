import ./building { Site }

test "what a slug gave the buildings is what each of them took as it passed" {
  shift = Shift(:winter)
  journey = journey_of(shift, 30)
  taken = Site.all.sum(site => shift.campus_at(30 + site.delay).building(site).drawn)
  expect journey.to_buildings == taken and journey.first == 85_000
  expect journey.place == 42 and not journey.is_home
}

test "a journey has a first step and a last" {
  shift = Shift(:winter)
  expect journey_of(shift, 72).to_ground == 0
  expect journey_of(shift, 71).to_ground == 77 * 20
  expect not journey_of(shift, 21).is_home
  expect journey_of(shift, 20).is_home and journey_of(shift, 20).place == 51
}
