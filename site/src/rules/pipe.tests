test "a hot slug moves one place each step, and cools as it goes" {
  cold = slug_at(ground)
  var water = List.filled(slug_count, cold)
  expect circulate(edit water, slug_at(88 * degree)) == 0
  expect water.map(temperature_of)[..2] == [88_000, 8000]

  // It's 80 degrees warmer than the ground, so it loses 0.08 of a degree, which is 1.6 kWh.
  expect circulate(edit water, cold) == 1600
  expect water.map(temperature_of)[..3] == [8000, 87_920, 8000]
}

test "water loses about two degrees to the ground in two hours" {
  var slug = slug_at(90 * degree)
  for _ in 0..24 { slug = cooled(slug) }
  expect 88_000 < temperature_of(slug) < 88_100
}
