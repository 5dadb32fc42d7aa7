import ./pipe { slug_at }

fn dorm_after(room: Temperature, water: Temperature, usage: Usage) -> Building {
  Building(:north, room).after(:north, slug_at(water), usage, -4 * degree)
}

test "a cool building opens its valve wide, and loses heat through its walls and fans" {
  dorm = dorm_after(20_000, 80_000, :occupied)
  expect dorm.valve == 100 and dorm.inlet == 80_000

  // That's 46 kW for each of 60 degrees, for five minutes. It loses 50 kW for each of 24.
  expect dorm.drawn == 230_000
  expect dorm.heat == 20_000 * 750 + 230_000 - 100_000
}

// What a building in use at 20 °C draws from water at 80, and what its rooms gain when it's −4
// outside. Each kilowatt a degree passes 5 kWh from the water, or 2 kWh to the weather.
fn drawn_and_gained(site: Site) -> (Heat, Heat) {
  before = Building(site, 20_000)
  after = before.after(site, slug_at(80_000), :occupied, -4 * degree)
  (after.drawn, after.heat - before.heat)
}

test drawn_and_gained {
  :labs     => (200_000, 104_000)
  :lectures => (190_000, 106_000)
  :library  => (170_000, 102_000)
  :sports   => (170_000, 110_000)
  :elm      => (210_000, 130_000)
  :north    => (230_000, 130_000)
}

test "the fans only run while people are in" {
  expect dorm_after(20_000, 15_000, :expecting).heat == 20_000 * 750 - 88_000
  expect dorm_after(20_000, 15_000, :empty).heat == 20_000 * 750 - 88_000
}

test "the valve follows the thermostat" {
  expect dorm_after(21_000, 81_000, :occupied).valve == 50
  expect dorm_after(21_000, 81_000, :occupied).drawn == 115_000
  expect dorm_after(21_500, 81_000, :occupied).valve == 0
  expect dorm_after(19_000, 81_000, :empty).valve == 0
  expect dorm_after(19_000, 81_000, :expecting).valve == 100
}

test "water that's colder than the rooms gives them nothing" {
  expect dorm_after(20_000, 15_000, :occupied).drawn == 0
}

test "a building is only too cold while people are in it" {
  expect dorm_after(18_999, 80_000, :occupied).cold_steps == 1
  expect dorm_after(19_000, 80_000, :occupied).cold_steps == 0
  expect dorm_after(15_000, 80_000, :expecting).cold_steps == 0
  expect dorm_after(15_000, 80_000, :empty).cold_steps == 0
}

expect Site.all.size == site_count
expect Site.all.map(site => site.delay).max() == 2 * steps_an_hour
expect Site.all.map(site => site.delay * 5) == [20, 40, 60, 80, 100, 120]
