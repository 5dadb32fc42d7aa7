// Water comes back at 60 °C, so heating it to 80 °C takes 400 kWh.
fn share(load: Load, tank: Tank, valve: TankValve = :open, boiler: Oil = 0) -> (Heat, Heat, Heat) {
  shares = dispatch(Order { load, supply: 80, tank: valve }, boiler, slug_at(60 * degree), tank)
  (shares.to_water, shares.to_tank, shares.dumped)
}

test "spare heat fills the tank, and is dumped once that's full or shut" {
  expect share(:full, 0) == (400_000, 350_000, 0)
  expect share(:full, 0, valve: :fill_only) == (400_000, 350_000, 0)
  expect share(:full, tank_capacity - 100_000) == (400_000, 100_000, 250_000)
  expect share(:full, 0, valve: :shut) == (400_000, 0, 350_000)
}

test "an open tank heats the water while the generator is off, until it's empty" {
  expect share(:off, 1_000_000) == (400_000, -400_000, 0)
  expect share(:off, 150_000) == (150_000, -150_000, 0)
  expect share(:off, 1_000_000, valve: :fill_only) == (0, 0, 0)
  expect share(:off, 1_000_000, valve: :shut) == (0, 0, 0)
}

test "the boiler's heat joins the generator's, and goes to the main, the tank and the fans" {
  expect share(:off, 0, boiler: 500_000) == (400_000, 100_000, 0)
  expect share(:half, tank_capacity - 100_000, boiler: 500_000) == (400_000, 100_000, 400_000)
  expect share(:off, 0, valve: :shut, boiler: 500_000) == (400_000, 0, 100_000)
}

test "water that comes back hotter than was ordered is sent on as it is" {
  shares = dispatch(Order { load: :half, supply: 50 }, 0, slug_at(70 * degree), 0)
  expect shares == Dispatch { to_water: 0, to_tank: 400_000, dumped: 0 }
}

test "an hour flat out burns 19.2 MWh of gas and sells 7.2 MWh of power, after one start" {
  var bill = Bill {}
  bill.charge(:off, :full, 100)
  for _ in 1..12 { bill.charge(:full, :full, 100) }
  expect bill == Bill { gas: 979_200, starts: 120_000, power_sold: 720_000 }
  expect bill.net() == 379_200
}

test "selling at a negative price costs money, and changing load isn't a start" {
  var bill = Bill {}
  bill.charge(:full, :half, -20)
  expect bill == Bill { gas: 43_350, starts: 0, power_sold: -5500 }
}

test "a start is charged at either load, and a stop costs nothing" {
  (previous, load) = (Load.all[each(0..3)], Load.all[each(0..3)])
  var bill = Bill {}
  bill.charge(previous, load, 0)
  expect bill.starts == if (previous, load) is (:off, :half) | (:off, :full) { 120_000 } else { 0 }
}

expect break_even_price == 136
