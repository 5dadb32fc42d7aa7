import ./pipe { temperature_of }
import ./plant { TankValve }

const freezing = Conditions { outside: -5 * degree, price: 50, usage: [Usage.occupied; site_count] }

fn warm_campus() -> Campus { Campus(0, slug_at(60 * degree), 21 * degree, 10_000_000) }

test "one step, worked by hand" {
  var campus = warm_campus()
  campus.advance(Order { load: :full, supply: 80 }, freezing)

  // Of 750 kWh, 400 heat the slug by 20 degrees and 350 go to the tank.
  expect campus.water[0] == slug_at(80 * degree)
  expect campus.ledger.tank_loss == 2587 and campus.tank == 10_350_000 - 2587

  // Each of the 51 slugs that stay in the ground is 52 degrees warmer than it.
  expect campus.ledger.main_loss == 51 * 1040

  // The labs' valve is half open to water at 59.948 °C.
  expect campus.building(:labs).drawn == 40 * 38_948 / 12 / 2
  expect campus.water[4] == 1_200_000 - 1040 - campus.building(:labs).drawn
  expect campus.bill.net() == 1600 * 51 - 600 * 50
}

test "the figures that the page shows balance, whatever the orders" (orders: List<Order>) {
  var campus = warm_campus()
  for order in orders {
    for _ in 0..steps_an_hour { campus.advance(order, freezing) }
    expect campus.ledger.produced == campus.delivered() + campus.stored() + campus.ledger.lost()
  }
}

test "two days without heat freeze the rooms, and every cold step is counted" {
  var campus = warm_campus(), cold = 0
  for _ in 0..48 * steps_an_hour {
    cold += Site.all.count(site => campus.temperature(site) < 19_000)
    campus.advance(Order { load: :off, supply: 95 }, Conditions { ..freezing, outside: -30_000 })
  }

  expect campus.temperature(:north) < 0 and campus.tank == 0
  expect campus.cold_steps() == cold and campus.has_cold_building(freezing)
  expect not warm_campus().has_cold_building(freezing)
}

// The water that leaves, the tank and what's dumped, a step after an order for 80 °C. The water
// comes back at 60 °C, so that takes 400 kWh.
fn outcome(load: Load, valve: TankValve, tank: Tank) -> (Temperature, Heat, Heat) {
  start = Campus(0, slug_at(60 * degree), 21 * degree, tank)
  campus = start.after(Order { load, supply: 80, tank: valve }, freezing)
  (temperature_of(campus.water[0]), campus.tank, campus.ledger.dumped)
}

test outcome {
  :off, :open, 4_400_000        => (80_000, 3_999_000, 0)
  :off, :open, 100_000          => (65_000, 0, 0)
  :off, :fill_only, 4_000_000   => (60_000, 3_999_000, 0)
  :off, :shut, 4_000_000        => (60_000, 3_999_000, 0)
  :full, :open, 3_650_000       => (80_000, 3_999_000, 0)
  :full, :fill_only, 3_650_000  => (80_000, 3_999_000, 0)
  :full, :fill_only, 29_900_000 => (80_000, 29_992_500, 250_000)
  :full, :shut, 4_000_000       => (80_000, 3_999_000, 350_000)
}

test "oil is on the bill as it's burned, and makes no power" {
  var campus = warm_campus()
  for _ in 0..steps_an_hour {
    campus.advance(Order { load: :off, supply: 80, boiler: :on }, freezing)
  }

  expect campus.ledger.from_boiler == 3_000_000 and campus.ledger.from_generator() == 0
  expect campus.bill == Bill { oil: 450_000 } and campus.bill.net() == 450_000
}
