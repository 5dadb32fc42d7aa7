// What five minutes must do to the campus, as someone who read its gauges before and after would
// check it. Apart from the rate at which the main cools, none of this calls the code that takes the
// step, so a slip there can't change both.
import ./boiler { Burner }
import ./building { Building, Site }
import ./campus { Campus, Conditions }
import ./pipe { cooled, slug_capacity, slug_count }
import ./plant { Order, TankValve, tank_capacity }
import ./units { degree, steps_an_hour }

pub spec fn carries_out(order: Order, before: Campus, after: Campus) -> Bool {
  after.time == before.time + 1
    and after.load == order.load
    and after.ledger.produced
      == before.ledger.produced + order.load.heat + oil_burned(before, after)
    and obeys_burner(order.boiler, before, after)
    and obeys_valve(order.tank, before, after)
    and sends_as_ordered(order, before, after)
    and dumps_only_spare_heat(order, before, after)
}

// The boiler gives nothing and costs nothing until it has been On for six steps without a break.
// Then it gives 6 MW for as long as its oil lasts, at $150 a megawatt-hour.
pub spec fn obeys_burner(burner: Burner, before: Campus, after: Campus) -> Bool {
  burned = oil_burned(before, after)
  is_burning = burner == :on and before.boiler.steps_on >= 6
  after.boiler.steps_on == (if burner == :on { before.boiler.steps_on + 1 } else { 0 })
    and burned == (if is_burning { min(6_000_000 / 12, before.boiler.oil) } else { 0 })
    and after.boiler.heat == burned
    and after.bill.oil == before.bill.oil + burned / 1000 * 150
}

spec fn oil_burned(before: Campus, after: Campus) -> Int { before.boiler.oil - after.boiler.oil }

// A tank leaks no more than a 4,000th of its heat. Apart from that, one that's set to "Fill only"
// never falls, and a shut one never moves.
pub spec fn obeys_valve(valve: TankValve, before: Campus, after: Campus) -> Bool {
  level = level_but_for_leak(before, after)
  0 <= (level - after.tank) * 4000 <= level and match valve {
    :open => true
    :fill_only => level >= before.tank
    :shut => level == before.tank
  }
}

// The water leaves at the ordered temperature if the generator, the boiler and an open tank have
// the heat for that, and otherwise it gets all that they have. Water that came back hotter is sent
// on as it is.
pub spec fn sends_as_ordered(order: Order, before: Campus, after: Campus) -> Bool {
  returning = before.water[slug_count - 1]
  ordered = order.supply * degree * slug_capacity
  reserve = if order.tank == :open { before.tank } else { 0 }
  available = order.load.heat + oil_burned(before, after) + reserve
  after.water[0] == max(returning, min(ordered, returning + available))
}

// What the water and the tank don't take is dumped, which happens only if the tank is shut or full.
spec fn dumps_only_spare_heat(order: Order, before: Campus, after: Campus) -> Bool {
  level = level_but_for_leak(before, after)
  to_water = after.water[0] - before.water[slug_count - 1]
  dumped = after.ledger.dumped - before.ledger.dumped
  dumped == order.load.heat + oil_burned(before, after) - to_water - (level - before.tank)
    and dumped >= 0
    and (dumped == 0 or order.tank == :shut or level == tank_capacity)
}

spec fn level_but_for_leak(before: Campus, after: Campus) -> Int {
  after.tank + (after.ledger.tank_loss - before.ledger.tank_loss)
}

// Each building is handed the slug that was just upstream, and the water loses what it draws.
pub spec fn warms_rooms(conditions: Conditions, before: Campus, after: Campus) -> Bool {
  every site: Site {
    arriving = cooled(before.water[site.delay - 1])
    (was, now) = (before.buildings[Int(site)], after.buildings[Int(site)])
    after.water[site.delay] == arriving - now.drawn and feels(site, arriving, conditions, was, now)
  }
}

// A building's rooms gain just what it draws, less what they lose to the weather. The step counts
// as a cold one if they were too cold when it began.
pub spec fn feels(
  site: Site,
  arriving: Int,
  conditions: Conditions,
  was: Building,
  now: Building,
) -> Bool {
  fans = if conditions.usage[Int(site)] == :occupied { site.fans } else { 0 }
  to_weather = (site.walls + fans) * (was.heat / site.mass - conditions.outside) / steps_an_hour

  now.inlet == arriving / slug_capacity
    and now.drawn >= 0
    and now.heat == was.heat + now.drawn - to_weather
    and now.received == was.received + now.drawn
    and now.cold_steps == was.cold_steps + if is_cold(was, site, conditions) { 1 } else { 0 }
}

// Too cold is below 19 °C with people in the building.
pub spec fn is_cold(building: Building, site: Site, conditions: Conditions) -> Bool {
  conditions.usage[Int(site)] == :occupied and building.heat < 19_000 * site.mass
}
