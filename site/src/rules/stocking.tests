import ./desk { Span, StopPrice }
import ./plan { is_warm }
import ./running { run_for, run_to }
import ./samples { boiler_hours, no_boiler }
import ./scenario { Scenario }
import ./shift { Shift }

// The hours of a whole shift whose price was below the stop price, and those in which it ran
// anyway.
data Played { shift: Shift, cheap: List<Int> = [], ran: List<Int> = [] }

fn played(scenario: Scenario, price: StopPrice) -> Played {
  var found = Played { shift: Shift(scenario) }
  found.shift.obey(:stop_below(price))
  for hour in 6..54 {
    expect is_warm(found.shift.plan)
    run_for(edit found.shift, 1h)
    if scenario.price(hour) >= price { continue }
    found.cheap.push(hour)
    if found.shift.campus.load != :off { found.ran.push(hour) }
  }

  found
}

test "in Midwinter, the plan stops for every hour below $25 or $30, with no cold and no oil" {
  set_time_limit(120s)
  (price, hours) = each((25, "50 51"), (30, "26 27 28 49 50 51 52"))
  Played { shift, cheap, ran } = played(:winter, price)
  expect cheap.map(hour => "{hour}").join(" ") == hours and ran.is_empty()
  expect shift.campus.cold_steps() == 0 and shift.campus.ledger.from_boiler == 0
}

test "in the thaw, the plan stocks up for all 33 hours below $60" {
  set_time_limit(120s)
  Played { cheap, ran, .. } = played(:thaw, 60)
  expect cheap.size == 33 and ran.is_empty()
}

test "a stop price that the cold snap can't afford costs neither warmth nor oil" {
  set_time_limit(300s)
  Played { shift, cheap, ran } = played(:cold_snap, 60)
  expect cheap.size == 23 and 0 < ran.size < 12
  expect shift.campus.cold_steps() == 0 and shift.campus.ledger.from_boiler == 0
}

test "if the same stops by hand would keep everyone warm without oil, the plan makes them all" {
  set_time_limit(300s)
  scenario = each(Scenario.winter, Scenario.cold_snap, Scenario.thaw)
  price: StopPrice = each(30, 45, 60)
  var shift = Shift(scenario), by_hand = copy shift
  shift.obey(:stop_below(price))
  cheap = List.filled_by(24, later => 6 + later).filter(hour => scenario.price(hour) < price)
  for hour in cheap {
    by_hand.obey(:set(Span { from: hour, until: hour + 1 }, :load(:off)))
  }

  is_affordable = is_warm(by_hand.plan) and boiler_hours(by_hand.plan.orders).is_empty()
  expect is_affordable == cheap.all(hour => shift.plan.orders[hour - 6].load == :off)
  expect is_warm(shift.plan) and boiler_hours(shift.plan.orders).is_empty()
}

test "cold that's coming anyway isn't made longer to save heat for a stop" {
  set_time_limit(120s)
  var without = Shift(:winter)
  without.obey(no_boiler)
  without.obey(:trip)
  run_to(edit without, 22)
  without.obey(:reset)
  var asked = copy without
  asked.obey(:stop_below(60))
  expect not is_warm(without.plan)
  expect asked.campus_at(46 * 12).cold_steps() <= without.campus_at(46 * 12).cold_steps()
}
