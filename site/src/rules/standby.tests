import ./brief { Brief, Hold, horizon }
import ./campus { Campus }
import ./cold { first_chill }
import ./desk { Span }
import ./pipe { slug_at }
import ./plant { Order }
import ./running { finish, left_alone_until, run_for, run_to }
import ./samples { boiler_hours, off_in, shutdowns, steady_brief }
import ./scenario { Scenario }
import ./shift { Shift }
import ./units { degree, megawatt_hour }

fn first_cold(plan: Plan) -> Int? {
  first_chill(plan.brief, plan.forecast).map(chill => chill.time)
}

test "the boiler sees the cold snap through a four-hour trip" {
  set_time_limit(120s)
  var shift = left_alone_until(15, :cold_snap)
  shift.obey(:trip)
  expect boiler_hours(shift.plan.orders)[0] <= 1
  expect first_cold(shift.plan) is some(time) and time > 26 * 12
  run_to(edit shift, 19)
  shift.obey(:reset)
  finish(edit shift)
  expect shift.campus.cold_steps() == 0 and shift.campus.ledger.from_boiler <= 27 * megawatt_hour
}

test "a short trip that stored heat covers burns no oil" {
  set_time_limit(120s)
  var shift = left_alone_until(9, :winter)
  shift.obey(:trip)
  expect not boiler_hours(shift.plan.orders).is_empty()
  run_to(edit shift, 11)
  shift.obey(:reset)
  expect shift.campus.ledger.from_boiler == 0 and boiler_hours(shift.plan.orders).is_empty()
}

test "the boiler covers a stop that the operator orders, unless it's overridden too" {
  set_time_limit(120s)
  var shift = left_alone_until(15, :cold_snap)
  afternoon = Span { from: 15, until: 19 }
  shift.obey(:set(afternoon, :load(:off)))
  lit = boiler_hours(shift.plan.orders)
  expect is_warm(shift.plan) and lit[0] <= 1
  expect shutdowns(shift.plan.orders).all(hour => hour < 4 or hour > lit[lit.size - 1])

  var denied = copy shift
  denied.obey(:set(afternoon, :boiler(:off)))
  expect not is_warm(denied.plan)

  finish(edit shift)
  expect shift.campus.cold_steps() == 0 and shift.campus.ledger.from_boiler <= 24 * megawatt_hour
}

test "the plan chooses no boiler hours once the oil is gone" {
  set_time_limit(120s)
  var shift = Shift(:thaw)
  shift.obey(:trip)
  shift.obey(:set(Span { from: 6, until: 15 }, :boiler(:on)))
  expect not is_warm(shift.plan) and boiler_hours(shift.plan.orders).size == 9
}

// The generator is held off for so many hours, from an empty tank, and then runs flat out.
fn stopped_for(hours: Int, outside: Int) -> Plan {
  var brief = steady_brief(outside, 20, 0)
  for hour in 0..hours { brief.holds[hour] = Hold { load: :off } }
  Plan(brief, off_in([]))
}

test "every hour of oil is needed if the weather misses its forecast, and the rest is warm then" {
  plan = call_on_boiler(stopped_for(each(5, 7, 9), -3))
  worst = plan.brief.in_worst_weather()
  expect is_warm(plan) and first_chill(worst, worst.forecast(plan.orders)) is none
  expect not boiler_hours(plan.orders).is_empty()
  for hour in boiler_hours(plan.orders) {
    var orders = copy plan.orders
    orders[hour].boiler = :off
    expect first_chill(worst, worst.forecast(orders)) is not none
  }
}

fn cold_time(plan: Plan) -> Int { plan.forecast[plan.forecast.size - 1].cold_steps() }

test "cold that has already come is shortened, by lighting at once" {
  frozen = stopped_for(30, -5).forecast[8 * 12]
  brief = Brief { ..steady_brief(-5, 20, 0), start: frozen }
  unlit = Plan(brief, List.filled(horizon, Order { load: :full, supply: 95 }))
  plan = call_on_boiler(unlit)
  expect first_cold(plan) == frozen.time and plan.orders[0].boiler == :on
  expect cold_time(plan) < cold_time(unlit)
}

test "in a trip, oil isn't kept back from rooms that are too cold for it to cure" {
  set_time_limit(120s)
  (scenario, now, wait) = each((Scenario.cold_snap, 15, 6), (Scenario.winter, 6, 12))
  var shift = left_alone_until(now, scenario)
  shift.obey(:set(Span { from: now, until: now + wait }, :boiler(:off)))
  shift.obey(:trip)
  run_to(edit shift, now + wait)
  expect first_cold(shift.plan) == shift.campus.time and shift.order().boiler == :on

  // That's what shortens the cold, once the generator is reset.
  var unlit = copy shift
  unlit.obey(:set(Span { from: now + wait, until: now + wait + 3 }, :boiler(:off)))
  expect cold_if_reset_in(3, shift) < cold_if_reset_in(3, unlit)
}

fn cold_if_reset_in(hours: Int, take shift: Shift) -> Int {
  run_for(edit shift, 1h * hours)
  shift.obey(:reset)
  finish(edit shift)
  shift.campus.cold_steps()
}

test "no oil is burned against cold that's over before its heat could arrive" {
  var brief = steady_brief(5, 20, 0)
  brief.start = Campus(0, slug_at(90 * degree), 18_900, 0)
  plan = call_on_boiler(Plan(brief, off_in([])))
  expect not is_warm(plan) and boiler_hours(plan.orders).is_empty()
}

test "a stop that takes nearly all the oil is forecast warm, with no boiler hour left idle" {
  set_time_limit(120s)
  (scenario, now, hours) = each((Scenario.winter, 15, 12), (Scenario.thaw, 6, 24))
  var shift = left_alone_until(now, scenario)
  shift.obey(:set(Span { from: now, until: now + hours }, :load(:off)))
  plan = shift.plan
  expect is_warm(plan)
  for hour in boiler_hours(plan.orders) { expect plan.forecast[hour * 12].boiler.oil > 0 }
}
