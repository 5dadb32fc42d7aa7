import ./alert { alert_for }
import ./brief { Hold }
import ./desk { Span }
import ./plant { tank_capacity }
import ./running { finish, left_alone_until, run_for, run_to }
import ./samples { off_in, shutdowns, steady_brief }
import ./scenario { Scenario }
import ./shift { Shift }

test "a cold plan gives way to running flat out, round the operator's overrides" {
  var brief = steady_brief(-5, 20, 0, time: 7)
  brief.holds[10] = Hold { load: :off, supply: 50, tank: :shut }
  lukewarm = Plan(brief, List.filled(horizon, Order { load: :half, supply: 50 }))
  expect not is_warm(lukewarm)

  plan = avoid_cold(lukewarm)
  expect is_warm(plan) and shutdowns(plan.orders) == [10]
  expect plan.orders[10] == Order { load: :off, supply: 50, tank: :shut }
}

test "a plan stays as it is if it's warm, or if running flat out is cold too" {
  (outside, is_mild) = each((0, true), (-40, false))
  plan = Plan(steady_brief(outside, 20, tank_capacity), off_in([0, 1]))
  expect is_warm(plan) == is_mild and avoid_cold(plan) == plan
}

test "stops that only running flat out makes safe leave nobody cold in the real weather" {
  set_time_limit(120s)
  (scenario, now, stop) = each(
    (Scenario.thaw, 25, Span { from: 25, until: 31 }),
    (Scenario.winter, 23, Span { from: 35, until: 47 }),
  )
  var shift = left_alone_until(now, scenario)
  shift.obey(:set(stop, :load(:off)))
  finish(edit shift)
  expect shift.campus.cold_steps() == 0
}

test "the boiler is tried from every hour, at every steady temperature" {
  set_time_limit(120s)
  (hours_off, outside) = each((0, -25), (8, -5), (11, -5), (30, -5))
  var brief = steady_brief(outside, 20, 5_000_000, time: 7)
  for hour in 0..hours_off { brief.holds[hour] = Hold { load: :off } }
  brief.holds[4].boiler = :off

  var expected = List<Plan>()
  for supply in 50..=95 by 5 {
    plans = List.filled_by(horizon, lit => Plan(brief, lit_from(lit, supply)))
    if plans.first_where(is_warm) is some(plan) { expected.push(plan) }
  }

  expect warm_with_boiler(brief) == expected
  expect expected.is_empty() == (hours_off is 0 | 30)
}

fn lit_from(lit: Int, supply: Supply) -> List<Order> {
  List.filled_by(horizon, hour => Order {
    load: :full,
    supply,
    boiler: if hour < lit { :off } else { :on },
  })
}

fn after_trip(from: Int, until: Int) -> Shift {
  var shift = left_alone_until(from, :winter)
  shift.obey(:trip)
  run_to(edit shift, until)
  shift.obey(:reset)
  shift
}

test "after a reset, the tank isn't charged with heat that would shorten the cold" {
  set_time_limit(120s)
  var shift = after_trip(10, 24 + 4)
  forecast = shift.plan.forecast
  expect shift.campus.cold_steps() == 0 and forecast[forecast.size - 1].cold_steps() <= 100 / 5
  finish(edit shift)
  expect shift.campus.cold_steps() <= 4 * 12
}

fn cold_at_end(brief: Brief, orders: [Order]) -> Int {
  brief.forecast(orders).last()?.cold_steps() else panic("there's no forecast")
}

test "of equally good temperatures, the plan takes one that's least cold in worse weather" {
  set_time_limit(120s)
  var shift = after_trip(24 + 6, 24 + 16)
  run_to(edit shift, 24 + 17)
  (plan, worst) = (shift.plan, shift.plan.brief.in_worst_weather())
  (mild, hot) = (lit_from(horizon, 70), lit_from(horizon, 95))
  expect cold_at_end(plan.brief, mild) == cold_at_end(plan.brief, hot)
  expect cold_at_end(worst, mild) > cold_at_end(worst, hot)
  expect plan.orders == lit_from(horizon, plan.orders[0].supply)
  expect cold_at_end(worst, plan.orders) == cold_at_end(worst, hot)
}

test "a few minutes of cold under a stop price bring no warning of more" {
  set_time_limit(120s)
  var shift = left_alone_until(18, :winter)
  shift.obey(:stop_below(55))
  run_to(edit shift, 24 + 7)
  run_for(edit shift, 10m)
  expect shift.campus.cold_steps() > 0 and alert_for(shift) is :all_warm | :cold_possible(_)

  // The stop price gets back the stops that there's heat for, which are nine of its ten.
  expect shutdowns(shift.plan.orders).count(later => shift.plan.brief.asks_to_stop(later)) == 9
}

test "nor does the cold that follows a trip" {
  set_time_limit(120s)
  var shift = after_trip(24 + 6, 24 + 16)
  run_to(edit shift, 24 + 17)
  run_for(edit shift, 55m)
  expect alert_for(shift) is :all_warm | :cold_possible(_)
}
