import ./alert { alert_for }
import ./running { finish, left_alone_until, run_for, run_to }
import ./samples { lit_from, shutdowns }
import ./shift { Shift }

fn after_trip(from: Int, until: Int) -> Shift {
  var shift = left_alone_until(from, :winter)
  shift.obey(:trip)
  run_to(edit shift, until)
  shift.obey(:reset)
  shift
}

test "after a reset, the tank isn't charged with heat that would shorten the cold" {
  set_time_limit(120s)
  var shift = after_trip(10, 24 + 4)
  forecast = shift.plan.forecast
  expect shift.campus.cold_steps() == 0 and forecast[forecast.size - 1].cold_steps() <= 100 / 5
  finish(edit shift)
  expect shift.campus.cold_steps() <= 4 * 12
}

fn cold_at_end(brief: Brief, orders: [Order]) -> Int {
  brief.forecast(orders).last()?.cold_steps() else panic("there's no forecast")
}

test "of equally good temperatures, the plan takes one that's least cold in worse weather" {
  set_time_limit(120s)
  var shift = after_trip(24 + 6, 24 + 16)
  run_to(edit shift, 24 + 17)
  (plan, worst) = (shift.plan, shift.plan.brief.in_worst_weather())
  (mild, hot) = (lit_from(horizon, 70), lit_from(horizon, 95))
  expect cold_at_end(plan.brief, mild) == cold_at_end(plan.brief, hot)
  expect cold_at_end(worst, mild) > cold_at_end(worst, hot)
  expect plan.orders == lit_from(horizon, plan.orders[0].supply)
  expect cold_at_end(worst, plan.orders) == cold_at_end(worst, hot)
}

test "a few minutes of cold under a stop price bring no warning of more" {
  set_time_limit(120s)
  var shift = left_alone_until(18, :winter)
  shift.obey(:stop_below(55))
  run_to(edit shift, 24 + 7)
  run_for(edit shift, 10m)
  expect shift.campus.cold_steps() > 0 and alert_for(shift) is :all_warm | :cold_possible(_)

  // The stop price gets back the stops that there's heat for, which are nine of its ten.
  expect shutdowns(shift.plan.orders).count(later => shift.plan.brief.asks_to_stop(later)) == 9
}

test "the cold that follows a trip brings no warning of more" {
  set_time_limit(120s)
  var shift = after_trip(24 + 6, 24 + 16)
  run_to(edit shift, 24 + 17)
  run_for(edit shift, 55m)
  expect alert_for(shift) is :all_warm | :cold_possible(_)
}
