import ./brief { Hold }
import ./desk { Span }
import ./plant { tank_capacity }
import ./running { finish, left_alone_until }
import ./samples { lit_from, off_in, shutdowns, steady_brief }
import ./scenario { Scenario }

test "a cold plan gives way to running flat out, round the operator's overrides" {
  var brief = steady_brief(-5, 20, 0, time: 7)
  brief.holds[10] = Hold { load: :off, supply: 50, tank: :shut }
  lukewarm = Plan(brief, List.filled(horizon, Order { load: :half, supply: 50 }))
  expect not is_warm(lukewarm)

  plan = avoid_cold(lukewarm)
  expect is_warm(plan) and shutdowns(plan.orders) == [10]
  expect plan.orders[10] == Order { load: :off, supply: 50, tank: :shut }
}

test "a plan stays as it is if it's warm, or if running flat out is cold too" {
  (outside, is_mild) = each((0, true), (-40, false))
  plan = Plan(steady_brief(outside, 20, tank_capacity), off_in([0, 1]))
  expect is_warm(plan) == is_mild and avoid_cold(plan) == plan
}

test "stops that only running flat out makes safe leave nobody cold in the real weather" {
  set_time_limit(120s)
  (scenario, now, stop) = each(
    (Scenario.thaw, 25, Span { from: 25, until: 31 }),
    (Scenario.winter, 23, Span { from: 35, until: 47 }),
  )
  var shift = left_alone_until(now, scenario)
  shift.obey(:set(stop, :load(:off)))
  finish(edit shift)
  expect shift.campus.cold_steps() == 0
}

test "the boiler is tried from every hour, at every steady temperature" {
  set_time_limit(120s)
  (hours_off, outside) = each((0, -25), (8, -5), (11, -5), (30, -5))
  var brief = steady_brief(outside, 20, 5_000_000, time: 7)
  for hour in 0..hours_off { brief.holds[hour] = Hold { load: :off } }
  brief.holds[4].boiler = :off

  var expected = List<Plan>()
  for supply in 50..=95 by 5 {
    plans = List.filled_by(horizon, lit => Plan(brief, lit_from(lit, supply)))
    if plans.first_where(is_warm) is some(plan) { expected.push(plan) }
  }

  expect warm_with_boiler(brief) == expected
  expect expected.is_empty() == (hours_off is 0 | 30)
}
