import ./brief { Brief, Hold }
import ./running { run_for, run_to }
import ./samples { no_boiler, off_in, steady_brief }

// Power pays for its gas, except from hour 2 until `until`.
fn cheap_until(until: Int, tank: Int) -> Brief {
  var brief = steady_brief(-10, 200, tank)
  for hour in 2..until { brief.conditions[hour].price = 20 }
  brief
}

test "a profitable shutdown that would chill a building is reported, with what it would save" {
  found = refusals(Plan(cheap_until(10, 0), off_in([])))
  expect found.map(refusal => refusal.span) == [Span { from: 2, until: 10 }]

  // Each hour would save $979.20 of gas and forgo $144 of power, and starting again costs $120.
  expect found[0].saving == 8 * (979_200 - 144_000) - 120_000

  // The Lecture Hall has the least mass for what it leaks, so it cools first.
  expect found[0].chill.site == :lectures and 4 * 12 < found[0].chill.time < 10 * 12
}

test "a shutdown that would leave everyone warm isn't called too cold" {
  expect refusals(Plan(cheap_until(4, 30_000_000), off_in([]))).is_empty()
}

test "hours that the operator holds, or cold that's coming anyway, aren't the plan's refusals" {
  var held = cheap_until(10, 0), doomed = cheap_until(10, 0)
  for hour in 2..10 { held.holds[hour] = Hold { load: :full } }
  for hour in 12..24 { doomed.holds[hour] = Hold { load: :off } }
  expect refusals(Plan(held, off_in([]))).is_empty()
  expect refusals(Plan(doomed, off_in([]))).is_empty()
}

test "each hour gets the reason that applies to it" {
  var shift = Shift(:winter)
  refused = refusals(shift.plan)
  expect reason_for(shift, 18, refused) == :power_pays
  expect reason_for(shift, 24 + 2, refused) == :stored_heat_lasts
  expect reason_for(shift, 20, refused) is :refused(_)

  shift.obey(:set(Span { from: 12, until: 34 }, :load(:off)))
  expect reason_for(shift, 12, []) == :overridden
  expect reason_for(shift, 11, []) is :cold_anyway(_)
  shift.obey(:trip)
  expect reason_for(shift, 12, []) == :tripped
}

test "late in an hour, the cold that's given as a reason isn't already in the past" {
  var shift = Shift(:winter)
  shift.obey(no_boiler)
  shift.obey(:trip)
  run_to(edit shift, 23)
  shift.obey(:reset)
  run_for(edit shift, 35m)
  expect reason_for(shift, 23, []) == :cold_anyway(Chill { site: :elm, time: 23 * 12 + 7 })
}

test "only an hour that's below the stop price, and is the plan's, is put down to it" {
  var shift = Shift(:winter)
  shift.obey(:stop_below(25))
  expect reason_for(shift, 27, []) == :stored_heat_lasts
  shift.obey(:stop_below(30))
  expect reason_for(shift, 27, []) == :below_stop_price(30)
  expect reason_for(shift, 25, []) == :stored_heat_lasts
  shift.obey(:set(Span { from: 27, until: 28 }, :load(:off)))
  expect reason_for(shift, 27, []) == :overridden
  shift.obey(:trip)
  expect reason_for(shift, 28, []) == :tripped
}

test "an hour in which the plan runs below the stop price says what stands in the way" {
  var shift = Shift(:cold_snap)
  shift.obey(:stop_below(60))
  expect reason_for(shift, 23, refusals(shift.plan)) is :despite_stop_price(60, :cold(_))

  shift = Shift(:winter)
  shift.obey(:stop_below(60))
  shift.obey(:set(Span { from: 14, until: 30 }, :load(:off)))
  expect reason_for(shift, 12, []) == :despite_stop_price(60, :boiler_hours)
}
