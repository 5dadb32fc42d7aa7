import ./boiler { Burner }
import ./desk { Span }
import ./running { left_alone_until, run_for }

fn hold(edit shift: Shift, from: Size, until: Size, burner: Burner?) {
  shift.obey(:set(Span { from, until }, :boiler(burner)))
}

test "the first heat is timed from when the boiler was lit, even late in an hour" {
  var shift = Shift(:winter)
  run_for(edit shift, 40m)
  hold(edit shift, 6, 7, :on)
  expect first_heat_in(shift, 6) == :cut_short and next_lit(shift) == 80

  // Lit at 06:40, it burns from 07:10, and that slug leaves at 07:15.
  hold(edit shift, 7, 9, :on)
  run_for(edit shift, 10m)
  expect [6, 7, 8].map(hour => first_heat_in(shift, hour))
    == [:arrives(9 * 12 + 3), :arrives(9 * 12 + 3), :already_burning]
  expect next_lit(shift) is none and oil_runs_out(shift.plan) is none
}

test "the next lighting is after any break, and there's none once the oil has gone" {
  var shift = Shift(:winter)
  hold(edit shift, 6, 8, :on)
  hold(edit shift, 10, 18, :on)
  hold(edit shift, 20, 21, :on)
  run_for(edit shift, 5m)
  expect next_lit(shift) == 10 * 12

  // The first two hours burn 9 MWh, and the other 39 last six and a half.
  expect oil_runs_out(shift.plan) == 17 * 12 and first_heat_in(shift, 17) == :no_oil
  run_for(edit shift, 4h)
  expect next_lit(shift) is none
}

test "the plan's boiler hours name the first cold that the same orders would have without them" {
  set_time_limit(120s)
  var shift = left_alone_until(15, :cold_snap)
  shift.obey(:set(Span { from: 15, until: 19 }, :load(:off)))
  hold(edit shift, 30, 31, :on)
  var orders = copy shift.plan.orders
  for later, order in shift.plan.orders {
    if later != 15 { orders[later] = Order { ..order, boiler: :off } }
  }

  brief = shift.plan.brief
  chill = first_chill(brief, brief.forecast(orders)) else panic("the boiler isn't needed")
  expect [16, 25, 30].map(hour => boiler_reason(shift, hour))
    == [some(:prevents(chill)), none, some(:overridden)]
}

test "cold that has already come isn't said to be prevented, and isn't named once it's past" {
  set_time_limit(120s)
  var shift = left_alone_until(15, :cold_snap)
  hold(edit shift, 15, 21, :off)
  shift.obey(:trip)
  run_for(edit shift, 6h + 25m)
  expect boiler_reason(shift, 21) is some(:too_late_for(chill)) and chill.time == shift.campus.time
}
