import ./boiler { Burner }
import ./cold { first_chill }
import ./running { run_for, run_to }
import ./samples { no_boiler }

test "left alone, the plan keeps everyone warm for less than the old routine costs" {
  set_time_limit(120s)
  var shift = Shift(Scenario.all[each(0..Scenario.all.size)])
  var routine = copy shift.campus, steps_stopped = 0
  while not shift.is_over() {
    shift.advance()
    follow_routine(edit routine, shift.outlook)
    if shift.campus.load == :off { steps_stopped += 1 }
  }

  expect shift.campus.cold_steps() == 0 and steps_stopped > 0
  expect shift.campus.bill.net() < routine.bill.net() / 2
}

test "a shift opens at 06:00 with nothing on its books, and remembers the night" {
  shift = Shift(:winter)
  expect shift.campus.time == 72 and shift.campus.bill.net() == 0
  expect shift.campus.delivered() == 0 and shift.campus.stored() == 0
  expect [0, 71, 72, 73, 400].all(time => shift.campus_at(time).time == time)
}

test "after a trip the rooms go cold at about the time that's forecast, and recover after a reset" {
  set_time_limit(120s)
  var shift = Shift(:cold_snap)
  shift.obey(no_boiler)
  shift.obey(:trip)
  chill = first_chill(shift.plan.brief, shift.plan.forecast) else panic("no cold is forecast")
  while shift.campus.cold_steps() == 0 { shift.advance() }
  expect (shift.campus.time - chill.time).abs() <= steps_an_hour
  expect shift.campus.ledger.produced == 0

  shift.obey(:reset)
  expect shift.order().load == :full

  // The tank is empty by now, and flat out at 95 °C is the quickest cure that's left.
  var flat_out = copy shift.campus
  for _ in 0..10 * steps_an_hour {
    shift.advance()
    flat_out.advance(Order { load: :full, supply: 95 }, shift.outlook.actual(flat_out.hour()))
  }

  expect not shift.campus.has_cold_building(shift.conditions_at(shift.campus.hour()))
  expect shift.campus.cold_steps() <= flat_out.cold_steps()
}

test "a full night's store keeps everyone warm through a trip that's reset after eight hours" {
  set_time_limit(120s)
  var shift = Shift(:winter)
  shift.obey(:trip)
  run_for(edit shift, 8h)
  expect shift.campus.cold_steps() == 0
}

test "an override starts in the middle of an hour, ends on time, and can't reach into the past" {
  var shift = Shift(:winter)
  run_for(edit shift, 1h + 15m)
  shift.obey(:set(Span { from: 6, until: 8 }, :tank(:shut)))
  expect shift.order().tank == :shut and shift.desk.override_at(6) == Hold {}
  run_for(edit shift, 45m)
  expect shift.order().tank == :open
}

test "a tank that's set to fill only keeps its heat through a trip, and the forecast knows it" {
  var shift = Shift(:winter)
  shift.obey(:set(Span { from: 6, until: 8 }, :tank(:fill_only)))
  shift.obey(:set(Span { from: 6, until: 10 }, :supply(80)))
  shift.obey(no_boiler)
  shift.obey(:trip)
  opening = shift.campus.tank
  forecast = shift.campus_at(8 * 12).tank
  run_for(edit shift, 2h)
  expect shift.campus.tank == opening - shift.campus.ledger.tank_loss
  expect shift.campus.tank == forecast

  // Once the override has run out, the tank is all that there is to heat the water.
  run_for(edit shift, 2h)
  expect shift.campus.tank < opening - shift.campus.ledger.tank_loss - megawatt_hour
}

test "an override that's given back leaves nothing behind in the plan" {
  var shift = Shift(:winter)
  evening = Span { from: 17, until: 20 }
  shift.obey(:set(evening, :load(:off)))
  shift.obey(:set(evening, :tank(:shut)))
  shift.obey(:set(evening, :release_all))
  expect shift.plan.orders[11..14].all(order => order.load == :full and order.tank == :open)
}

test "news of a cold front makes the plan give up shutdowns" {
  var shift = Shift(:winter)
  before = shift.plan.orders.count(order => order.load == :off)
  shift.obey(:announce(:cold_front))
  expect shift.plan.orders.count(order => order.load == :off) < before
}

test "the plan keeps everyone warm through all three surprises at once" {
  set_time_limit(120s)
  var shift = Shift(each(Scenario.winter, Scenario.thaw))
  run_for(edit shift, 7h)
  for surprise in Surprise.all { shift.obey(:announce(surprise)) }
  run_for(edit shift, 28h)
  expect shift.campus.cold_steps() == 0
}

test "when the weather is more than the plant can meet, the plan sees that and never stops" {
  set_time_limit(120s)
  var shift = Shift(:cold_snap)
  run_for(edit shift, 30h)
  shift.obey(:announce(:cold_front))
  shift.obey(:announce(:night_exams))
  expect first_chill(shift.plan.brief, shift.plan.forecast) is not none
  while shift.campus.cold_steps() == 0 and not shift.is_over() {
    expect shift.order().load != :off
    shift.advance()
  }

  expect shift.campus.cold_steps() > 0
}

fn boiler_alone(burner: Burner) -> Shift {
  var shift = Shift(:winter)
  settings: List<Setting> = [:load(:off), :supply(95), :tank(:shut), :boiler(burner)]
  for setting in settings { shift.obey(:set(Span { from: 6, until: 9 }, setting)) }
  shift
}

test "the boiler's heat reaches North Dorm after its warm-up and the water's two hours" {
  var lit = boiler_alone(:on), unlit = boiler_alone(:off)
  while lit.campus.building(:north) == unlit.campus.building(:north) {
    lit.advance()
    unlit.advance()
  }

  expect lit.campus.time == 8 * 12 + 7
}

test "a break restarts the boiler's wait only if time passes in it" {
  (steps_off, oil) = each((1, 47_500_000), (0, 45_000_000))
  var shift = Shift(:winter)
  first = Span { from: 6, until: 7 }
  shift.obey(:set(first, :boiler(:on)))
  run_for(edit shift, 20m)
  shift.obey(:set(first, :boiler(:off)))
  run_for(edit shift, 5m * steps_off)
  shift.obey(:set(first, :boiler(:on)))
  run_to(edit shift, 7)
  expect shift.campus.boiler.oil == oil
}

test "a boiler override that's given back leaves no boiler hours in the plan" {
  var shift = Shift(:winter)
  evening = Span { from: 17, until: 20 }
  shift.obey(:set(evening, :boiler(:on)))
  expect shift.plan.orders.count(order => order.boiler == :on) == 3
  shift.obey(:set(evening, :boiler(none)))
  expect shift.plan.orders.all(order => order.boiler == :off)
}
