import ./desk { Span }
import ./running { left_alone_until, run_for, run_to }
import ./samples { no_boiler }
import ./scenario { Scenario }

test "cold that's more than a day away is announced" {
  var shift = Shift(:cold_snap)
  expect alert_for(shift) == :all_warm
  shift.obey(no_boiler)
  shift.obey(:set(Span { from: 24, until: 36 }, :load(:off)))
  expect alert_for(shift) is :cold_coming(chill) and chill.time > shift.campus.time + 288
}

test "after a trip, cold is announced at every step until it comes, and then it's named" {
  var shift = Shift(:cold_snap)
  shift.obey(:trip)
  while alert_for(shift) is :cold_coming(chill) {
    expect chill.time > shift.campus.time and shift.campus.cold_steps() == 0
    shift.advance()
  }

  alert = alert_for(shift)
  shift.advance()
  expect alert == :cold_now(Site.all.filter(site => shift.campus.building(site).cold_steps == 1))
}

test "cold that the weather brings to a stop price's plan doesn't come unannounced" {
  set_time_limit(120s)
  var shift = left_alone_until(10, :cold_snap)
  shift.obey(:stop_below(40))
  run_to(edit shift, 24 + 14)
  expect alert_for(shift) == :all_warm

  run_to(edit shift, 24 + 15)
  expect alert_for(shift) == :cold_possible(Chill { site: :north, time: (24 + 19) * 12 + 7 })
  while shift.campus.time < (24 + 20) * 12 + 6 {
    expect alert_for(shift) != :all_warm
    shift.advance()
  }

  expect alert_for(shift) == :cold_now([:north]) and shift.campus.cold_steps() == 0
}

test "left alone, the console gives the all-clear on every hour" {
  set_time_limit(120s)
  var shift = Shift(each(Scenario.winter, Scenario.cold_snap))
  while not shift.is_over() {
    expect alert_for(shift) == :all_warm
    run_for(edit shift, 1h)
  }
}
