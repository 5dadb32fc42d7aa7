import ./alert { alert_for }
import ./desk { Span }
import ./results { ColdGap }
import ./running { finish, run_for, run_to }
import ./samples { no_boiler }

test "the plan alone does just what it would have done with no operator, news and all" {
  var touched = Contest(:winter), untouched = Contest(:winter)
  run_for(edit touched, 35m)
  run_for(edit untouched, 35m)
  touched.obey(:trip)
  touched.obey(:announce(:cold_front))
  untouched.obey(:announce(:cold_front))
  run_for(edit touched, 2h + 30m)
  run_for(edit untouched, 2h + 30m)

  // A second command mustn't start the comparison again.
  touched.obey(:reset)
  expect touched.has_intervened() and not untouched.has_intervened()
  expect touched.plan_alone() == untouched.shift.campus
  expect touched.plan_alone() != touched.shift.campus
  expect touched.routine == untouched.routine and touched.routine.time == 72 + 37
}

test "nothing changes once the shift is over" {
  set_time_limit(120s)
  var contest = Contest(:thaw)
  run_for(edit contest, 48h + 25m)
  contest.obey(:trip)
  expect contest.shift.campus.time == 54 * 12 and contest.routine.time == 54 * 12
  expect not contest.shift.desk.is_tripped
}

test "dumping heat at a loss is dearer than the plan, which is cheaper than the old routine" {
  set_time_limit(120s)
  var wasteful = Contest(:thaw), unaided = Contest(:thaw)
  wasteful.obey(:set(Span { from: 6, until: 14 }, :load(:full)))
  run_for(edit wasteful, 48h)
  run_for(edit unaided, 48h)
  expect wasteful.results().verdict() is :dearer(_)
  expect unaided.results().verdict() is :unaided(saving) and saving > 0
}

test "a plan that left people colder than never stopping isn't just praised for its saving" {
  set_time_limit(120s)
  var contest = Contest(:winter)
  run_for(edit contest, 33h)
  contest.obey(:announce(:cold_front))
  contest.obey(:announce(:night_exams))
  contest.obey(no_boiler)
  run_for(edit contest, 15h)
  expect contest.routine.cold_steps() == 0

  // The plan's boiler now spares that cold, so the run without one is judged in its place.
  played = contest.results()
  results = Results { ..played, own: none, plan_alone: played.own else panic("no override") }
  next_day = results.plan_alone.next_day_cold() - results.routine.next_day_cold()
  expect results.verdict()
    == :unaided_colder(ColdGap { steps: contest.shift.campus.cold_steps() + next_day, next_day })
}

test "pressing a button that's already down doesn't beat the plan" {
  set_time_limit(120s)
  var contest = Contest(:winter)
  run_for(edit contest, 30h)
  contest.obey(:set(Span { from: 36, until: 39 }, :load(none)))
  run_for(edit contest, 18h)
  expect contest.results().verdict() is :unaided(_)
}

test "choosing a stop price counts as touching a control, unless it's already chosen" {
  var contest = Contest(:winter)
  contest.obey(:stop_below(none))
  expect not contest.has_intervened()

  // No price in Midwinter is below this.
  contest.obey(:stop_below(0))
  expect contest.has_intervened()
  run_for(edit contest, 25m)
  contest.obey(:stop_below(0))
  expect contest.shift.plan.brief.start.time == 72
}

test "neither yardstick feels the stop price" {
  set_time_limit(120s)
  var touched = Contest(:winter), untouched = Contest(:winter)
  touched.obey(:stop_below(60))
  run_for(edit touched, 18h)
  run_for(edit untouched, 18h)
  expect touched.plan_alone() == untouched.shift.campus and touched.routine == untouched.routine
  expect touched.shift.campus != untouched.shift.campus
}

test "the plan meets a cold front in the cold snap with oil, and never stopping doesn't" {
  set_time_limit(120s)
  var contest = Contest(:cold_snap)
  run_to(edit contest, 31)
  contest.obey(:announce(:cold_front))
  expect alert_for(contest.shift) == :all_warm
  finish(edit contest)
  Results { plan_alone, routine, .. } = contest.results()
  expect plan_alone.handed_over.cold_steps() < 24 and plan_alone.handed_over.ledger.from_boiler > 0
  expect routine.handed_over.cold_steps() == 13 * 12 + 11
    and routine.a_day_later.ledger.from_boiler == 0
}
