// An operator can end a shift in ways whose cost or cold only comes after it. This plays such
// endings, has a relief operator take over by hand, and judges the shift by Thursday morning.
import ./campus { Campus }
import ./contest { Contest }
import ./desk { Setting, Span }
import ./results { ColdGap, Results, Run }
import ./routine { follow_routine }
import ./running { finish, left_alone_until, run_to, wednesday }
import ./scenario { Scenario }
import ./shift { Command, Shift }

const thursday = wednesday + 24

fn from_hour(from: Size, hours: Size, setting: Setting) -> Command {
  :set(Span { from, until: from + hours }, setting)
}

// Each is given at Wed 02:00. There's one for every control, and some outlast the shift.
const endings: List<Command> = [
  from_hour(50, 4, :load(:off)), from_hour(53, 12, :load(:off)), from_hour(50, 12, :load(:full)),
  from_hour(50, 12, :supply(50)), from_hour(50, 12, :tank(:shut)), from_hour(53, 12, :boiler(:on)),
  :trip,
]

fn relieved(take shift: Shift) -> Campus {
  finish(edit shift)
  for command in [from_hour(wednesday, 48, :release_all), :reset] {
    if not shift.has_obeyed(command) { shift.obey(command) }
  }

  run_to(edit shift, thursday)
  shift.campus
}

// Leaves a scenario to the plan until `hour`, gives the commands, and finishes the shift.
fn finished(scenario: Scenario, hour: Int, commands: [Command]) -> Results {
  var contest = Contest(scenario)
  run_to(edit contest, hour)
  for command in commands { contest.obey(command) }
  finish(edit contest)
  contest.results()
}

fn own_run(results: Results) -> Run { results.own else panic("the operator did nothing") }

fn dollars(money: Int) -> Int { (money + 500).floor_div(1000) }

fn cost_of(campus: Campus) -> Int { campus.bill.net() - campus.stored() / 1000 * 30 }

test "however a shift ends, it's judged by what becomes of the campus that it hands over" {
  set_time_limit(300s)
  var night = Contest(each(Scenario.cold_snap, Scenario.winter, Scenario.thaw))
  run_to(edit night, 50)
  alone = relieved(night.shift)
  expect alone.cold_steps() == 0

  for ending in endings {
    var contest = copy night
    contest.obey(ending)
    finish(edit contest)
    own = relieved(contest.shift)
    extra_cold = own.cold_steps() - alone.cold_steps()
    extra_cost = cost_of(own) - cost_of(alone)
    expect contest.results().verdict()
      == if extra_cold > 0 {
        :colder(ColdGap {
          steps: extra_cold,
          next_day: extra_cold - contest.shift.campus.cold_steps(),
        })
      } else if extra_cost.abs() < 1000 {
        :level
      } else if extra_cost > 0 {
        :dearer(extra_cost)
      } else {
        :cheaper(-extra_cost)
      }
  }
}

test "stopping for just the last hour of the cold snap leaves people cold the next day" {
  set_time_limit(120s)
  stop = [from_hour(53, 1, :load(:off)), from_hour(53, 1, :boiler(:off))]
  results = finished(:cold_snap, 53, stop)
  shift = own_run(results).handed_over
  expect dollars(shift.bill.net()) == 2769 and shift.cold_steps() == 0
  expect results.verdict() is :colder(gap) and gap.next_day == gap.steps
}

test "a stop that would outlast the shift is no dearer than one that ends with it" {
  set_time_limit(120s)
  results = finished(:thaw, 50, [from_hour(50, 12, :load(:off))])
  own = own_run(results)
  expect own.a_day_later.ledger.from_boiler == 0 and dollars(own.final_cost()) == 6608
  expect results.verdict() == :level
}

test "boiler hours that are set for after the shift leave nobody cold" {
  set_time_limit(120s)
  results = finished(:thaw, 50, [from_hour(54, 12, :boiler(:on))])
  expect results.own is none and results.plan_alone.a_day_later.cold_steps() == 0
}

test "a full tank at the end makes the next day cheaper, which wins back some of its cost" {
  set_time_limit(120s)
  results = finished(:winter, 50, [from_hour(50, 4, :load(:full))])
  own = own_run(results)
  expect dollars(own.handed_over.bill.net()) == 5918
  expect (own.handed_over.tank + 500_000) / 1_000_000 == 28
  expect own.next_day_cost() < results.plan_alone.next_day_cost()
  expect results.verdict() is :dearer(extra) and dollars(extra) < 1519
}

test "left alone, nobody is cold in three days, and each run's books are as they're pinned here" {
  set_time_limit(120s)
  (scenario, plan_books, final_cost, routine_figures) = each(
    (Scenario.winter, [3_618_600, 7_419_900, -35_836_891], 8495, [12_859, 6749, -71, 19_822]),
    (Scenario.cold_snap, [3_373_800, 8_477_700, -17_474_041], 9002, [9975, 6192, -83, 16_417]),
    (Scenario.thaw, [1_858_500, 5_137_200, -49_011_365], 6608, [18_623, 9350, 119, 27_617]),
  )
  Results { own, plan_alone, routine } = finished(scenario, 6, [])
  expect own is none
  expect plan_alone.a_day_later.cold_steps() == 0 and routine.a_day_later.cold_steps() == 0
  expect [plan_alone, routine].all(run => run.a_day_later.ledger.from_boiler == 0)
  expect dollars(plan_alone.final_cost()) == final_cost

  // The plan's books are exact, and never stopping's are rounded as the report rounds them.
  expect plan_books == [
    plan_alone.handed_over.bill.net(),
    plan_alone.a_day_later.bill.net(),
    plan_alone.a_day_later.stored(),
  ]

  expect routine_figures == [
    dollars(routine.handed_over.bill.net()),
    dollars(routine.next_day_cost()),
    (routine.a_day_later.stored() + 50_000).floor_div(100_000),
    dollars(routine.final_cost()),
  ]
}

test "news in the last hour reaches all three next days, and the yardsticks just carry on" {
  set_time_limit(120s)
  var night = Contest(:winter)
  run_to(edit night, 53)
  news: List<Command> = [:announce(:cold_front), :announce(:price_spike), :announce(:night_exams)]
  var contest = copy night
  for command in [:trip] + news { contest.obey(command) }
  finish(edit contest)
  results = contest.results()

  var own = copy night.shift, alone = copy night.shift, routine = copy night.routine
  own.obey(:trip)
  for command in news {
    own.obey(command)
    alone.obey(command)
  }

  while routine.hour() < thursday { follow_routine(edit routine, alone.outlook) }
  expect own_run(results).a_day_later == relieved(own)
  expect results.plan_alone.a_day_later == relieved(alone)
  expect results.routine.a_day_later == routine
}

test "handing over ends a trip, and an override that hasn't begun" {
  var shift = Shift(:winter)
  shift.obey(from_hour(20, 12, :tank(:shut)))
  shift.obey(:trip)
  shift.hand_over()
  expect shift.order().load != :off and shift.plan.orders.all(order => order.tank == :open)
}

test "oil that was burned in the shift is gone in the next day" {
  set_time_limit(120s)
  own = own_run(finished(:thaw, 6, [:trip, from_hour(6, 12, :boiler(:on))]))
  expect dollars(own.handed_over.bill.net()) == 7200
  expect own.a_day_later.ledger.from_boiler == 48_000_000 and own.a_day_later.bill.oil == 7_200_000
}

test "a warm boiler burns on into the next day without warming up again" {
  set_time_limit(120s)
  var shift = left_alone_until(50, :cold_snap)
  for command in [from_hour(50, 3, :boiler(:off)), from_hour(53, 1, :boiler(:on)), :trip] {
    shift.obey(command)
  }

  finish(edit shift)
  shift.hand_over()
  shift.advance()
  expect shift.campus.boiler.heat == 500_000 and shift.campus.ledger.from_boiler == 3_500_000
}

test "the next day has no stop price, and its plan just carries on" {
  set_time_limit(120s)
  var contest = Contest(:winter)
  run_to(edit contest, 50)
  contest.obey(:stop_below(60))
  finish(edit contest)
  expect not contest.shift.plan.brief.below_stop_price.has(true)
  expect own_run(contest.results()).a_day_later == relieved(contest.shift)
}
