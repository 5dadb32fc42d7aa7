import ./brief { Hold }
import ./plant { tank_capacity }
import ./samples { off_in, shutdowns, steady_brief }

test "a shutdown that the tank can cover is kept" {
  plan = Plan(steady_brief(0, 20, tank_capacity), off_in([0, 1, 2, 3]))
  expect shutdowns(plan.orders) == [0, 1, 2, 3]
  expect first_chill(plan.brief, plan.forecast) is none
}

test "a shutdown that would chill a building is cut short, however much it would save" {
  brief = steady_brief(-5, -500, 0)
  proposed = off_in([0, 1, 2, 3, 4, 5, 6, 7])
  expect first_chill(brief, brief.forecast(proposed)) is not none

  // The heat in the main and the walls lasts three hours, and a fourth would be too many.
  plan = Plan(brief, proposed)
  expect shutdowns(plan.orders) == [0, 1, 2]
  expect first_chill(plan.brief, plan.forecast) is none
  expect first_chill(brief, brief.forecast(off_in([0, 1, 2, 3]))) is not none
}

test "no shutdown is recommended so late that the forecast wouldn't see its effects" {
  plan = Plan(steady_brief(5, 20, tank_capacity), off_in([23, 24, 29]))
  expect shutdowns(plan.orders) == [23]
}

test "the operator may stop the generator, and the forecast then shows the cold" {
  var brief = steady_brief(-5, 20, 0)
  for hour in 2..10 { brief.holds[hour] = Hold { load: :off } }
  plan = Plan(brief, off_in([0]))
  expect shutdowns(plan.orders) == [2, 3, 4, 5, 6, 7, 8, 9]
  expect first_chill(plan.brief, plan.forecast) is not none
}

test "no stop is chosen in or before an hour for which the plan chose the boiler" {
  var proposed = off_in([0, 2, 3])
  proposed[2].boiler = :on
  var brief = steady_brief(0, 20, tank_capacity)
  expect shutdowns(Plan(brief, proposed).orders) == [3]

  // The operator's own boiler hours don't count, and nor do the operator's stops.
  brief.holds[0] = Hold { load: :off }
  expect shutdowns(Plan(brief, proposed).orders) == [0, 3]
  brief.holds[2] = Hold { boiler: :on }
  expect shutdowns(Plan(brief, proposed).orders) == [0, 2, 3]
}

test "a plan that's made in the middle of an hour changes its order on the hour" {
  plan = Plan(steady_brief(0, 20, tank_capacity, time: 127), off_in([1]))
  stopped = plan.forecast.filter(campus => campus.load == :off).map(campus => campus.time)

  // Each moment shows the load of the step that led to it.
  expect stopped.first() == 133 and stopped.last() == 144
  expect plan.forecast.last()?.time == 120 + 359
}
