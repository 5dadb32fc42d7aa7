import ./brief { Hold }
import ./cold { first_chill }
import ./plan { Plan }
import ./plant { tank_capacity }
import ./samples { off_in, shutdowns, steady_brief }

fn plan_for(brief: Brief) -> Plan { Plan(brief, improve(brief, first_guess(), 8)) }

test "it fills the tank while power is dear, and stops while it's cheap" {
  var brief = steady_brief(0, 200, 0)
  for hour in 10..14 { brief.conditions[hour].price = 10 }
  plan = plan_for(brief)
  expect shutdowns(plan.orders) == [10, 11, 12, 13]
  expect plan.forecast[10 * 12].tank > plan.forecast[14 * 12].tank
  expect first_chill(brief, plan.forecast) is none
}

test "it dumps heat when power alone pays for the gas" {
  plan = plan_for(steady_brief(10, 300, tank_capacity))
  expect plan.orders.all(order => order.load == :full)
  expect plan.forecast[12 * 12].ledger.dumped > 0
}

test "it runs at a loss when the alternative is a cold building" {
  plan = plan_for(steady_brief(-12, -200, tank_capacity))
  expect first_chill(plan.brief, plan.forecast) is none
  expect shutdowns(plan.orders).size < 8
}

test "it sends hot water before the cold arrives" {
  var brief = steady_brief(8, 140, tank_capacity)
  for hour in 12..18 { brief.conditions[hour].outside = -18_000 }
  plan = plan_for(brief)
  expect plan.orders[11].supply >= plan.orders[4].supply + 15
  expect first_chill(brief, plan.forecast) is none
}

test "it stores heat ahead of a stop that the operator has ordered" {
  var brief = steady_brief(-5, 20, 0)
  for hour in 12..19 { brief.holds[hour] = Hold { load: :off } }
  plan = plan_for(brief)
  expect plan.forecast[12 * 12].tank > tank_capacity / 2
  expect first_chill(brief, plan.forecast) is none
}

test "replaying from the first change gives the same score as playing it all" (
  first: u8,
  second: u8,
) {
  brief = steady_brief(-5, 20, 5_000_000, time: 7)
  orders = off_in([Int(first) % 40, Int(second) % 40])
  expect Rehearsal(brief, off_in([3])).score_of(brief, orders) == Rehearsal(brief, orders).score
}
