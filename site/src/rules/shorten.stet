// When some cold can't be avoided, the planner's earlier steps only put it off. That can leave more
// of it than simply running flat out would.
import ./brief { horizon }
import ./cold { Chill, first_chill, is_first_chill, stays_warm }
import ./flat_out { cold_steps_in, flat_out, rank, steady_supplies }
import ./plan {
  Plan, cold_time, has_no_needless_cold, has_no_needless_cold_time, has_no_needless_oil,
  is_cold_flat_out, is_cold_sooner, is_flat_out, is_no_better_flat_out, is_same_but_flat_out,
  is_same_but_unlit,
}
import ./plant { Order, Supply }

// The best way of running flat out that has less cold time than `plan` and starts the cold no
// sooner, if there is one.
pub fn better_flat_out(plan: Plan) -> Plan? {
  proved require has_no_needless_cold(plan) and has_no_needless_oil(plan)
  claim (result is none) == has_no_needless_cold_time(plan)
  claim if result is some(better) { may_replace(better, plan) and is_less_cold(better, plan) }

  chill = try first_chill(plan.brief, plan.forecast)
  var better = List<Plan>()
  for at, supply in steady_supplies {
    invariant every found in better { may_replace(found, plan) and is_less_cold(found, plan) }
    invariant better.is_empty() or not has_no_needless_cold_time(plan)
    invariant not better.is_empty()
      or every tried in steady_supplies[..at] { is_no_better_flat_out(plan, tried) }

    rival = rival_of(plan, supply)
    prove every orders: List<Order> {
      if is_same_but_flat_out(plan, orders, supply) { orders == rival.orders }
    }

    if is_better(rival, plan, chill) { better.push(rival) }
  }

  better.min_by(rank)
}

spec fn may_replace(rival: Plan, plan: Plan) -> Bool {
  rival.brief == plan.brief and has_no_needless_cold(rival) and has_no_needless_oil(rival)
}

// The plan that runs flat out at `supply`, with `plan`'s own boiler hours.
fn rival_of(plan: Plan, supply: Supply) -> Plan {
  proved require supply % 5 == 0
    and has_no_needless_cold(plan)
    and not stays_warm(plan.brief, plan.forecast, 0)
  claim may_replace(result, plan) and is_same_but_flat_out(plan, result.orders, supply)
  claim result.forecast == plan.brief.forecast(result.orders)

  orders = flat_out(plan.brief, _ => supply, hour => plan.orders[hour].boiler)
  rival = Plan(plan.brief, orders)
  prove is_cold_flat_out(plan.brief, supply, horizon)
  prove every unlit: List<Order> {
    if is_same_but_unlit(rival, unlit) { is_flat_out(plan.brief, unlit, supply, horizon) }
  }

  rival
}

spec fn is_less_cold(rival: Plan, plan: Plan) -> Bool {
  cold_time(rival.forecast) < cold_time(plan.forecast)
    and not is_cold_sooner(plan.brief, rival.forecast, plan.forecast)
}

// `chill` is the plan's first.
fn is_better(rival: Plan, plan: Plan, chill: Chill) -> Bool {
  proved require rival.brief == plan.brief and is_first_chill(chill, plan.brief, plan.forecast, 0)
  claim result == is_less_cold(rival, plan)

  if cold_steps_in(rival.forecast) >= cold_steps_in(plan.forecast) { return false }
  first = first_chill(plan.brief, rival.forecast) else return true
  spec moments = chill.time - plan.brief.start.time
  prove stays_warm(plan.brief, plan.forecast[..moments], 0)
    and stays_warm(plan.brief, rival.forecast[..moments], 0) == (first.time >= chill.time)
  first.time >= chill.time
}
