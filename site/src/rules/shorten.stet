// When some cold can't be avoided, the planner's earlier steps only put it off. That can leave more
// of it than simply running flat out would.
import ./brief { Brief, horizon }
import ./campus { Campus }
import ./cold { Chill, cold_time_in, first_chill, is_first_chill, stays_warm }
import ./flat_out {
  by_cold_time, flat_out, is_cold_flat_out, is_flat_out, is_lit_from, is_steady_supply,
  is_warm_if_flat_out_is, steady_supplies,
}
import ./plan { Plan }
import ./plant { Order, Supply }
import ./standby { has_no_needless_oil, is_same_but_unlit }

// However much cold the plan forecasts, running flat out at any steady temperature, with the
// plan's own boiler hours, would forecast no less, except by starting it sooner.
pub spec fn is_cold_no_longer_than_flat_out(plan: Plan) -> Bool {
  stays_warm(plan.brief, plan.forecast, 0) or every supply: Supply {
    not is_steady_supply(supply) or is_no_better_flat_out(plan, supply)
  }
}

spec fn is_no_better_flat_out(plan: Plan, supply: Supply) -> Bool {
  every orders: List<Order> {
    if is_flat_out(plan.brief, orders, supply)
        and has_boiler_hours_of(plan, orders)
        and plan.brief.forecast(orders) returns forecast {
      cold_time(forecast) >= cold_time(plan.forecast)
        or is_cold_sooner(plan.brief, forecast, plan.forecast)
    }
  }
}

spec fn has_boiler_hours_of(plan: Plan, orders: [Order]) -> Bool {
  orders.size == horizon
    and every hour in 0..horizon { orders[hour].boiler == plan.orders[hour].boiler }
}

// The steps that occupied buildings have spent too cold by the end, added over the buildings.
spec fn cold_time(forecast: [Campus]) -> Int {
  require forecast.size > 0

  forecast[forecast.size - 1].buildings.sum(building => building.cold_steps)
}

spec fn is_cold_sooner(brief: Brief, forecast: [Campus], other: [Campus]) -> Bool {
  forecast.size == other.size and any moments in 0..=forecast.size {
    stays_warm(brief, other[..moments], 0) and not stays_warm(brief, forecast[..moments], 0)
  }
}

// The best way of running flat out that has less cold time than `plan` and starts the cold no
// sooner, if there is one.
pub fn better_flat_out(plan: Plan) -> Plan? {
  proved require is_warm_if_flat_out_is(plan) and has_no_needless_oil(plan)
  claim (result is none) == is_cold_no_longer_than_flat_out(plan)
  claim if result is some(better) {
    may_replace(better, plan) and is_cold_shorter_and_no_sooner(better, plan)
  }

  chill = try first_chill(plan.brief, plan.forecast)
  var better = List<Plan>()
  for at, supply in steady_supplies {
    invariant every found in better {
      may_replace(found, plan) and is_cold_shorter_and_no_sooner(found, plan)
    }

    invariant better.is_empty() or not is_cold_no_longer_than_flat_out(plan)
    invariant not better.is_empty()
      or every tried in steady_supplies[..at] { is_no_better_flat_out(plan, tried) }

    rival = rival_of(plan, supply)
    prove every orders: List<Order> {
      if is_flat_out(plan.brief, orders, supply) and has_boiler_hours_of(plan, orders) {
        orders == rival.orders
      }
    }

    if shortens_cold(rival, plan, chill) { better.push(rival) }
  }

  better.min_by(by_cold_time)
}

spec fn may_replace(rival: Plan, plan: Plan) -> Bool {
  rival.brief == plan.brief and is_warm_if_flat_out_is(rival) and has_no_needless_oil(rival)
}

// The plan that runs flat out at `supply`, with `plan`'s own boiler hours.
fn rival_of(plan: Plan, supply: Supply) -> Plan {
  proved require is_steady_supply(supply)
    and is_warm_if_flat_out_is(plan)
    and not stays_warm(plan.brief, plan.forecast, 0)
  claim may_replace(result, plan)
    and is_flat_out(plan.brief, result.orders, supply)
    and has_boiler_hours_of(plan, result.orders)
  claim result.forecast == plan.brief.forecast(result.orders)

  orders = flat_out(plan.brief, _ => supply, hour => plan.orders[hour].boiler)
  rival = Plan(plan.brief, orders)
  prove is_cold_flat_out(plan.brief, supply, horizon)
  prove every unlit: List<Order> {
    if is_same_but_unlit(rival, unlit) {
      is_flat_out(plan.brief, unlit, supply) and is_lit_from(plan.brief, unlit, horizon)
    }
  }

  rival
}

spec fn is_cold_shorter_and_no_sooner(rival: Plan, plan: Plan) -> Bool {
  cold_time(rival.forecast) < cold_time(plan.forecast)
    and not is_cold_sooner(plan.brief, rival.forecast, plan.forecast)
}

// `chill` is the plan's first.
fn shortens_cold(rival: Plan, plan: Plan, chill: Chill) -> Bool {
  proved require rival.brief == plan.brief and is_first_chill(chill, plan.brief, plan.forecast, 0)
  claim result == is_cold_shorter_and_no_sooner(rival, plan)

  if cold_time_in(rival.forecast) >= cold_time_in(plan.forecast) { return false }
  first = first_chill(plan.brief, rival.forecast) else return true
  spec moments = chill.time - plan.brief.start.time
  prove stays_warm(plan.brief, plan.forecast[..moments], 0)
    and stays_warm(plan.brief, rival.forecast[..moments], 0) == (first.time >= chill.time)
  first.time >= chill.time
}
