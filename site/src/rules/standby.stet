// When the plan may call on the boiler. `lighting.stet` only proposes hours for it.
import ./brief { has_no_boiler_hours, with_holds, without_boiler }
import ./cold { stays_warm }
import ./flat_out {
  is_warm_if_flat_out_is, needs_more_than_boiler, needs_more_than_generator, warm_with_boiler,
}
import ./lighting
import ./plan { Plan, is_warm }
import ./plant { Order }
import ./trial { Trial }

// The plan chooses the boiler only if someone would be cold without it, both under the same orders
// and running flat out.
pub spec fn has_no_needless_oil(plan: Plan) -> Bool {
  has_no_boiler_hours(plan.brief, plan.orders)
    or (needs_more_than_generator(plan.brief) and is_cold_without_boiler(plan))
}

spec fn is_cold_without_boiler(plan: Plan) -> Bool {
  every orders: List<Order> {
    if is_same_but_unlit(plan, orders) and plan.brief.forecast(orders) returns forecast {
      not stays_warm(plan.brief, forecast, 0)
    }
  }
}

pub spec fn is_same_but_unlit(plan: Plan, orders: [Order]) -> Bool {
  has_no_boiler_hours(plan.brief, orders)
    and every hour, order in plan.orders { Order { ..orders[hour], boiler: order.boiler } == order }
}

// `plan` is the best that was found without the boiler.
pub fn call_on_boiler(take plan: Plan) -> Plan {
  proved require has_no_boiler_hours(plan.brief, plan.orders)
  proved require stays_warm(plan.brief, plan.forecast, 0) or needs_more_than_generator(plan.brief)
  claim result.brief == plan.brief
    and is_warm_if_flat_out_is(result)
    and has_no_needless_oil(result)

  // The boiler is only ever chosen against cold, so a plan that's warm stays as it is.
  claim if stays_warm(plan.brief, plan.forecast, 0) { result == plan }

  if is_warm(plan) { return plan }

  lit = with_boiler(plan)
  unlit = same_but_unlit(lit)
  if is_warm(unlit) { return unlit }

  // Some cold is over before the boiler could do anything about it.
  if is_warm(lit) or is_cold_later_or_shallower(lit, unlit) { lit } else { plan }
}

fn with_boiler(plan: Plan) -> Plan {
  claim result.brief == plan.brief
  claim stays_warm(plan.brief, result.forecast, 0) or needs_more_than_boiler(plan.brief)

  brief = plan.brief
  proposed = if brief.start.boiler.oil > 0 {
    Plan(brief, lighting.propose(brief, plan.orders))
  } else {
    plan
  }

  if is_warm(proposed) { return proposed }

  // Orders that put off the worst weather's cold can bring cold that the forecast's needn't have.
  warm = warm_with_boiler(brief)
  if warm.is_empty() { return proposed }
  trimmed = Plan(brief, lighting.trim(brief, warm))
  if is_warm(trimmed) { trimmed } else { warm[0] }
}

pub fn same_but_unlit(plan: Plan) -> Plan {
  claim result.brief == plan.brief and has_no_boiler_hours(plan.brief, result.orders)
  claim stays_warm(plan.brief, result.forecast, 0) or is_cold_without_boiler(plan)

  orders = without_boiler(plan.brief, plan.orders)
  prove every other: List<Order> {
    if is_same_but_unlit(plan, other) { other == orders }
  }

  prove if with_holds(plan.brief, orders) returns held { held == orders }
  Plan(plan.brief, orders)
}

fn is_cold_later_or_shallower(plan: Plan, other: Plan) -> Bool {
  Trial(plan.brief, plan.orders).shortfalls < Trial(other.brief, other.orders).shortfalls
}
