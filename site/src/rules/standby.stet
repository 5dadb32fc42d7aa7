// When the plan may call on the boiler. `lighting.stet` only proposes hours for it.
import ./flat_out { is_warm }
import ./lighting
import ./plan {
  Plan, has_no_needless_oil, has_no_boiler_hours, needs_more_than_generator, stays_warm,
  without_boiler,
}

// `plan` is the best that was found without the boiler.
pub fn call_on_boiler(take plan: Plan) -> Plan {
  proved require has_no_boiler_hours(plan.brief, plan.orders)
  proved require stays_warm(plan.brief, plan.forecast, 0) or needs_more_than_generator(plan.brief)
  claim result.brief == plan.brief and has_no_needless_oil(result)

  // The boiler is only ever chosen against cold, so a plan that's warm stays as it is.
  claim if stays_warm(plan.brief, plan.forecast, 0) { result == plan }

  if is_warm(plan) or plan.brief.start.boiler.oil == 0 { return plan }

  lit = Plan(plan.brief, lighting.propose(plan.brief, plan.orders))
  unlit = Plan(plan.brief, without_boiler(plan.brief, lit.orders))
  if is_warm(unlit) { return unlit }

  // Some cold is over before the boiler could do anything about it.
  if is_warm(lit) or cold_so_far(lit) < cold_so_far(unlit) { lit } else { plan }
}

fn cold_so_far(plan: Plan) -> List<Int> { plan.forecast.map(campus => campus.cold_steps()) }
