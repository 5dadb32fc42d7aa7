// The steps by which a plan is made, in order. Each has a file of its own.
import ./brief { Brief }
import ./flat_out { avoid_cold, is_warm_if_flat_out_is }
import ./plan { Plan }
import ./plant { Order }
import ./postpone { put_off_cold }
import ./search
import ./shorten { better_flat_out, is_cold_no_longer_than_flat_out }
import ./standby { call_on_boiler, has_no_needless_oil }
import ./stocking { stock_up }
import ./stop_price { has_no_needless_run, keep_stop_price }

// The search starts from `guess`, and goes over the hours up to `passes` times. The first three
// steps only propose orders. The rest each add a promise, and keep those of the steps before.
pub fn make_plan(take brief: Brief, guess: [Order], passes: Int, is_tripped: Bool) -> Plan {
  claim result.brief == brief
  claim is_warm_if_flat_out_is(result)
    and has_no_needless_oil(result)
    and has_no_needless_run(result)
  claim is_tripped or is_cold_no_longer_than_flat_out(result)

  // 1. Start with the stop price's stops already made, since small changes wouldn't get to them.
  stocked = stock_up(brief, guess, passes)

  // 2. Search for cheap, warm orders that leave the boiler alone.
  cheap = search.improve(brief, stocked, passes)

  // 3. If those lead to cold, change the water so that it comes as late as it can.
  proposed = put_off_cold(brief, cheap)

  // 4. Apply the shutdown rule, which withdraws any stop that's followed by cold.
  var plan = Plan(brief, proposed)

  // 5. If there's still cold, run flat out where that keeps everyone warm.
  plan = avoid_cold(plan)

  // 6. If it doesn't, light the boiler.
  plan = call_on_boiler(plan)

  // 7. Add whichever of the stop price's stops are missing and safe.
  plan = keep_stop_price(plan)

  // 8. Shorten the cold that's left. A trip may be reset at any time, so there it matters more to
  // put the cold off.
  if is_tripped { plan } else { shorten_cold(plan) }
}

// Runs flat out in place of the plan, if that has less cold time and starts the cold no sooner.
// That loses the stop price's stops, so step 7 is taken again.
fn shorten_cold(take plan: Plan) -> Plan {
  proved require is_warm_if_flat_out_is(plan)
    and has_no_needless_oil(plan)
    and has_no_needless_run(plan)
  claim result.brief == plan.brief and is_cold_no_longer_than_flat_out(result)
  claim is_warm_if_flat_out_is(result)
    and has_no_needless_oil(result)
    and has_no_needless_run(result)

  // A plan that's no colder than it has to be stays as it is.
  claim if is_cold_no_longer_than_flat_out(plan) { result == plan }

  // Those stops add no cold, so each round has less than the last.
  loop {
    better = better_flat_out(plan) else return plan
    plan = keep_stop_price(better)
  }
}
