// The search only makes small changes, and will trade a little cold for money, so it can miss the
// plainest way of keeping everyone warm.
import ./brief { Brief, horizon }
import ./plan { Plan, first_chill, has_no_needless_cold, is_cold_flat_out, stays_warm }
import ./plant { Order, Supply, highest_supply, lowest_supply }
import ./rehearsal { Rehearsal }

// If `plan` forecasts cold, tries running flat out with the water at each steady temperature. Of
// those that keep everyone warm, the best score wins, since it favors rooms with warmth to spare.
pub fn avoid_cold(take plan: Plan) -> Plan {
  claim result.brief == plan.brief and has_no_needless_cold(result)

  // A plan that's warm stays as it is, and so does one whose cold this can't cure.
  claim result == plan
    or (not stays_warm(plan.brief, plan.forecast, 0)
      and stays_warm(result.brief, result.forecast, 0))

  if is_warm(plan) { return plan }

  var warm = List<Plan>()
  for supply in lowest_supply..=highest_supply by 5 {
    invariant not warm.is_empty() or every tried: Supply {
      tried >= supply or tried % 5 != 0 or is_cold_flat_out(plan.brief, tried)
    }

    if warm_flat_out(plan.brief, supply) is some(found) { warm.push(found) }
  }

  warm.min_by(found => Rehearsal(found.brief, found.orders).score) else plan
}

fn warm_flat_out(brief: Brief, supply: Supply) -> Plan? {
  claim match result {
    some(plan) => plan.brief == brief and stays_warm(brief, plan.forecast, 0)
    none => is_cold_flat_out(brief, supply)
  }

  plan = Plan(brief, List.filled(horizon, Order { load: :full, supply }))
  if is_warm(plan) { plan } else { none }
}

pub fn is_warm(plan: Plan) -> Bool {
  claim result == stays_warm(plan.brief, plan.forecast, 0)

  first_chill(plan.brief, plan.forecast) is none
}
