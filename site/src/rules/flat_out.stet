// The search only makes small changes, and will trade a little cold for money, so it can miss the
// plainest way of keeping everyone warm.
import ./boiler { Burner }
import ./brief { Brief, has_no_boiler_hours, horizon }
import ./cold { cold_time_in, first_cold_hour, stays_warm }
import ./plan { Plan, is_warm }
import ./plant { Order, Supply }
import ./rehearsal { Rehearsal }

// The temperatures at which the planner tries holding the water steady. The claims have their own
// `is_steady_supply`, so that leaving one out here can't leave it out of the promises too.
pub const steady_supplies: List<Supply> = [50, 55, 60, 65, 70, 75, 80, 85, 90, 95]

pub spec fn is_steady_supply(supply: Supply) -> Bool { supply % 5 == 0 }

// Full load and an open tank, with the water and the boiler that are given for each hour, except
// where the operator says otherwise.
pub fn flat_out(brief: Brief, water: fn(Int) -> Supply, boiler: fn(Int) -> Burner) -> List<Order> {
  List.filled_by(horizon, hour => brief.holds[hour].apply(Order {
    load: :full,
    supply: water(hour),
    boiler: boiler(hour),
  }))
}

// Flat out at one temperature, with the boiler On from the hour `lit`, or else never.
pub fn steady_flat_out(brief: Brief, supply: Supply, lit: Int = horizon) -> List<Order> {
  claim is_flat_out(brief, result, supply) and is_lit_from(brief, result, lit)

  flat_out(brief, _ => supply, hour => if hour >= lit { :on } else { :off })
}

// The plan forecasts cold only if running flat out would too, at each of 50, 55 and so on to 95 °C,
// both without the boiler and with it On from any one hour onward.
pub spec fn is_warm_if_flat_out_is(plan: Plan) -> Bool {
  stays_warm(plan.brief, plan.forecast, 0)
    or (needs_more_than_generator(plan.brief) and needs_more_than_boiler(plan.brief))
}

pub spec fn needs_more_than_generator(brief: Brief) -> Bool {
  every supply: Supply {
    not is_steady_supply(supply) or is_cold_flat_out(brief, supply, horizon)
  }
}

pub spec fn needs_more_than_boiler(brief: Brief) -> Bool {
  every supply: Supply {
    not is_steady_supply(supply) or is_cold_however_lit(brief, supply)
  }
}

spec fn is_cold_however_lit(brief: Brief, supply: Supply) -> Bool {
  every lit in 0..horizon { is_cold_flat_out(brief, supply, lit) }
}

pub spec fn is_cold_flat_out(brief: Brief, supply: Supply, lit: Int) -> Bool {
  every orders: List<Order> {
    if is_flat_out(brief, orders, supply)
        and is_lit_from(brief, orders, lit)
        and brief.forecast(orders) returns forecast {
      not stays_warm(brief, forecast, 0)
    }
  }
}

// Full load, an open tank and water at `supply`, except where the operator says otherwise.
pub spec fn is_flat_out(brief: Brief, orders: [Order], supply: Supply) -> Bool {
  orders.size == horizon and every hour, hold in brief.holds {
    orders[hour].load == (hold.load else :full)
      and orders[hour].supply == (hold.supply else supply)
      and orders[hour].tank == (hold.tank else :open)
  }
}

// The boiler is On from the hour `lit`, except where the operator says otherwise.
pub spec fn is_lit_from(brief: Brief, orders: [Order], lit: Int) -> Bool {
  orders.size == horizon and every hour, hold in brief.holds {
    orders[hour].boiler == (hold.boiler else if hour >= lit { :on } else { :off })
  }
}

// If `plan` forecasts cold, tries running flat out with the water at each steady temperature, and
// picks the best of those that keep everyone warm.
pub fn avoid_cold(take plan: Plan) -> Plan {
  claim result.brief == plan.brief
  claim stays_warm(result.brief, result.forecast, 0) or needs_more_than_generator(result.brief)

  // A plan that's warm stays as it is, and so does one whose cold this can't cure.
  claim result == plan
    or (not stays_warm(plan.brief, plan.forecast, 0)
      and stays_warm(result.brief, result.forecast, 0)
      and has_no_boiler_hours(result.brief, result.orders))

  if is_warm(plan) { return plan }

  var warm = List<Plan>()
  for at, supply in steady_supplies {
    invariant every found in warm {
      found.brief == plan.brief
        and stays_warm(found.brief, found.forecast, 0)
        and has_no_boiler_hours(found.brief, found.orders)
    }

    invariant not warm.is_empty()
      or every tried in steady_supplies[..at] { is_cold_flat_out(plan.brief, tried, horizon) }

    orders = steady_flat_out(plan.brief, supply)
    if first_cold_hour(plan.brief, orders) is none { warm.push(Plan(plan.brief, orders)) }
  }

  warm.min_by(by_cold_time) else plan
}

// Less cold time comes first, and then less of it if the weather misses its forecast. The score
// settles a tie, since it favors rooms with warmth to spare.
pub fn by_cold_time(plan: Plan) -> (Int, Int, Int) {
  feared = plan.brief.in_worst_weather().forecast(plan.orders)
  (cold_time_in(plan.forecast), cold_time_in(feared), Rehearsal(plan.brief, plan.orders).score)
}

// The plans that keep everyone warm by running flat out with the boiler On from some hour onward.
// There's at most one for each steady temperature.
pub fn warm_with_boiler(brief: Brief) -> List<Plan> {
  claim every plan in result { plan.brief == brief and stays_warm(brief, plan.forecast, 0) }
  claim if result.is_empty() { needs_more_than_boiler(brief) }

  var warm = List<Plan>()
  for at, supply in steady_supplies {
    invariant not warm.is_empty()
      or every tried in steady_supplies[..at] { is_cold_however_lit(brief, tried) }

    if warm_when_lit(brief, supply) is some(found) { warm.push(found) }
  }

  warm
}

fn warm_when_lit(brief: Brief, supply: Supply) -> Plan? {
  claim match result {
    some(plan) => plan.brief == brief and stays_warm(brief, plan.forecast, 0)
    none => is_cold_however_lit(brief, supply)
  }

  for lit in 0..horizon {
    invariant every sooner in 0..lit { is_cold_flat_out(brief, supply, sooner) }

    orders = steady_flat_out(brief, supply, lit: lit)
    cold = first_cold_hour(brief, orders) else return Plan(brief, orders)

    // This cold comes before the boiler is lit, so lighting it later is no use.
    if cold < lit { return none }
  }

  none
}
