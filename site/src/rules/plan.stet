// A plan is an order for each coming hour, with its forecast. The search only proposes orders, and
// nothing becomes a Plan without passing through here.
import ./brief {
  Brief, has_no_boiler_hours, horizon, last_boiler_hour, shutdown_horizon, with_holds,
}
import ./campus { Campus }
import ./cold { first_chill, is_warm_enough, stays_warm }
import ./plant { Order, Supply }

pub type Plan {
  pub readonly brief: Brief,
  pub readonly orders: List<Order>,
  pub readonly forecast: List<Campus>,
}
  // The forecast is what these very orders lead to.
  claim @brief.is_forecast(@forecast, @orders)
  // The operator always has the last word.
  claim every hour in 0..horizon { @brief.holds[hour].allows(@orders[hour]) }
  // From the start of any shutdown that the plan recommends until the forecast ends, no building
  // with people in it is below 19 °C.
  claim every hour in 0..horizon {
    if @orders[hour].load == :off and @brief.holds[hour].load is none {
      hour < 24 and every moment, campus in @forecast {
        if @brief.hour_of(moment) >= hour { is_warm_enough(campus, @brief, @brief.hour_of(moment)) }
      }
    }
  }
  // The forecast goes on for six whole hours after the hour of any such shutdown.
  claim every hour in 0..horizon {
    if @orders[hour].load == :off and @brief.holds[hour].load is none {
      @brief.start.time % 12 + @forecast.size >= (hour + 1 + 6) * 12
    }
  }
  // Oil can't make up for a profitable stop: none is chosen in or before an hour for which the plan
  // chose the boiler.
  claim has_no_stop_before_boiler(@brief, @orders)

pub spec fn has_no_stop_before_boiler(brief: Brief, orders: [Order]) -> Bool {
  orders.size == horizon and every lit in 0..horizon {
    if orders[lit].boiler == :on and brief.holds[lit].boiler is none {
      every hour in 0..=lit { orders[hour].load != :off or brief.holds[hour].load == :off }
    }
  }
}

// Makes a plan of the proposed orders, by applying the operator's holds and then withdrawing
// shutdowns, the latest first, until none is followed by a cold building or by the plan's boiler.
pub fn Plan.new(take brief: Brief, proposed: [Order]) -> Plan {
  require proposed.size == horizon
  claim result.brief == brief and result.forecast == brief.forecast(result.orders)
  claim terminates

  // Nothing else is changed.
  claim every hour in 0..horizon {
    wanted = brief.holds[hour].apply(proposed[hour])
    result.orders[hour] == wanted
      or (wanted.load == :off and result.orders[hour] == Order { ..wanted, load: :full })
  }

  // If the proposal keeps everyone warm, and has no shutdown that's too late or that comes before
  // its boiler hours are over, it stands.
  spec proposal = with_holds(old brief, proposed)
  claim if is_safe(brief, proposal) { result.orders == proposal }

  var orders = with_holds(brief, proposed)
  loop {
    decreases orders.count(order => order.load == :off)

    forecast = brief.forecast(orders)
    hour = unsafe_shutdown(brief, orders, forecast) else return Plan { brief, orders, forecast }
    orders[hour].load = :full
  }
}

pub spec fn is_safe(brief: Brief, orders: [Order]) -> Bool {
  orders.size == horizon
    and (every hour in 24..horizon { orders[hour].load != :off or brief.holds[hour].load == :off })
    and has_no_stop_before_boiler(brief, orders)
    and stays_warm(brief, brief.forecast(orders), 0)
}

pub fn is_warm(plan: Plan) -> Bool {
  claim result == stays_warm(plan.brief, plan.forecast, 0)

  first_chill(plan.brief, plan.forecast) is none
}

fn unsafe_shutdown(brief: Brief, orders: [Order], forecast: [Campus]) -> Int? {
  last_cold = last_cold_hour(brief, forecast)
  last_lit = last_boiler_hour(brief, orders) else -1
  for hour in reverse 0..horizon {
    is_recommended = orders[hour].load == :off and brief.is_free(hour)
    if is_recommended and (hour <= last_lit or not may_shut_down(hour, last_cold)) { return hour }
  }

  none
}

// The first hour that's after all of the plan's cold and all of its boiler hours.
pub fn first_hour_to_stop(plan: Plan) -> Int {
  last_cold = last_cold_hour(plan.brief, plan.forecast) else -1
  max(last_cold, last_boiler_hour(plan.brief, plan.orders) else -1) + 1
}

// `last_cold` is the last hour in which the forecast has a cold building, if there is one.
pub fn may_shut_down(hour: Int, last_cold: Int?) -> Bool {
  hour < shutdown_horizon and hour > (last_cold else -1)
}

fn last_cold_hour(brief: Brief, forecast: [Campus]) -> Int? {
  require forecast.size == brief.moment_count()
  claim every moment, campus in forecast {
    if brief.hour_of(moment) > (result else -1) {
      is_warm_enough(campus, brief, brief.hour_of(moment))
    }
  }

  claim if stays_warm(brief, forecast, 0) { result is none }

  for moment, campus in reverse forecast {
    hour = brief.hour_of(moment)
    if campus.has_cold_building(brief.conditions[hour]) { return hour }
  }

  none
}

// The plan forecasts cold only if running flat out would too, at each of 50, 55 and so on to 95 °C,
// both without the boiler and with it On from any one hour onward.
pub spec fn has_no_needless_cold(plan: Plan) -> Bool {
  stays_warm(plan.brief, plan.forecast, 0)
    or (needs_more_than_generator(plan.brief) and needs_more_than_boiler(plan.brief))
}

// However much cold the plan forecasts, running flat out at any of those temperatures, with the
// plan's own boiler hours, would forecast no less, except by starting it sooner.
pub spec fn has_no_needless_cold_time(plan: Plan) -> Bool {
  stays_warm(plan.brief, plan.forecast, 0)
    or every supply: Supply { supply % 5 != 0 or is_no_better_flat_out(plan, supply) }
}

pub spec fn is_no_better_flat_out(plan: Plan, supply: Supply) -> Bool {
  every orders: List<Order> {
    if is_same_but_flat_out(plan, orders, supply) and plan.brief.forecast(orders) returns forecast {
      cold_time(forecast) >= cold_time(plan.forecast)
        or is_cold_sooner(plan.brief, forecast, plan.forecast)
    }
  }
}

pub spec fn is_same_but_flat_out(plan: Plan, orders: [Order], supply: Supply) -> Bool {
  orders.size == horizon and every hour, hold in plan.brief.holds {
    orders[hour].load == (hold.load else :full)
      and orders[hour].supply == (hold.supply else supply)
      and orders[hour].tank == (hold.tank else :open)
      and orders[hour].boiler == plan.orders[hour].boiler
  }
}

// The steps that occupied buildings have spent too cold by the end, added over the buildings.
pub spec fn cold_time(forecast: [Campus]) -> Int {
  require forecast.size > 0

  forecast[forecast.size - 1].buildings.sum(building => building.cold_steps)
}

pub spec fn is_cold_sooner(brief: Brief, forecast: [Campus], other: [Campus]) -> Bool {
  forecast.size == other.size and any moments in 0..=forecast.size {
    stays_warm(brief, other[..moments], 0) and not stays_warm(brief, forecast[..moments], 0)
  }
}

// The plan chooses the boiler only if someone would be cold without it, both under the same orders
// and running flat out.
pub spec fn has_no_needless_oil(plan: Plan) -> Bool {
  has_no_boiler_hours(plan.brief, plan.orders)
    or (needs_more_than_generator(plan.brief) and is_cold_without_boiler(plan))
}

pub spec fn is_cold_without_boiler(plan: Plan) -> Bool {
  every orders: List<Order> {
    if is_same_but_unlit(plan, orders) and plan.brief.forecast(orders) returns forecast {
      not stays_warm(plan.brief, forecast, 0)
    }
  }
}

pub spec fn is_same_but_unlit(plan: Plan, orders: [Order]) -> Bool {
  has_no_boiler_hours(plan.brief, orders)
    and every hour, order in plan.orders { Order { ..orders[hour], boiler: order.boiler } == order }
}

pub spec fn needs_more_than_generator(brief: Brief) -> Bool {
  every supply: Supply { supply % 5 != 0 or is_cold_flat_out(brief, supply, horizon) }
}

pub spec fn needs_more_than_boiler(brief: Brief) -> Bool {
  every supply: Supply { supply % 5 != 0 or is_cold_however_lit(brief, supply) }
}

pub spec fn is_cold_however_lit(brief: Brief, supply: Supply) -> Bool {
  every lit in 0..horizon { is_cold_flat_out(brief, supply, lit) }
}

pub spec fn is_cold_flat_out(brief: Brief, supply: Supply, lit: Int) -> Bool {
  every orders: List<Order> {
    if is_flat_out(brief, orders, supply, lit) and brief.forecast(orders) returns forecast {
      not stays_warm(brief, forecast, 0)
    }
  }
}

// Full load, an open tank, water at `supply` and the boiler On from the hour `lit`, except where
// the operator says otherwise.
pub spec fn is_flat_out(brief: Brief, orders: [Order], supply: Supply, lit: Int) -> Bool {
  orders.size == horizon and every hour, hold in brief.holds {
    orders[hour].load == (hold.load else :full)
      and orders[hour].supply == (hold.supply else supply)
      and orders[hour].tank == (hold.tank else :open)
      and orders[hour].boiler == (hold.boiler else if hour >= lit { :on } else { :off })
  }
}
