// A plan is an order for each coming hour, with its forecast. It never recommends a shutdown that
// its forecast says would leave an occupied building too cold. The planner's steps only propose
// orders, and nothing becomes a Plan without passing through here.
import ./brief { Brief, horizon, last_boiler_hour, shutdown_horizon, with_holds }
import ./campus { Campus }
import ./cold { first_chill, is_warm_enough, stays_warm }
import ./plant { Order }

pub type Plan {
  pub readonly brief: Brief,
  pub readonly orders: List<Order>,
  pub readonly forecast: List<Campus>,
}
  // The forecast is what these very orders lead to.
  claim @brief.is_forecast(@forecast, @orders)
  // The operator always has the last word.
  claim every hour in 0..horizon { @brief.holds[hour].allows(@orders[hour]) }
  // From the start of any shutdown that the plan recommends until the forecast ends, no building
  // with people in it is below 19 °C.
  claim every hour in 0..horizon {
    if @orders[hour].load == :off and @brief.holds[hour].load is none {
      hour < 24 and every moment, campus in @forecast {
        if @brief.hour_of(moment) >= hour { is_warm_enough(campus, @brief, @brief.hour_of(moment)) }
      }
    }
  }
  // The forecast goes on for six whole hours after the hour of any such shutdown.
  claim every hour in 0..horizon {
    if @orders[hour].load == :off and @brief.holds[hour].load is none {
      @brief.start.time % 12 + @forecast.size >= (hour + 1 + 6) * 12
    }
  }
  // Oil can't make up for a profitable stop: none is chosen in or before an hour for which the plan
  // chose the boiler.
  claim has_no_stop_before_boiler(@brief, @orders)

pub spec fn has_no_stop_before_boiler(brief: Brief, orders: [Order]) -> Bool {
  orders.size == horizon and every lit in 0..horizon {
    if orders[lit].boiler == :on and brief.holds[lit].boiler is none {
      every hour in 0..=lit { orders[hour].load != :off or brief.holds[hour].load == :off }
    }
  }
}

// Makes a plan of the proposed orders, by applying the operator's holds and then withdrawing
// shutdowns, the latest first, until none is followed by a cold building or by the plan's boiler.
pub fn Plan.new(take brief: Brief, proposed: [Order]) -> Plan {
  require proposed.size == horizon
  claim result.brief == brief and result.forecast == brief.forecast(result.orders)
  claim terminates

  // Nothing else is changed.
  claim every hour in 0..horizon {
    wanted = brief.holds[hour].apply(proposed[hour])
    result.orders[hour] == wanted
      or (wanted.load == :off and result.orders[hour] == Order { ..wanted, load: :full })
  }

  // If the proposal keeps everyone warm, and has no shutdown that's too late or that comes before
  // its boiler hours are over, it stands.
  spec proposal = with_holds(old brief, proposed)
  claim if is_safe(brief, proposal) { result.orders == proposal }

  var orders = with_holds(brief, proposed)
  loop {
    decreases orders.count(order => order.load == :off)

    forecast = brief.forecast(orders)
    hour = unsafe_shutdown(brief, orders, forecast) else return Plan { brief, orders, forecast }
    orders[hour].load = :full
  }
}

pub spec fn is_safe(brief: Brief, orders: [Order]) -> Bool {
  orders.size == horizon
    and (every hour in 24..horizon { orders[hour].load != :off or brief.holds[hour].load == :off })
    and has_no_stop_before_boiler(brief, orders)
    and stays_warm(brief, brief.forecast(orders), 0)
}

pub fn is_warm(plan: Plan) -> Bool {
  claim result == stays_warm(plan.brief, plan.forecast, 0)

  first_chill(plan.brief, plan.forecast) is none
}

fn unsafe_shutdown(brief: Brief, orders: [Order], forecast: [Campus]) -> Int? {
  last_cold = last_cold_hour(brief, forecast)
  last_lit = last_boiler_hour(brief, orders) else -1
  for hour in reverse 0..horizon {
    is_recommended = orders[hour].load == :off and brief.is_free(hour)
    if is_recommended and (hour <= last_lit or not may_shut_down(hour, last_cold)) { return hour }
  }

  none
}

// The first hour that's after all of the plan's cold and all of its boiler hours.
pub fn first_hour_to_stop(plan: Plan) -> Int {
  last_cold = last_cold_hour(plan.brief, plan.forecast) else -1
  max(last_cold, last_boiler_hour(plan.brief, plan.orders) else -1) + 1
}

// `last_cold` is the last hour in which the forecast has a cold building, if there is one.
pub fn may_shut_down(hour: Int, last_cold: Int?) -> Bool {
  hour < shutdown_horizon and hour > (last_cold else -1)
}

fn last_cold_hour(brief: Brief, forecast: [Campus]) -> Int? {
  require forecast.size == brief.moment_count()
  claim every moment, campus in forecast {
    if brief.hour_of(moment) > (result else -1) {
      is_warm_enough(campus, brief, brief.hour_of(moment))
    }
  }

  claim if stays_warm(brief, forecast, 0) { result is none }

  for moment, campus in reverse forecast {
    hour = brief.hour_of(moment)
    if campus.has_cold_building(brief.conditions[hour]) { return hour }
  }

  none
}
