// The stops that the operator's stop price asks for. They're the plan's own, so they have to obey
// its rules: none may be followed by a cold building, or by the plan's boiler.
import ./brief { has_no_boiler_hours, horizon, last_boiler_hour, with_holds }
import ./campus { Campus }
import ./cold { Chill, first_chill, is_first_chill, stays_warm }
import ./flat_out { is_warm_if_flat_out_is, needs_more_than_generator }
import ./plan { Plan, has_no_stop_before_boiler, is_safe, is_warm }
import ./plant { Order }
import ./standby { has_no_needless_oil, same_but_unlit }
import ./stocking { stock_up_afterward }
import ./units { steps_an_hour }

// Adds to a finished plan whichever of those stops it lacks and can make.
pub fn keep_stop_price(take plan: Plan) -> Plan {
  proved require is_warm_if_flat_out_is(plan) and has_no_needless_oil(plan)
  claim result.brief == plan.brief and has_no_needless_run(result)
  claim is_warm_if_flat_out_is(result) and has_no_needless_oil(result)
  claim if not plan.brief.below_stop_price.has(true) { result == plan }

  stopped = stop_where_safe(plan)
  proposed = stock_up_afterward(stopped) else return stopped
  orders =
    List.filled_by(horizon, hour => Order { ..proposed[hour], boiler: stopped.orders[hour].boiler })
  stocked = lit_only_if_needed(Plan(stopped.brief, orders))
  if is_warm(stocked) or not is_warm(stopped) { stop_where_safe(stocked) } else { stopped }
}

// Stops in each hour that the stop price asks for, the cheapest first, unless there's an obstacle.
fn stop_where_safe(take plan: Plan) -> Plan {
  proved require is_warm_if_flat_out_is(plan) and has_no_needless_oil(plan)
  claim result.brief == plan.brief and has_no_needless_run(result)
  claim is_warm_if_flat_out_is(result) and has_no_needless_oil(result)
  claim if not plan.brief.below_stop_price.has(true) { result == plan }

  // No stop is ever paid for with cold.
  claim if stays_warm(plan.brief, plan.forecast, 0) { stays_warm(result.brief, result.forecast, 0) }

  loop {
    hour = next_safe_stop(plan) else return plan
    plan = stopped_in(plan, hour)
  }
}

// In the next 24 hours, the plan chooses to run below the stop price only where a stop, with
// nothing else changed, would be followed by its boiler or by a cold building.
pub spec fn has_no_needless_run(plan: Plan) -> Bool {
  every hour in 0..24 {
    if plan.brief.below_stop_price[hour]
        and plan.brief.holds[hour].load is none
        and plan.orders[hour].load != :off {
      has_boiler_from(plan, hour) or is_cold_after_stop(plan, hour)
    }
  }
}

spec fn has_boiler_from(plan: Plan, hour: Int) -> Bool {
  any lit in 0..horizon {
    lit >= hour and plan.orders[lit].boiler == :on and plan.brief.holds[lit].boiler is none
  }
}

spec fn is_cold_after_stop(plan: Plan, hour: Int) -> Bool {
  every orders: List<Order> {
    if is_same_but_stopped(plan, orders, hour) and plan.brief.forecast(orders) returns forecast {
      not stays_warm(plan.brief, forecast, (plan.brief.start.hour() + hour) * 12)
    }
  }
}

spec fn is_same_but_stopped(plan: Plan, orders: [Order], hour: Int) -> Bool {
  orders.size == horizon and every at, order in plan.orders {
    orders[at] == if at == hour { Order { ..order, load: :off } } else { order }
  }
}

fn next_safe_stop(plan: Plan) -> Int? {
  claim match result {
    none => has_no_needless_run(plan)
    some(hour) =>
      0 <= hour < 24 and plan.brief.asks_to_stop(hour) and obstacle_to_stop(plan, hour) is none
  }

  for hour in plan.brief.asked_stops() {
    if plan.orders[hour].load != :off and obstacle_to_stop(plan, hour) is none { return hour }
  }

  none
}

fn stopped_in(take plan: Plan, hour: Int) -> Plan {
  proved require 0 <= hour < 24
    and plan.brief.asks_to_stop(hour)
    and obstacle_to_stop(plan, hour) is none
  proved require has_no_needless_oil(plan)
  claim result.brief == plan.brief and has_no_needless_oil(result)
  claim if stays_warm(plan.brief, plan.forecast, 0) { stays_warm(result.brief, result.forecast, 0) }

  orders = with_stop(plan.orders, hour)
  prove if with_holds(plan.brief, orders) returns held { held == orders }
  spec forecast = plan.brief.forecast(orders)
  prove every moment in 0..forecast.size {
    if plan.brief.hour_of(moment) < hour { forecast[moment] == plan.forecast[moment] }
  } by {
    same_before_stop(plan, orders, forecast, hour, moment)
  }

  prove is_same_but_stopped(plan, orders, hour)
  prove stays_warm(plan.brief, forecast, (plan.brief.start.hour() + hour) * 12)
  prove if stays_warm(plan.brief, plan.forecast, 0) { stays_warm(plan.brief, forecast, 0) }
  prove has_no_stop_before_boiler(plan.brief, orders)
  prove if stays_warm(plan.brief, plan.forecast, 0) { is_safe(plan.brief, orders) }
  lit_only_if_needed(Plan(plan.brief, orders))
}

// The boiler has to be needed under a plan's very orders, so that's checked after each change.
fn lit_only_if_needed(take plan: Plan) -> Plan {
  proved require has_no_boiler_hours(plan.brief, plan.orders)
    or needs_more_than_generator(plan.brief)
  claim result.brief == plan.brief and has_no_needless_oil(result)
  claim if stays_warm(plan.brief, plan.forecast, 0) { stays_warm(result.brief, result.forecast, 0) }

  unlit = same_but_unlit(plan)
  if is_warm(unlit) { unlit } else { plan }
}

// A stop changes nothing before its own hour.
proof fn same_before_stop(plan: Plan, orders: [Order], forecast: [Campus], hour: Int, moment: Int) {
  require is_same_but_stopped(plan, orders, hour) and plan.brief.is_forecast(forecast, orders)
  require 0 <= moment < forecast.size
  claim if plan.brief.hour_of(moment) < hour { forecast[moment] == plan.forecast[moment] }

  if moment > 0 { same_before_stop(plan, orders, forecast, hour, moment - 1) }
}

// What would come in or after an hour, if the plan stopped in it and changed nothing else.
pub type Obstacle = boiler_hours | cold(Chill)

pub fn obstacle_to_stop(plan: Plan, hour: Int) -> Obstacle? {
  require 0 <= hour < horizon
  claim (result is not none) == (has_boiler_from(plan, hour) or is_cold_after_stop(plan, hour))
  claim if result is some(obstacle) { stands_in_the_way(obstacle, plan, hour) }

  if hour <= (last_boiler_hour(plan.brief, plan.orders) else -1) { return :boiler_hours }

  forecast = plan.brief.forecast(with_stop(plan.orders, hour))
  from = (plan.brief.start.hour() + hour) * steps_an_hour
  :cold(try first_chill(plan.brief, forecast, from: from))
}

pub spec fn stands_in_the_way(obstacle: Obstacle, plan: Plan, hour: Int) -> Bool {
  match obstacle {
    :boiler_hours => has_boiler_from(plan, hour)
    :cold(chill) => every orders: List<Order> {
      if is_same_but_stopped(plan, orders, hour) and plan.brief.forecast(orders) returns forecast {
        is_first_chill(chill, plan.brief, forecast, (plan.brief.start.hour() + hour) * 12)
      }
    }
  }
}

fn with_stop(orders: [Order], hour: Int) -> List<Order> {
  var stopped: List<Order> = copy orders
  stopped[hour].load = :off
  stopped
}
