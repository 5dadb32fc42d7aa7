// The stops that the operator's stop price asks for. They're the plan's own, so they have to obey
// its rules: none may be followed by a cold building, or by the plan's boiler.
import ./brief { Brief }
import ./flat_out { is_warm }
import ./plan { Chill, Plan, first_chill, last_boiler_hour, shutdown_horizon }
import ./plant { Order }
import ./standby { same_but_unlit }
import ./units { steps_an_hour }

// Stops in each hour that the stop price asks for, the cheapest first, unless there's an obstacle.
pub fn stop_where_safe(take plan: Plan) -> Plan {
  loop {
    hour = cheapest_first(plan.brief).first_where(hour => can_add_stop(plan, hour)) else return plan
    stopped = Plan(plan.brief, with_stop(plan.orders, hour))

    // The boiler has to be needed under these very orders, so that's checked again.
    unlit = same_but_unlit(stopped)
    plan = if is_warm(unlit) { unlit } else { stopped }
  }
}

// The hours in which the stop price asks for a stop.
pub fn cheapest_first(brief: Brief) -> List<Int> {
  List
    .filled_by(shutdown_horizon, hour => hour)
    .filter(hour => brief.asks_to_stop(hour))
    .sorted_by(hour => brief.conditions[hour].price)
}

fn can_add_stop(plan: Plan, hour: Int) -> Bool {
  plan.orders[hour].load != :off and obstacle_to_stop(plan, hour) is none
}

// What would come in or after an hour, if the plan stopped in it and changed nothing else.
pub type Obstacle = boiler_hours | cold(Chill)

pub fn obstacle_to_stop(plan: Plan, hour: Int) -> Obstacle? {
  if hour <= (last_boiler_hour(plan.brief, plan.orders) else -1) { return :boiler_hours }

  forecast = plan.brief.forecast(with_stop(plan.orders, hour))
  from = (plan.brief.start.hour() + hour) * steps_an_hour
  :cold(try first_chill(plan.brief, forecast, from: from))
}

pub fn with_stop(take orders: List<Order>, hour: Int) -> List<Order> {
  orders[hour].load = :off
  orders
}
