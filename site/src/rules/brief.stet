// What the planner is given: the campus as it is now, and what's known of each coming hour.
import ./boiler { Burner }
import ./campus { Campus, Conditions }
import ./plant { Load, Order, Supply, TankValve }
import ./scenario { worst_miss }
import ./units { steps_an_hour }

// A plan looks this many hours ahead, counting the present one.
pub const horizon = 30

// A shutdown is only recommended within this many hours. That leaves six more for its water to get
// round the main, so the forecast can't end before the cold that it causes has begun.
pub const shutdown_horizon = 24

// The parts of an hour's order that aren't the planner's to choose.
pub data Hold {
  load: Load? = none,
  supply: Supply? = none,
  tank: TankValve? = none,
  boiler: Burner? = none,
}

pub fn Hold.apply(self, order: Order) -> Order {
  claim @allows(result)
  claim @load is not none or result.load == order.load
  claim @supply is not none or result.supply == order.supply
  claim @tank is not none or result.tank == order.tank
  claim @boiler is not none or result.boiler == order.boiler

  Order {
    load: @load else order.load,
    supply: @supply else order.supply,
    tank: @tank else order.tank,
    boiler: @boiler else order.boiler,
  }
}

pub fn Hold.allows(self, order: Order) -> Bool {
  (@load is none or @load == order.load)
    and (@supply is none or @supply == order.supply)
    and (@tank is none or @tank == order.tank)
    and (@boiler is none or @boiler == order.boiler)
}

// The lists have an entry for each hour, starting with the one that `start` is in.
pub data Brief {
  start: Campus,
  conditions: List<Conditions>,
  holds: List<Hold>,
  below_stop_price: List<Bool> = List.filled(horizon, false),
} where conditions.size == horizon and holds.size == horizon and below_stop_price.size == horizon

// The number of steps of the present hour that have already gone.
pub fn Brief.head_start(self) -> Int { @start.time % steps_an_hour }

// The number of moments in a forecast, from now until the last step of the horizon.
pub fn Brief.moment_count(self) -> Int {
  claim @start.time + result == (@start.time / 12 + horizon) * 12

  horizon * steps_an_hour - @head_start()
}

// Which of the coming hours a moment of the forecast is in.
pub fn Brief.hour_of(self, moment: Int) -> Int {
  claim if moment >= 0 { @start.time / 12 + result == (@start.time + moment) / 12 }

  (@head_start() + moment) / steps_an_hour
}

// Whether stopping the generator in this hour would be the planner's own idea.
pub fn Brief.is_free(self, hour: Int) -> Bool { @holds[hour].load is none }

// Whether the stop price asks for a stop in this hour. An override or a trip outranks it, and an
// hour that's too far off for any shutdown has to wait until it's nearer.
pub fn Brief.asks_to_stop(self, hour: Int) -> Bool {
  hour < shutdown_horizon and @below_stop_price[hour] and @is_free(hour)
}

// The hours in which the stop price asks for a stop, the cheapest first.
pub fn Brief.asked_stops(self) -> List<Int> {
  claim every hour in result { 0 <= hour < 24 and @asks_to_stop(hour) }
  claim every hour in 0..24 {
    if @asks_to_stop(hour) { result.has(hour) }
  }

  List
    .filled_by(shutdown_horizon, hour => hour)
    .filter(hour => @asks_to_stop(hour))
    .sorted_by(hour => @conditions[hour].price)
}

// Whether `orders` have the boiler On in this hour by the planner's own choice.
pub fn Brief.chooses_boiler(self, orders: [Order], hour: Int) -> Bool {
  orders[hour].boiler == :on and @holds[hour].boiler is none
}

// The same brief, if the weather misses its forecast by as much as it can on the cold side.
pub fn Brief.in_worst_weather(self) -> Brief {
  var worst = copy self
  for edit conditions in worst.conditions { conditions.outside -= worst_miss }
  worst
}

// The campus at each moment, if the plant follows `orders` and the weather does as it's told.
pub fn Brief.forecast(self, orders: [Order]) -> List<Campus> {
  require orders.size == horizon
  claim @is_forecast(result, orders)

  var forecast: List<Campus> = [@start]
  for moment in 0..@moment_count() - 1 {
    hour = @hour_of(moment)
    forecast.push(forecast[moment].after(orders[hour], @conditions[hour]))
  }

  forecast
}

pub spec fn Brief.is_forecast(self, forecast: [Campus], orders: [Order]) -> Bool {
  orders.size == horizon
    and forecast.size == @moment_count()
    and forecast[0] == @start
    and (every moment, campus in forecast { campus.time == @start.time + moment })
    and every moment in 0..forecast.size - 1 {
      forecast[moment + 1]
        == forecast[moment].after(orders[@hour_of(moment)], @conditions[@hour_of(moment)])
    }
}

pub fn with_holds(brief: Brief, orders: [Order]) -> List<Order> {
  List.filled_by(horizon, hour => brief.holds[hour].apply(orders[hour]))
}

// The same orders, with the boiler On only where the operator has it On.
pub fn without_boiler(brief: Brief, orders: [Order]) -> List<Order> {
  List.filled_by(horizon, hour => Order {
    ..orders[hour],
    boiler: brief.holds[hour].boiler else :off,
  })
}

// The boiler is On only where the operator has it On.
pub spec fn has_no_boiler_hours(brief: Brief, orders: [Order]) -> Bool {
  orders.size == horizon
    and every hour, hold in brief.holds { orders[hour].boiler == (hold.boiler else :off) }
}

// The last hour for which the planner chose the boiler, if there is one.
pub fn last_boiler_hour(brief: Brief, orders: [Order]) -> Int? {
  for hour in reverse 0..horizon {
    if brief.chooses_boiler(orders, hour) { return hour }
  }

  none
}
