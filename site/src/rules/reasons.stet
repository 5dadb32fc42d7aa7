// Explains a plan, by forecasting what would happen if it did otherwise.
import ./brief { horizon, shutdown_horizon }
import ./campus { Campus }
import ./cold { Chill, first_chill, is_first_chill, stays_warm }
import ./desk { Span, StopPrice }
import ./plan { Plan }
import ./plant { Load, Order, break_even_price, gas_price, hourly_margin }
import ./shift { Shift, wednesday_at_six }
import ./stop_price { Obstacle, obstacle_to_stop, stands_in_the_way }
import ./units { Money, steps_an_hour }

// A shutdown that would save money, and that the plan passes up because of the cold it would cause.
// `begins` is its first step, which is partway through an hour if the plan was made then.
pub data Refusal { span: Span, begins: Int, saving: Money, chill: Chill }

// Tries stopping for each whole stretch in which the plan chooses to run at a loss.
pub fn refusals(plan: Plan) -> List<Refusal> {
  // Each refusal is the outcome of trying such a stretch, and no stretch is left untried.
  claim every refusal in result { is_tried(plan, refusal) }
  claim has_all_ending_before(plan, result, shutdown_horizon + 1)

  var found = List<Refusal>(), start = 0
  for hour in 0..=shutdown_horizon {
    invariant 0 <= start <= hour and (start == 0 or not is_losing(plan, start - 1))
    invariant every earlier in start..hour { is_losing(plan, earlier) }

    if hour < shutdown_horizon and runs_at_a_loss(plan, hour) { continue }
    if start < hour and refusal_of(plan, start, hour) is some(refusal) { found.push(refusal) }
    start = hour + 1
  }

  found
}

spec fn is_tried(plan: Plan, refusal: Refusal) -> Bool {
  start = refusal.span.from - plan.brief.start.hour()
  end = refusal.span.until - plan.brief.start.hour()
  is_losing_stretch(plan, start, end) and refusal_of(plan, start, end) == refusal
}

spec fn has_all_ending_before(plan: Plan, found: [Refusal], limit: Int) -> Bool {
  every end in 0..limit {
    every start in 0..end {
      if is_losing_stretch(plan, start, end) and refusal_of(plan, start, end) is some(refusal) {
        found.has(refusal)
      }
    }
  }
}

spec fn is_losing_stretch(plan: Plan, start: Int, end: Int) -> Bool {
  0 <= start < end <= shutdown_horizon
    and (every hour in start..end { is_losing(plan, hour) })
    and (start == 0 or not is_losing(plan, start - 1))
    and (end == shutdown_horizon or not is_losing(plan, end))
}

// The generator runs by the plan's own choice, and its power doesn't pay for its gas.
spec fn is_losing(plan: Plan, hour: Int) -> Bool {
  require 0 <= hour < horizon

  load = plan.orders[hour].load
  plan.brief.holds[hour].load is none
    and load.power * plan.brief.conditions[hour].price < load.gas * gas_price
}

fn runs_at_a_loss(plan: Plan, hour: Int) -> Bool {
  require 0 <= hour < horizon
  claim result == is_losing(plan, hour)

  plan.brief.is_free(hour)
    and hourly_margin(plan.orders[hour].load, plan.brief.conditions[hour].price) < 0
}

fn refusal_of(plan: Plan, start: Int, end: Int) -> Refusal? {
  claim if result is some(refusal) {
    refusal.span.from == plan.brief.start.hour() + start
      and refusal.span.until == plan.brief.start.hour() + end
      and refusal.begins == max(refusal.span.from * 12, plan.forecast[0].time)
  }

  // A stop is refused just when it would save money, and bring cold that isn't coming anyway.
  spec from = (plan.brief.start.hour() + start) * 12
  claim if stays_warm(plan.brief, plan.forecast, from) {
    stopped = forecast_with_stop(plan, start, end)
    saving = last_bill(plan.forecast) - last_bill(stopped)
    match result {
      none => saving <= 0 or stays_warm(plan.brief, stopped, from)
      some(refusal) =>
        refusal.saving == saving > 0 and is_first_chill(refusal.chill, plan.brief, stopped, from)
    }
  } else {
    result is none
  }

  first_hour = plan.brief.start.hour()
  span = Span { from: first_hour + start, until: first_hour + end }
  begins = max(span.from * steps_an_hour, plan.brief.start.time)

  // Cold that's coming anyway can't be blamed on the shutdown.
  if first_chill(plan.brief, plan.forecast, from: begins) is not none { return none }

  forecast = forecast_with_stop(plan, start, end)
  saving = net_cost(plan.forecast) - net_cost(forecast)
  chill = try first_chill(plan.brief, forecast, from: begins)
  if saving > 0 { Refusal { span, begins, saving, chill } } else { none }
}

fn forecast_with_stop(plan: Plan, start: Int, end: Int) -> List<Campus> {
  claim any orders: List<Order> {
    plan.brief.is_forecast(result, orders) and every hour, order in plan.orders {
      orders[hour] == if start <= hour < end { Order { ..order, load: :off } } else { order }
    }
  }

  var orders = copy plan.orders
  for hour in start..end { orders[hour].load = :off }
  plan.brief.forecast(orders)
}

spec fn last_bill(forecast: [Campus]) -> Int {
  require forecast.size > 0

  bill = forecast[forecast.size - 1].bill
  bill.gas + bill.starts + bill.oil - bill.power_sold
}

fn net_cost(forecast: [Campus]) -> Money { forecast[forecast.size - 1].bill.net() }

// Why the generator does what it does in some hour.
pub type Reason =
  | tripped
  | overridden
  | below_stop_price(StopPrice)
  | despite_stop_price(StopPrice, Obstacle)
  | stored_heat_lasts
  | not_worth_running
  | power_pays
  | cold_anyway(Chill)
  | refused(Refusal)
  | heat_is_wanted

// `hour` counts from Monday's midnight, and `refused` is the plan's refusals.
pub fn reason_for(shift: Shift, hour: Int, refused: [Refusal]) -> Reason {
  require shift.campus.hour() <= hour < shift.campus.hour() + horizon
  claim is_true_of(result, shift, hour)
  claim if result is :refused(refusal) { refused.has(refusal) and refusal.span.has(hour) }

  // Every stop that the plan makes below the stop price is put down to it.
  spec at = hour - shift.campus.hour()
  claim if at < 24
      and shift.plan.orders[at].load == :off
      and shift.plan.brief.holds[at].load is none
      and shift.desk.stop_price is some(limit)
      and is_below(limit, shift, hour) {
    result == :below_stop_price(limit)
  }

  // What's called a forecast is never about the past.
  claim if result is :cold_anyway(chill) { chill.time >= shift.campus.time }

  later = hour - shift.campus.hour()
  plan = shift.plan
  if shift.desk.is_tripped { return :tripped }
  if not plan.brief.is_free(later) { return :overridden }
  stop_price = if plan.brief.asks_to_stop(later) { shift.desk.stop_price } else { none }
  if plan.orders[later].load == :off {
    if stop_price is some(limit) { return :below_stop_price(limit) }
    is_cheap = plan.brief.conditions[later].price < break_even_price
    return if is_cheap { :stored_heat_lasts } else { :not_worth_running }
  }

  if not runs_at_a_loss(plan, later) { return :power_pays }

  from = max(hour * steps_an_hour, shift.campus.time)
  if first_chill(plan.brief, plan.forecast, from: from) is some(chill) {
    return :cold_anyway(chill)
  }

  if stop_price is some(limit) {
    obstacle = obstacle_to_stop(plan, later) else panic("the plan passed up a safe stop")
    return :despite_stop_price(limit, obstacle)
  }

  if refused.first_where(it => it.span.has(hour)) is some(refusal) { return :refused(refusal) }
  :heat_is_wanted
}

// What the page's sentence for each reason tells the operator.
spec fn is_true_of(reason: Reason, shift: Shift, hour: Int) -> Bool {
  require shift.campus.hour() <= hour < shift.campus.hour() + horizon

  (plan, later) = (shift.plan, hour - shift.campus.hour())
  (load, held) = (plan.orders[later].load, plan.brief.holds[later].load)
  from = max(hour * 12, shift.campus.time)
  is_warm_stop = held is none and load == :off and stays_warm(plan.brief, plan.forecast, from)
  could_pay = Load.full.power * plan.brief.conditions[later].price >= Load.full.gas * gas_price
  match reason {
    :tripped => shift.desk.is_tripped and load == :off
    :overridden => not shift.desk.is_tripped and held == load
    :below_stop_price(limit) => is_warm_stop and is_below(limit, shift, hour)
    :despite_stop_price(limit, obstacle) => is_losing(plan, later)
      and is_below(limit, shift, hour)
      and stands_in_the_way(obstacle, plan, later)
    :stored_heat_lasts => is_warm_stop and not could_pay
    :not_worth_running => is_warm_stop and could_pay
    :power_pays => held is none and load != :off and not is_losing(plan, later)
    :cold_anyway(chill) => is_losing(plan, later)
      and is_first_chill(chill, plan.brief, plan.forecast, from)
      and every sooner in 0..horizon {
        if shift.campus.hour() + sooner <= chill.time / 12 and plan.orders[sooner].load == :off {
          plan.brief.holds[sooner].load == :off
        }
      }
    :refused(_) | :heat_is_wanted =>
      is_losing(plan, later) and stays_warm(plan.brief, plan.forecast, from)
  }
}

spec fn is_below(limit: Int, shift: Shift, hour: Int) -> Bool {
  require shift.campus.hour() <= hour < shift.campus.hour() + horizon

  shift.desk.stop_price is some(chosen)
    and chosen == limit
    and hour < wednesday_at_six
    and shift.plan.brief.conditions[hour - shift.campus.hour()].price < limit
}
