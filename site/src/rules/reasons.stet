// Explains a plan, by forecasting what would happen if it did otherwise.
import ./campus { Campus }
import ./desk { Span }
import ./plan { Chill, Plan, first_chill, shutdown_horizon }
import ./plant { hourly_margin }
import ./shift { Shift }
import ./units { Money, steps_an_hour }

// A shutdown that would save money, and that the plan passes up because of the cold it would cause.
pub data Refusal { span: Span, saving: Money, chill: Chill }

// Tries stopping for each whole stretch in which the plan chooses to run at a loss.
pub fn refusals(plan: Plan) -> List<Refusal> {
  var found = List<Refusal>(), start = 0
  for hour in 0..=shutdown_horizon {
    if hour < shutdown_horizon and runs_at_a_loss(plan, hour) { continue }
    if start < hour and refusal_of(plan, start, hour) is some(refusal) { found.push(refusal) }
    start = hour + 1
  }

  found
}

fn runs_at_a_loss(plan: Plan, hour: Int) -> Bool {
  plan.brief.is_free(hour)
    and hourly_margin(plan.orders[hour].load, plan.brief.conditions[hour].price) < 0
}

fn refusal_of(plan: Plan, start: Int, end: Int) -> Refusal? {
  first_hour = plan.brief.start.hour()
  span = Span { from: first_hour + start, until: first_hour + end }

  // Cold that's coming anyway can't be blamed on the shutdown.
  if chill_from(plan, span.from) is not none { return none }

  var orders = copy plan.orders
  for hour in start..end { orders[hour].load = :off }
  forecast = plan.brief.forecast(orders)
  saving = final_cost(plan.forecast) - final_cost(forecast)
  chill = try first_chill(plan.brief, forecast, from: span.from * steps_an_hour)
  if saving > 0 { Refusal { span, saving, chill } } else { none }
}

fn chill_from(plan: Plan, hour: Int) -> Chill? {
  first_chill(plan.brief, plan.forecast, from: hour * steps_an_hour)
}

fn final_cost(forecast: [Campus]) -> Money { forecast[forecast.size - 1].bill.net() }

// Why the generator does what it does in some hour.
pub type Reason =
  | tripped
  | overridden
  | stored_heat_lasts
  | power_pays
  | cold_anyway(Chill)
  | refused(Refusal)
  | heat_is_wanted

// `hour` counts from Monday's midnight, and `refused` is the plan's refusals.
pub fn reason_for(shift: Shift, hour: Int, refused: [Refusal]) -> Reason {
  later = hour - shift.campus.hour()
  plan = shift.plan
  if shift.desk.is_tripped { return :tripped }
  if not plan.brief.is_free(later) { return :overridden }
  if plan.orders[later].load == :off { return :stored_heat_lasts }
  if not runs_at_a_loss(plan, later) { return :power_pays }
  if chill_from(plan, hour) is some(chill) { return :cold_anyway(chill) }
  if refused.first_where(it => it.span.has(hour)) is some(refusal) { return :refused(refusal) }
  :heat_is_wanted
}
