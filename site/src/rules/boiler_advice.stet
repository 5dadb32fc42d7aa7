// What the operator is told about the boiler: why it's On, and when its heat comes and its oil
// goes.
import ./boiler { warm_up_steps }
import ./brief { horizon, without_boiler }
import ./building { Site }
import ./campus { Campus }
import ./cold { Chill, first_chill, is_first_chill }
import ./plan { Plan }
import ./plant { Order }
import ./shift { Shift }
import ./standby { is_same_but_unlit }
import ./units { steps_an_hour }

// The chill is the first that would come without the plan's boiler hours. If it's `too_late_for`,
// the plan's own forecast is cold by then too, and those hours are against the cold that follows.
pub type BoilerReason = overridden | prevents(Chill) | too_late_for(Chill)

// Why the boiler is On in `hour`, which counts from Monday's midnight, or none if it's Off.
pub fn boiler_reason(shift: Shift, hour: Int) -> BoilerReason? {
  require shift.campus.hour() <= hour < shift.campus.hour() + horizon
  claim (result is none) == (shift.plan.orders[hour - shift.campus.hour()].boiler == :off)
  claim (result is some(:overridden)) == (shift.desk.override_at(hour).boiler == :on)
  claim if result is some(:prevents(chill)) | some(:too_late_for(chill)) {
    unlit = forecast_without_boiler(shift.plan)
    is_first_chill(chill, shift.plan.brief, unlit, min(chill.time, shift.campus.time))
  }

  (plan, later) = (shift.plan, hour - shift.campus.hour())
  if plan.orders[later].boiler == :off { return none }
  if not plan.brief.chooses_boiler(plan.orders, later) { return :overridden }

  // The plan can be 55 minutes old, so all of the cold that it was made against may have passed.
  unlit = forecast_without_boiler(plan)
  chill = first_chill(plan.brief, unlit, from: shift.campus.time)
    else first_chill(plan.brief, unlit)
    else panic("the plan chose the boiler with no cold in sight")
  anyway = first_chill(plan.brief, plan.forecast, from: chill.time)
  if anyway?.time == chill.time { :too_late_for(chill) } else { :prevents(chill) }
}

fn forecast_without_boiler(plan: Plan) -> List<Campus> {
  claim any orders: List<Order> {
    is_same_but_unlit(plan, orders) and plan.brief.is_forecast(result, orders)
  }

  plan.brief.forecast(without_boiler(plan.brief, plan.orders))
}

// What comes of an order to be On. `arrives` is when the first heat reaches North Dorm.
pub type FirstHeat = no_oil | already_burning | cut_short | arrives(Int)

// `hour` is one of the next 24, and has the boiler On.
pub fn first_heat_in(shift: Shift, hour: Int) -> FirstHeat {
  from = max(hour * steps_an_hour, shift.campus.time)
  boiler = shift.campus_at(from).boiler
  if boiler.oil == 0 { return :no_oil }

  warm_at = from - boiler.steps_on + warm_up_steps
  if warm_at < hour * steps_an_hour { return :already_burning }

  // The slug that takes the first heat leaves at the end of the first step that burns.
  sent = shift.campus_at(warm_at + 1)
  if sent.boiler.heat == 0 { :cut_short } else { :arrives(sent.time + Site.north.delay) }
}

// The next time, from now on, at which the boiler goes from Off to On with oil to burn.
pub fn next_lit(shift: Shift) -> Int? {
  for later, order in shift.plan.orders {
    time = max((shift.campus.hour() + later) * steps_an_hour, shift.campus.time)
    boiler = shift.campus_at(time).boiler
    if order.boiler == :on and boiler.steps_on == 0 and boiler.oil > 0 { return time }
  }

  none
}

// The first moment of the forecast that has no oil.
pub fn oil_runs_out(plan: Plan) -> Int? {
  plan.forecast.first_where(campus => campus.boiler.oil == 0)?.time
}
