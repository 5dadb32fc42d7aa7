// What the operator is told about cold rooms: who is cold now, or else who will be first, or else
// who could be soon if the weather misses its forecast.
import ./brief { Brief }
import ./building { Site }
import ./campus { Campus, milder_is_no_colder }
import ./cold { Chill, first_chill, is_first_chill, stays_warm }
import ./laws
import ./plant { Order }
import ./shift { Shift }
import ./units { steps_an_hour }

pub type Alert = cold_now(List<Site>) | cold_coming(Chill) | cold_possible(Chill) | all_warm

// Cold that would take a miss in the weather is only mentioned this far ahead.
const caution_steps = 6 * steps_an_hour

// The present is read from the real campus, and all that's after it from the plan's forecast.
pub fn alert_for(shift: Shift) -> Alert {
  claim every site: Site {
    is_cold_now(shift, site) == (result is :cold_now(sites) and sites.has(site))
  }

  claim match result {
    :cold_now(sites) => not sites.is_empty()
    :cold_coming(chill) =>
      is_first_chill(chill, shift.plan.brief, shift.plan.forecast, shift.campus.time + 1)
    :cold_possible(_) | :all_warm =>
      stays_warm(shift.plan.brief, shift.plan.forecast, shift.campus.time + 1)
  }

  // A warm forecast is an all-clear just when the next six hours are warm in worse weather too.
  spec worst = worst_from_now(shift)
  spec feared = worst.forecast(shift.plan.orders)
  claim if result is :cold_possible(chill) {
    is_first_chill(chill, worst, feared, 0) and chill.time <= shift.campus.time + 6 * 12
  }

  claim if result == :all_warm { stays_warm(worst, feared[..6 * 12 + 1], 0) }

  conditions = shift.conditions_at(shift.campus.hour())
  cold = Site.all.filter(site => shift.campus.is_too_cold(site, conditions))
  if not cold.is_empty() { return :cold_now(cold) }

  coming = first_chill(shift.plan.brief, shift.plan.forecast, from: shift.campus.time + 1)
  if coming is some(chill) { return :cold_coming(chill) }

  colder = worst_from_now(shift)
  forecast = colder.forecast(shift.plan.orders)
  if first_chill(colder, forecast) is some(chill)
      and chill.time <= shift.campus.time + caution_steps {
    return :cold_possible(chill)
  }

  :all_warm
}

// The plan can be 55 minutes old, and the weather since then is known, so this starts from the real
// campus.
fn worst_from_now(shift: Shift) -> Brief {
  claim result.start == shift.campus
  claim every hour, expected in shift.plan.brief.conditions {
    result.conditions[hour].outside == expected.outside - 1500
      and result.conditions[hour].usage == expected.usage
  }

  Brief { ..shift.plan.brief, start: shift.campus }.in_worst_weather()
}

spec fn is_cold_now(shift: Shift, site: Site) -> Bool {
  conditions = shift.outlook.actual(shift.campus.hour())
  laws.is_cold(shift.campus.buildings[Int(site)], site, conditions)
}

// Nobody is really cold five minutes after an all-clear, whatever the plant is told to do.
pub proof fn all_clear_holds(shift: Shift, order: Order, next: Campus) {
  spec weather = shift.outlook.actual(shift.campus.hour())
  spec worst = worst_from_now(shift)

  require alert_for(shift) == :all_warm and next == shift.campus.after(order, weather)

  // Like every proof here, this is about calls that return.
  require alert_for(shift) returns _
    and shift.outlook.actual(shift.campus.hour()) returns _
    and shift.outlook.actual(next.hour()) returns _
    and shift.campus.after(order, weather) returns _
    and shift.campus.after(shift.plan.orders[0], worst.conditions[0]) returns _

  claim every site: Site {
    not laws.is_cold(next.buildings[Int(site)], site, shift.outlook.actual(next.hour()))
  }

  spec feared = worst.forecast(shift.plan.orders)
  prove worst_from_now(shift) returns _ and worst.forecast(shift.plan.orders) returns _
  prove worst.hour_of(0) == 0
    and feared[1] == shift.campus.after(shift.plan.orders[0], worst.conditions[0])
  prove stays_warm(worst, feared[..2], 0)
  prove feared[1].hour() == shift.campus.hour() + worst.hour_of(1)
    and next.hour() == feared[1].hour()
  prove worst.conditions[worst.hour_of(1)].usage == shift.outlook.actual(next.hour()).usage
  milder_is_no_colder(shift.campus, weather, next, worst.conditions[0], feared[1])
}
