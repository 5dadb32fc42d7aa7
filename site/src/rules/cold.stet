// The ways in which the planner measures cold. Each answers a different question.
//
// - The first chill is whether anyone is cold, and who is first and when. The shutdown rule, the
//   plan's promises and the console's advice go by it.
// - Cold time is how long people are cold in all, as the report counts it. flat_out.stet and
//   shorten.stet go by it, since that's what a shift is judged on.
// - Running cold time is that total at each moment, and the lesser is the one that starts later.
//   postpone.stet goes by it, since the operator can still act on cold that hasn't come.
// - The shortfall is how far people are below the limit at one moment. A Trial has it for every
//   moment, and the lesser is later, or else shallower. Boiler hours and stocking up go by it,
//   since oil that can't end the cold may still ease it.
//
// The search goes by none of these, because it weighs cold against money. See rehearsal.stet.
import ./brief { Brief, horizon }
import ./building { Site, cold_limit }
import ./campus { Campus, Conditions }
import ./laws
import ./plant { Order }
import ./units { degree }

// No building is too cold at any moment of the forecast whose time is `from` or later.
pub spec fn stays_warm(brief: Brief, forecast: [Campus], from: Int) -> Bool {
  forecast.size <= brief.moment_count() and every moment, campus in forecast {
    if campus.time >= from { is_warm_enough(campus, brief, brief.hour_of(moment)) }
  }
}

pub spec fn is_warm_enough(campus: Campus, brief: Brief, hour: Int) -> Bool {
  require 0 <= hour < horizon

  every site: Site {
    not laws.is_cold(campus.buildings[Int(site)], site, brief.conditions[hour])
  }
}

// A moment at which a forecast has an occupied building too cold.
pub data Chill { site: Site, time: Int }

// The forecast does have that building too cold at that time, and none between `from` and then.
pub spec fn is_first_chill(chill: Chill, brief: Brief, forecast: [Campus], from: Int) -> Bool {
  moment = chill.time - brief.start.time
  0 <= moment < forecast.size <= brief.moment_count()
    and chill.time >= from
    and laws.is_cold(
      forecast[moment].buildings[Int(chill.site)],
      chill.site,
      brief.conditions[brief.hour_of(moment)],
    )
    and stays_warm(brief, forecast[..moment], from)
}

pub fn first_chill(brief: Brief, forecast: [Campus], from: Int = 0) -> Chill? {
  proved require forecast.size == brief.moment_count()
  proved require every moment, campus in forecast { campus.time == brief.start.time + moment }
  claim match result {
    none => stays_warm(brief, forecast, from)
    some(chill) => is_first_chill(chill, brief, forecast, from)
  }

  for moment, campus in forecast {
    if campus.time < from { continue }
    conditions = brief.conditions[brief.hour_of(moment)]
    if Site.all.first_where(site => campus.is_too_cold(site, conditions)) is some(site) {
      return Chill { site, time: campus.time }
    }
  }

  none
}

// The first hour in which someone is too cold. This keeps no forecast, and stops as soon as it
// knows, since a trip calls for it many times on every hour.
pub fn first_cold_hour(brief: Brief, orders: [Order]) -> Int? {
  require orders.size == horizon
  claim match result {
    none => every forecast: List<Campus> {
      if brief.is_forecast(forecast, orders) { stays_warm(brief, forecast, 0) }
    }
    // No change to the later hours would help.
    some(hour) => every other: List<Order> {
      every forecast: List<Campus> {
        if brief.is_forecast(forecast, other) and agree_through(hour, orders, other) {
          not stays_warm(brief, forecast, 0)
        }
      }
    }
  }

  var campus = copy brief.start
  for moment in 0..brief.moment_count() {
    // Any orders that are the same so far have led to this campus, and nobody has been cold yet.
    invariant moment == brief.moment_count() or every other: List<Order> {
      every forecast: List<Campus> {
        if brief.is_forecast(forecast, other)
            and agree_through(brief.hour_of(moment), orders, other) {
          forecast[moment] == campus
        }
      }
    }

    invariant every forecast: List<Campus> {
      if brief.is_forecast(forecast, orders) { stays_warm(brief, forecast[..moment], 0) }
    }

    hour = brief.hour_of(moment)
    if campus.has_cold_building(brief.conditions[hour]) { return hour }
    campus.advance(orders[hour], brief.conditions[hour])
  }

  none
}

spec fn agree_through(last: Int, orders: [Order], other: [Order]) -> Bool {
  orders.size == other.size and every hour, order in orders { hour > last or other[hour] == order }
}

// In steps, added over the buildings.
pub fn cold_time_in(forecast: [Campus]) -> Int { forecast[forecast.size - 1].cold_steps() }

// Lists compare by their first difference, so the lesser of two is the one whose cold comes later.
pub fn running_cold_time(forecast: [Campus]) -> List<Int> {
  forecast.map(campus => campus.cold_steps())
}

// How far the occupied buildings are below the limit, each rounded up to a whole degree. Depth
// counts even in cold that outlasts the forecast, since warmer rooms recover sooner after a reset.
pub fn shortfall(campus: Campus, conditions: Conditions) -> Int {
  var short = 0
  for site in Site.all {
    if campus.is_too_cold(site, conditions) {
      short += (cold_limit - campus.temperature(site)).ceil_div(degree)
    }
  }

  short
}
