// When cold can't be avoided, later is better, since the operator may yet do something about it.
// The search doesn't see that. It would leave someone cold now, to save heat for a worse night.
import ./brief { Brief, has_no_boiler_hours, horizon, with_holds }
import ./cold { first_chill, running_cold_time, stays_warm }
import ./flat_out { steady_supplies }
import ./plant { Order }

// If `proposed` leads to cold, tries it with the water at each steady temperature too, and returns
// whichever keeps people warm longest.
pub fn put_off_cold(brief: Brief, proposed: [Order]) -> List<Order> {
  require proposed.size == horizon
  claim if stays_warm(brief, brief.forecast(proposed), 0) { result == proposed }
  claim if has_no_boiler_hours(brief, proposed) { has_no_boiler_hours(brief, result) }

  if first_chill(brief, brief.forecast(proposed)) is none { return proposed }

  // Orders that only just keep a room warm would last longest on paper, and fail in real weather.
  worst = brief.in_worst_weather()

  var best: List<Order> = copy proposed, least_cold = running_cold_time(worst.forecast(proposed))
  for supply in steady_supplies {
    orders = with_holds(brief, proposed.map(order => Order { ..order, supply }))
    cold = running_cold_time(worst.forecast(orders))
    if cold < least_cold { (best, least_cold) = (orders, cold) }
  }

  best
}
