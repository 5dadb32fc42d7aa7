// A stop can need hours of stocking up beforehand, none of which pays by itself, so the search's
// small changes wouldn't get there. This gives it a start that has the stop price's stops already.
import ./brief { Brief, horizon }
import ./flat_out { first_cold_hour, flat_out }
import ./plan { with_holds, without_boiler }
import ./plant { Order, highest_supply, lowest_supply }
import ./rehearsal { Rehearsal }
import ./search
import ./stop_price { cheapest_first, with_stop }

// The orders to search from, in place of `guess`.
pub fn stock_up(brief: Brief, guess: [Order], passes: Int) -> List<Order> {
  claim if not brief.below_stop_price.has(true) { result == guess }

  asked = cheapest_first(brief)
  if asked.is_empty() { return guess }

  as_it_was = with_holds(brief, without_boiler(brief, guess))
  has_every_stop = asked.all(hour => as_it_was[hour].load == :off)
  if has_every_stop and first_cold_hour(brief, as_it_was) is none { return as_it_was }

  var starts: List<List<Order>> = [as_it_was, search.improve(as_overrides(brief), guess, passes)]

  // That may be cold, and then running flat out shows how many of the stops there's heat for.
  for supply in lowest_supply..=highest_supply by 5 {
    starts.push(stopped_while_warm(brief, flat_out(brief, supply, horizon), asked))
  }

  starts.min_by(orders => Rehearsal(brief, orders).score) else panic("there are no starts")
}

// The same brief, if the operator had made each of those stops by hand.
fn as_overrides(brief: Brief) -> Brief {
  var held = copy brief
  for hour in cheapest_first(brief) { held.holds[hour].load = :off }
  held
}

fn stopped_while_warm(brief: Brief, take orders: List<Order>, hours: [Int]) -> List<Order> {
  for hour in hours {
    stopped = with_stop(orders, hour)
    if first_cold_hour(brief, stopped) is none { orders = stopped }
  }

  orders
}
