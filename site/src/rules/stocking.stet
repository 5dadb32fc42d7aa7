// A stop can need hours of stocking up beforehand, none of which pays by itself, so the search's
// small changes wouldn't get there. This proposes orders that have the stop price's stops already.
import ./brief { Brief, with_holds, without_boiler }
import ./cold { first_cold_hour }
import ./flat_out { steady_flat_out, steady_supplies }
import ./plan { Plan, first_hour_to_stop }
import ./plant { Order }
import ./rehearsal { Rehearsal }
import ./search
import ./trial { Trial }

// The orders to search from, in place of `guess`.
pub fn stock_up(brief: Brief, guess: [Order], passes: Int) -> List<Order> {
  claim if not brief.below_stop_price.has(true) { result == guess }

  asked = brief.asked_stops()
  if asked.is_empty() { return guess }

  as_it_was = with_holds(brief, without_boiler(brief, guess))
  has_every_stop = stop_count(as_it_was, asked) == asked.size
  if has_every_stop and first_cold_hour(brief, as_it_was) is none { return as_it_was }

  var starts: List<List<Order>> = [as_it_was, search.improve(as_overrides(brief), guess, passes)]

  // That may be cold, and then running flat out shows how many of the stops there's heat for.
  for supply in steady_supplies {
    starts.push(stopped_unless_colder(brief, steady_flat_out(brief, supply), asked).orders)
  }

  starts.min_by(orders => Rehearsal(brief, orders).score) else panic("there are no starts")
}

// The same brief, if the operator had made each of those stops by hand.
fn as_overrides(brief: Brief) -> Brief {
  var held = copy brief
  for hour in brief.asked_stops() { held.holds[hour].load = :off }
  held
}

// The search stocks up for no stop while there's cold or the boiler in sight. This leaves `plan` as
// it is until those are over, and sees whether running flat out from then on makes room for more.
pub fn stock_up_afterward(plan: Plan) -> List<Order>? {
  claim if not plan.brief.below_stop_price.has(true) { result is none }

  brief = plan.brief
  asked = brief.asked_stops()
  if stop_count(plan.orders, asked) == asked.size { return none }

  from = first_hour_to_stop(plan)
  later = asked.filter(hour => hour >= from)
  if from == 0 or stop_count(plan.orders, later) == later.size { return none }

  var best = Trial(brief, plan.orders)
  for supply in steady_supplies {
    orders = plan.orders[..from] + steady_flat_out(brief, supply)[from..]
    trial = stopped_unless_colder(brief, orders, later)
    has_more = stop_count(trial.orders, later) > stop_count(best.orders, later)
    if has_more and trial.shortfalls <= best.shortfalls { best = trial }
  }

  if best.orders == plan.orders { none } else { best.orders }
}

fn stop_count(orders: [Order], hours: [Int]) -> Int {
  hours.count(hour => orders[hour].load == :off)
}

fn stopped_unless_colder(brief: Brief, take orders: List<Order>, hours: [Int]) -> Trial {
  var trial = Trial(brief, orders)
  for hour in hours {
    stop = Order { ..trial.orders[hour], load: :off }
    if trial.with_order(brief, hour, stop) is some(stopped) { trial = stopped }
  }

  trial
}
