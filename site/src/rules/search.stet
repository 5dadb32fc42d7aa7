// Looks for cheap, warm orders, by trying small changes and keeping those that score better. It
// knows nothing of travel times. Heat gets sent ahead because orders that send it late score badly.
import ./brief { Brief, has_no_boiler_hours, horizon, with_holds, without_boiler }
import ./plant { Load, Order, highest_supply, lowest_supply }
import ./rehearsal { Rehearsal }
import ./units { dollar }

// A change to the orders, starting at some hour.
type Move =
  | run(load: Load, hours: Int)
  | warm(degrees: Int, hours: Int)
  // Swaps this hour's load with that of the dearest hour nearby that has a lower one.
  | trade(reach: Int)
  // Runs flat out and hotter, to store the extra heat in the main itself.
  | surge
  // Stops, and sends cooler water so that the tank lasts.
  | coast

const moves: List<Move> = [
  :run(:full, 1), :run(:half, 1), :run(:off, 1), :run(:off, 3), :trade(3), :trade(12), :surge,
  :coast, :warm(5, 1), :warm(-5, 1), :warm(5, 3), :warm(-5, 3),
]

// A plan doesn't change its mind for less than this.
const least_gain = 2 * dollar

pub const usual_supply = 75

// Where a search starts when there's no earlier plan to start from.
pub fn first_guess() -> List<Order> {
  List.filled(horizon, Order { load: :full, supply: usual_supply })
}

// Tries every move at every hour, up to `passes` times. The boiler isn't the search's to choose.
pub fn improve(brief: Brief, guess: [Order], passes: Int) -> List<Order> {
  claim has_no_boiler_hours(brief, result)

  var best = Rehearsal(brief, with_holds(brief, without_boiler(brief, guess)))
  for _ in 0..passes {
    score_before = best.score
    for hour in 0..horizon {
      for move in moves {
        orders = with_holds(brief, moved(copy best.orders, hour, move, brief))
        if orders != best.orders and best.score_of(brief, orders) <= best.score - least_gain {
          best = Rehearsal(brief, orders)
        }
      }
    }

    if best.score == score_before { break }
  }

  best.orders
}

fn moved(take orders: List<Order>, hour: Int, move: Move, brief: Brief) -> List<Order> {
  claim result.size == orders.size
    and every at, order in orders { result[at].boiler == order.boiler }

  match move {
    :run(load, hours) => for at in hour..min(hour + hours, horizon) { orders[at].load = load }
    :warm(degrees, hours) => for at in hour..min(hour + hours, horizon) {
      warm(edit orders[at], degrees)
    }
    :trade(reach) => if trading_partner(orders, hour, reach, brief) is some(other) {
      (orders[hour].load, orders[other].load) = (orders[other].load, orders[hour].load)
    }
    :coast => if orders[hour].load != :off {
      orders[hour].load = :off
      warm(edit orders[hour], -15)
    }
    :surge => if orders[hour].load != :full {
      orders[hour].load = :full
      warm(edit orders[hour], 15)
    }
  }

  orders
}

fn warm(edit order: Order, degrees: Int) {
  order.supply = (order.supply + degrees).clamp(lowest_supply, highest_supply)
}

fn trading_partner(orders: [Order], hour: Int, reach: Int, brief: Brief) -> Int? {
  var partner: Int? = none, best_price = brief.conditions[hour].price
  for other in max(hour - reach, 0)..min(hour + reach + 1, horizon) {
    price = brief.conditions[other].price
    is_lower = orders[other].load.heat < orders[hour].load.heat
    if is_lower and brief.is_free(other) and price > best_price {
      partner = other
      best_price = price
    }
  }

  partner
}
