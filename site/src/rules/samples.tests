// Briefs, orders and other helpers for the tests of planning.
import ./brief { Brief, Hold, horizon }
import ./building { Usage, site_count }
import ./campus { Campus, Conditions }
import ./desk { Span }
import ./outlook { Outlook }
import ./pipe { slug_at }
import ./plant { Order, Supply, Tank }
import ./shift { Command }
import ./units { degree }

// Every building is occupied, and neither the weather nor the price ever changes.
pub fn steady_brief(outside: Int, price: Int, tank: Tank, time: Size = 0) -> Brief {
  conditions = Conditions { outside: outside * degree, price, usage: [Usage.occupied; site_count] }
  Brief {
    start: Campus(time, slug_at(65 * degree), 21 * degree, tank),
    conditions: List.filled(horizon, conditions),
    holds: List.filled(horizon, Hold {}),
  }
}

// Runs flat out, apart from the hours that are named.
pub fn off_in(hours: [Int]) -> List<Order> {
  List.filled_by(horizon, hour => Order {
    load: if hours.has(hour) { :off } else { :full },
    supply: 85,
  })
}

pub fn shutdowns(orders: [Order]) -> List<Int> {
  List.filled_by(orders.size, hour => hour).filter(hour => orders[hour].load == :off)
}

// Holds the boiler Off for the rest of the shift.
pub const no_boiler: Command = :set(Span { from: 0, until: 120 }, :boiler(:off))

pub fn boiler_hours(orders: [Order]) -> List<Int> {
  List.filled_by(orders.size, hour => hour).filter(hour => orders[hour].boiler == :on)
}

pub fn is_anyone_cold(campus: Campus, outlook: Outlook) -> Bool {
  campus.has_cold_building(outlook.actual(campus.hour()))
}

// Runs flat out at `supply`, with the boiler On from the hour `lit`.
pub fn lit_from(lit: Int, supply: Supply) -> List<Order> {
  List.filled_by(horizon, hour => Order {
    load: :full,
    supply,
    boiler: if hour < lit { :off } else { :on },
  })
}
