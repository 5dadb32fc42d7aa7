// How the plant ran before it had a planner. It warms the campus up before a shift begins, and is
// the yardstick for what the plan saves.
import ./campus { Campus }
import ./outlook { Outlook }
import ./plant { Order, tank_capacity }

// It never stops, always sends 85 °C, and keeps the tank half full.
pub fn follow_routine(edit campus: Campus, outlook: Outlook) {
  order = Order { load: if campus.tank < tank_capacity / 2 { :full } else { :half }, supply: 85 }
  campus.advance(order, outlook.actual(campus.hour()))
}
