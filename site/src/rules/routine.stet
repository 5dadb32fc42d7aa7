// How the plant ran before it had a planner. It warms the campus up before a shift begins, and is
// the yardstick for what the plan saves.
import ./campus { Campus }
import ./laws
import ./outlook { Outlook }
import ./plant { Load, Order, tank_capacity }
import ./units { steps_an_hour }

// It never stops, and always sends 85 °C. On each hour, it picks a load to keep the tank half full.
pub fn follow_routine(edit campus: Campus, outlook: Outlook) {
  claim laws.warms_rooms(outlook.actual(old campus.hour()), old campus, campus)

  wanted: Load = if campus.tank < tank_capacity / 2 { :full } else { :half }
  load = if campus.time % steps_an_hour == 0 { wanted } else { campus.load }
  campus.advance(Order { load, supply: 85 }, outlook.actual(campus.hour()))
}
