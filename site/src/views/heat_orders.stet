// Where an hour's heat is to go: into the water, and into the tank or out of it.
import icons
import ../console
import ../rules/campus { Campus }
import ../rules/journey { Departure, departure_of }
import ../rules/plant { Order, Supply }
import ../rules/units { Heat, Temperature, degree }
import ./detail { Detail }
import ./words

// `start` and `end` are the campus at either end of what's left of the hour.
pub view HeatOrders(hour: Size, start: Campus, end: Campus) {
  live order = console.shift.plan.orders[hour - console.hour]
  live next = departure_of(console.shift, start.time + 1)
  live last = departure_of(console.shift, end.time)

  <Detail class="water" icon={icons.thermometer}>{water_order(@order, @next, @last)}</Detail>
  <Detail class="charge" icon={icons.cylinder}>{tank_order(start.tank, end.tank)}</Detail>
}

// `next` and `last` are the hour's next slug and its last. A temperature is given with another
// slug's arrival only if the two are alike.
fn water_order(order: Order, next: Departure, last: Departure) -> Text {
  if (next.temperature - last.temperature).abs() < degree {
    steady_water(order.supply, last.temperature, next.arrives)
  } else {
    changing_water(order.supply, next, last)
  }
}

fn steady_water(supply: Supply, sent: Temperature, arrives: Int) -> Text {
  miss = sent - supply * degree
  aim = if miss <= -degree {
    "Aim for {supply} °C, though the heat only runs to {words.degrees(sent)}."
  } else if miss >= degree {
    "Aim for {supply} °C, though it comes back at {words.degrees(sent)}."
  } else {
    "Send water at {supply} °C."
  }

  "{aim} It reaches North Dorm at {words.clock(arrives)}."
}

fn changing_water(supply: Supply, next: Departure, last: Departure) -> Text {
  "Aim for {supply} °C. Water leaving at {words.degrees(next.temperature)} °C reaches North Dorm at {words.clock(next.arrives)}, and water leaving at {words.degrees(last.temperature)} °C reaches it at {words.clock(last.arrives)}."
}

fn tank_order(before: Heat, after: Heat) -> Text {
  level = "{words.megawatt_hours(after)} MWh"

  // A change that's smaller than this is mostly the tank's own leak.
  if (after - before).abs() < 100_000 { return "The tank stays at {level}." }
  if after > before { "Charge the tank to {level}." } else { "Draw the tank down to {level}." }
}
