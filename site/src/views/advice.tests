import test_tabs { BrowserTab, css, open_tab }
import ../reading { cells, finish_shift, open_scenario, run_until, skip_hours, text_of }
import ../rules/desk { Span }
import ../rules/plant { Supply }
import ../rules/reasons { Refusal, refusals }

test "the orders for a peak hour say what it earns, and when its water arrives" with test_tabs {
  tab = open_tab("/")
  tab.click("Choose Mon 18:00")
  tab.click("Water: 70")
  expect text_of(tab, ".advice h2") == "Orders for Mon 18:00–19:00"
  expect text_of(tab, ".headline") == "Run flat out"

  // 7.2 MWh at $214 is $1,540.80, and the gas is $979.20.
  expect text_of(tab, ".why")
    == "Power fetches $214, which earns $562 an hour. The heat comes free."
  expect text_of(tab, ".advice .water") == "Send water at 70 °C. It reaches North Dorm at 20:05."
}

test "a shutdown that the plan refuses is marked on the timeline, and explained" with test_tabs {
  tab = open_tab("/")
  refused = refusals(Shift(:winter).plan)
  expect tab.count(css(".loads .refused")) == refused.sum(it => it.span.until - it.span.from)

  // The timeline's first column is 02:00.
  for hour in 2..30 {
    is_marked = tab.count(css(".loads span:nth-of-type({hour - 1}).refused")) == 1
    expect is_marked == refused.any(it => it.span.from <= hour < it.span.until)
  }

  refusal = refused.first_where(it => it.span.has(20)) else panic("the evening has no refusal")
  tab.click("Choose Mon 20:00")
  expect text_of(tab, ".why") == explanation(:refused(refusal), :full, 116, 72)
}

test "late in an hour, a stop that can't be made any more isn't offered" with test_tabs {
  tab = open_tab("/")
  expect text_of(tab, ".why").contains("stopping Mon 06:00–08:00 would save $220, but leave")
  run_until(tab, "Mon 06:55")
  expect text_of(tab, ".why").contains("stopping Mon 06:00–08:00 would have saved $220, but left")
}

test "a refused stop starts when its saving does, and is offered only until then" with test_tabs {
  set_time_limit(120s)
  (planned_at, read_at) = each(("06:00", "06:05"), ("06:20", "06:20"), ("06:20", "06:45"))
  tab = open_tab("/")

  // A change of any kind makes a new plan, which can only stop from then on.
  run_until(tab, "Mon {planned_at}")
  tab.click("Choose Mon 17:00")
  tab.click("Generator: Full")
  run_until(tab, "Mon {read_at}")

  for (hour, start) in [("06:00", planned_at), ("07:00", planned_at), ("21:00", "20:00")] {
    tab.click("Choose Mon {hour}")
    why = text_of(tab, ".why")
    expect why.starts_with("On this plan, stopping Mon {start}–")
    expect why.contains(if start < read_at { "would have saved" } else { "would save" })
  }
}

test "a stop isn't blamed on a price that would pay for the gas" with test_tabs {
  tab = open_tab("/")
  tab.click("Choose Mon 10:00")
  tab.type("For", "6 hours")
  tab.click("Generator: Full")
  tab.click("Choose Mon 08:00")
  expect text_of(tab, ".headline") == "Stop the generator"
  expect text_of(tab, ".why")
    == "Power fetches $142, which pays for its gas, but the plan found no gain in running. Stored heat covers the stop."
}

test "the orders say where the tank will be at the end of the hour" with test_tabs {
  tab = open_tab("/")
  tab.click("Generator: Full")
  tab.click("Water: 50")

  // The water comes back hotter than that, so all 9 MWh go to a tank that holds 18.2.
  expect text_of(tab, ".advice .charge") == "Charge the tank to 27.1 MWh."
}

test "the orders say that a boiler hour is the operator's, and when its heat arrives"
    with test_tabs {
  set_time_limit(120s)
  tab = open_tab("/")
  expect text_of(tab, ".standby") == "The forecast has no boiler hours."
    and tab.count(css(".advice .lit")) == 0
  for choice in ["Generator: Off", "Water: 95", "Tank: Shut", "Boiler: On"] { tab.click(choice) }
  lighting = "Boiler On, by your override. Its first heat reaches North Dorm at 08:35."
  expect text_of(tab, ".advice .lit") == lighting
  expect text_of(tab, ".standby") == "The boiler lights now, at Mon 06:00."
  run_until(tab, "Mon 06:45")
  expect text_of(tab, ".advice .lit") == lighting
    and text_of(tab, ".standby") == "The boiler is lit."

  tab.click("Choose Mon 07:00")
  expect text_of(tab, ".advice .lit") == "Boiler On, by your override."
  tab.click("Choose Mon 12:00")
  tab.click("Boiler: On")
  expect text_of(tab, ".standby") == "The boiler is lit, and will be lit again at Mon 12:00."
}

test "the orders say when the boiler goes Off too soon to give any heat" with test_tabs {
  tab = open_tab("/")
  run_until(tab, "Mon 06:40")
  tab.type("For", "1 hour")
  tab.click("Boiler: On")
  expect text_of(tab, ".advice .lit")
    == "Boiler On, by your override. It goes Off before it has warmed up, so it gives no heat."
  run_until(tab, "Mon 07:00")
  expect text_of(tab, ".cellar :is(.firing, .oil)") == "Off | 48.0 MWh of oil"
}

test "the console says when the oil runs out, whichever hour is chosen" with test_tabs {
  set_time_limit(120s)
  tab = open_scenario("Windy thaw")
  tab.click("Trip the generator")
  tab.type("For", "12 hours")
  tab.click("Boiler: On")
  expect text_of(tab, ".why")
    == "The campus lives on stored heat and the boiler until you reset it."
  for from in ["Now", "Tue 03:00", "Mon 16:00"] {
    tab.type("From", from)
    expect text_of(tab, ".standby")
      == "The boiler lights now, at Mon 06:00. The oil runs out at Mon 14:30."
  }

  expect text_of(tab, ".advice .lit") == "Boiler On, by your override. It has no oil to burn."
  expect text_of(tab, ".why") == "The campus lives on stored heat until you reset it."
  skip_hours(tab, 9)
  expect text_of(tab, ".standby") == "The boiler is out of oil."
}

test "after a trip, the orders say when the plan lights the boiler, and against what"
    with test_tabs {
  set_time_limit(120s)
  tab = open_tab("/")
  tab.click("Trip the generator")
  var shift = Shift(:winter)
  shift.obey(:trip)
  hour =
    6 + (shift.plan.orders.find_where(order => order.boiler == :on) else panic("it's never lit"))
  some(:prevents(chill)) = boiler_reason(shift, hour) else panic("it prevents nothing")

  expect text_of(tab, ".standby")
    .starts_with("The boiler will next be lit at Mon {hour.zero_pad(2)}:00. The oil runs out at")
  tab.click("Choose Mon {hour.zero_pad(2)}:00")
  expect text_of(tab, ".advice .lit")
    == "Boiler On. Without the plan's boiler hours, {chill.site.title} would be too cold at {words.day_and_clock(chill.time)}. Its first heat reaches North Dorm at {hour + 2}:35."
}

test "a trip that's reset before the oil runs out leaves nobody cold" with test_tabs {
  set_time_limit(600s)
  tab = open_scenario("Cold snap")
  skip_hours(tab, 9)
  tab.click("Trip the generator")
  expect text_of(tab, ".standby")
    == "The boiler lights now, at Mon 15:00. The oil runs out at Mon 23:30."
  expect text_of(tab, ".forecast") == "North Dorm will be too cold at Tue 02:50."
  skip_hours(tab, 4)
  tab.click("Reset the generator")
  finish_shift(tab, 35)
  expect cells(tab, "You", ["Oil burned", "Cold for", "Next day cold", "Final cost"])
    == ["21.0 MWh", "0 min", "0 min", "$14,585"]
}

expect boiler_order(:too_late_for(Chill { site: :elm, time: 100 }), 101)
  == "Boiler On. Without the plan's boiler hours, Elm House would have been too cold at Mon 08:20. They can only ease the cold from then on."

expect explanation(:stored_heat_lasts, :off, 20, 72, has_boiler: true)
  .ends_with("Stored heat and your boiler hours cover the stop.")

test "a refusal gives its hours, its saving and its victim" {
  chill = Chill { site: :elm, time: 24 * 12 + 29 }
  refusal = Refusal { span: Span { from: 21, until: 24 }, begins: 252, saving: 1_250_000, chill }
  expect explanation(:refused(refusal), :full, 50, 252)
    == "On this plan, stopping Mon 21:00–00:00 would save $1,250, but leave Elm House too cold at Tue 02:25."
}

expect explanation(:cold_anyway(Chill { site: :labs, time: 101 }), :full, 50, 72)
  == "Science Labs is forecast to be too cold at Mon 08:25, so the plan won't stop before then."

expect explanation(:heat_is_wanted, :half, 100, 72).starts_with("That loses $190 an hour")

expect explanation(:stored_heat_lasts, :off, -18, 72)
  .starts_with("Power fetches −$18, and needs $136")

expect explanation(:below_stop_price(0), :off, -18, 72)
  == "Power fetches −$18, below your stop price of $0."

expect explanation(:despite_stop_price(30, :boiler_hours), :full, 25, 72)
  == "Power fetches $25, below your stop price of $30, but the plan won't stop until its boiler hours are over."

expect explanation(:despite_stop_price(30, :cold(Chill { site: :elm, time: 100 })), :full, 25, 72)
  == "Power fetches $25, below your stop price of $30, but if this plan stopped here, Elm House would be too cold at Mon 08:20."

fn water_for(supply: Supply, next: Int, last: Int) -> Text {
  water_order(
    Order { load: :off, supply },
    Departure { temperature: next, arrives: 25 },
    Departure { temperature: last, arrives: 36 },
  )
}

expect water_for(80, 62_999, 62_000).contains("only runs to 62. It reaches North Dorm at 02:05.")
expect water_for(80, 63_000, 62_000).contains("at 63 °C reaches North Dorm at 02:05, and water")
expect water_for(50, 61_000, 61_000).contains("comes back at 61.")
expect tank_order(5_000_000, 9_200_000) == "Charge the tank to 9.2 MWh."
expect tank_order(5_000_000, 1_000_000) == "Draw the tank down to 1.0 MWh."
expect tank_order(5_000_000, 4_985_000) == "The tank stays at 5.0 MWh."

fn stopped_for_six_hours(hours_in: Int) -> BrowserTab {
  tab = open_tab("/")
  skip_hours(tab, hours_in)
  tab.type("For", "6 hours")
  tab.click("Generator: Off")
  tab
}

// The timeline's first column is four hours ago.
fn water_sent(tab: BrowserTab, hours_later: Int) -> Text {
  tab.texts(css(".supply span"))[4 + hours_later]
}

test "the orders don't promise hot water at the time that lukewarm water arrives" with test_tabs {
  set_time_limit(300s)
  tab = stopped_for_six_hours(27)
  skip_hours(tab, 2)
  expect text_of(tab, ".advice .water")
    == "Aim for 75 °C. Water leaving at 41 °C reaches North Dorm at 13:05, and water leaving at 75 °C reaches it at 14:00."
  expect water_sent(tab, 0) == "57"
}

test "an hour whose heat gives out at its very end isn't shown as a cold one" with test_tabs {
  set_time_limit(300s)
  expect text_of(open_tab("/"), ".advice .water")
    == "Send water at 80 °C. It reaches North Dorm at 08:05."
  tab = stopped_for_six_hours(9)
  expect text_of(tab, ".advice .water")
    == "Aim for 95 °C. Water leaving at 95 °C reaches North Dorm at 17:05, and water leaving at 38 °C reaches it at 18:00."
  expect water_sent(tab, 0) == "90"
  skip_hours(tab, 1)
  expect water_sent(tab, -1) == "90"
}

test "the orders say when the water comes back hotter than was ordered" with test_tabs {
  tab = open_tab("/")
  tab.click("Generator: Full")
  tab.click("Water: 50")
  expect text_of(tab, ".advice .water")
    == "Aim for 50 °C. Water leaving at 66 °C reaches North Dorm at 08:05, and water leaving at 62 °C reaches it at 09:00."
  tab.click("Choose Mon 07:00")
  expect text_of(tab, ".advice .water")
    == "Aim for 50 °C, though it comes back at 62. It reaches North Dorm at 09:05."
}
