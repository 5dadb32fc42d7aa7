import test_tabs { BrowserTab, css, open_tab }
import ../reading { skip_hours, text_of }

with test_tabs

test "the orders say where the tank will be at the end of the hour" {
  tab = open_tab("/")
  tab.click("Generator: Full")
  tab.click("Water: 50")

  // The water comes back hotter than that, so all 9 MWh go to a tank that holds 18.2.
  expect text_of(tab, ".advice .charge") == "Charge the tank to 27.1 MWh."
}

fn water_for(supply: Supply, next: Int, last: Int) -> Text {
  water_order(
    Order { load: :off, supply },
    Departure { temperature: next, arrives: 25 },
    Departure { temperature: last, arrives: 36 },
  )
}

expect water_for(80, 62_999, 62_000).contains("only runs to 62. It reaches North Dorm at 02:05.")
expect water_for(80, 63_000, 62_000).contains("at 63 °C reaches North Dorm at 02:05, and water")
expect water_for(50, 61_000, 61_000).contains("comes back at 61.")
expect tank_order(5_000_000, 9_200_000) == "Charge the tank to 9.2 MWh."
expect tank_order(5_000_000, 1_000_000) == "Draw the tank down to 1.0 MWh."
expect tank_order(5_000_000, 4_985_000) == "The tank stays at 5.0 MWh."

fn stopped_for_six_hours(hours_in: Int) -> BrowserTab {
  tab = open_tab("/")
  skip_hours(tab, hours_in)
  tab.type("For", "6 hours")
  tab.click("Generator: Off")
  tab
}

// The timeline's first column is four hours ago.
fn water_sent(tab: BrowserTab, hours_later: Int) -> Text {
  tab.texts(css(".supply span"))[4 + hours_later]
}

test "the orders don't promise hot water at the time that lukewarm water arrives" {
  set_time_limit(300s)
  tab = stopped_for_six_hours(27)
  skip_hours(tab, 2)
  expect text_of(tab, ".advice .water")
    == "Aim for 75 °C. Water leaving at 41 °C reaches North Dorm at 13:05, and water leaving at 75 °C reaches it at 14:00."
  expect water_sent(tab, 0) == "57"
}

test "an hour whose heat gives out at its very end isn't shown as a cold one" {
  set_time_limit(300s)
  expect text_of(open_tab("/"), ".advice .water")
    == "Send water at 80 °C. It reaches North Dorm at 08:05."
  tab = stopped_for_six_hours(9)
  expect text_of(tab, ".advice .water")
    == "Aim for 95 °C. Water leaving at 95 °C reaches North Dorm at 17:05, and water leaving at 38 °C reaches it at 18:00."
  expect water_sent(tab, 0) == "90"
  skip_hours(tab, 1)
  expect water_sent(tab, -1) == "90"
}

test "the orders say when the water comes back hotter than was ordered" {
  tab = open_tab("/")
  tab.click("Generator: Full")
  tab.click("Water: 50")
  expect text_of(tab, ".advice .water")
    == "Aim for 50 °C. Water leaving at 66 °C reaches North Dorm at 08:05, and water leaving at 62 °C reaches it at 09:00."
  tab.click("Choose Mon 07:00")
  expect text_of(tab, ".advice .water")
    == "Aim for 50 °C, though it comes back at 62. It reaches North Dorm at 09:05."
}
