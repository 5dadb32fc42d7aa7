import test_tabs { open_tab }
import ../reading { text_of }

with test_tabs

test "the orders for a peak hour say what it earns, and when its water arrives" {
  tab = open_tab("/")
  tab.click("Choose Mon 18:00")
  tab.click("Water: 70")
  expect text_of(tab, ".advice h2") == "Orders for Mon 18:00–19:00"
  expect text_of(tab, ".headline") == "Run flat out"

  // 7.2 MWh at $214 is $1,540.80, and the gas is $979.20.
  expect text_of(tab, ".why")
    == "Power fetches $214, which earns $562 an hour. The heat comes free."
  expect text_of(tab, ".advice .water") == "Send water at 70 °C. It reaches North Dorm at 20:05."
}
