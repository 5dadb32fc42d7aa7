import test_tabs { BrowserTab, css, open_tab }
import ../reading { open_scenario, run_until, skip_hours, text_of }

with test_tabs

fn boiler(tab: BrowserTab) -> Text { text_of(tab, ".cellar :is(.firing, .oil)") }

test "the boiler warms up, burns, and is on the bill and in the balance" {
  set_time_limit(120s)
  tab = open_tab("/")
  expect boiler(tab) == "Off | 48.0 MWh of oil"
  for choice in ["Generator: Off", "Water: 95", "Tank: Shut", "Boiler: On"] { tab.click(choice) }
  expect boiler(tab) == "Warming up | 48.0 MWh of oil"
  expect tab.texts(css(".burners span"))[3..8] == ["Off", "On", "On", "On", "Off"]
  expect tab.count(css(".burners .held")) == 3

  // The timeline starts at 02:00, at 12 units an hour.
  expect tab.attribute(css(".burners .area"), "d") == "M 0 100 H 54 V 0 H 84 V 100 H 336 V 100 Z"

  run_until(tab, "Mon 06:30")
  expect boiler(tab) == "Burning | 48.0 MWh of oil"
  expect text_of(tab, ".cost .figure") == "$0" and tab.texts(css(".balance dd"))[0] == "0.0 MWh"

  skip_hours(tab, 2)
  run_until(tab, "Mon 09:00")
  expect boiler(tab) == "Off | 33.0 MWh of oil"
  expect tab.attribute(css(".cellar .level"), "width") == "101.75"
  expect text_of(tab, ".cost dd") == "$2,250 | $2,250 to run, $0 of power sold"
  expect tab.texts(css(".balance dt"))[1..3] == ["By the generator", "By the boiler"]
  expect text_of(tab, ".balance dd")
    == "15.0 MWh | 0.0 MWh | 15.0 MWh | 21.5 MWh | −8.7 MWh | 2.2 MWh | 0.0 MWh"
}

test "the boiler burns through a trip, and is out when its oil is, whatever the orders" {
  set_time_limit(120s)
  tab = open_scenario("Windy thaw")
  tab.click("Trip the generator")
  tab.type("For", "12 hours")
  tab.click("Boiler: On")
  expect tab.texts(css(".burners span"))[11..15] == ["On", "On", "Out", "Out"]
  skip_hours(tab, 9)
  expect boiler(tab) == "Out of oil | 0.0 MWh of oil"
  skip_hours(tab, 3)
  expect boiler(tab) == "Out of oil | 0.0 MWh of oil"
  expect tab.texts(css(".balance dd"))[0] == "48.0 MWh"
    and text_of(tab, ".cost .figure") == "$7,200"
}
