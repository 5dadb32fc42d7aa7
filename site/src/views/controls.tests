import test_tabs { css, open_tab, wait }
import ../reading { clock, hold_boiler_off, open_scenario, overrides, skip_hours, text_of }

with test_tabs

test "hotter water leaves at once, and reaches North Dorm two hours later" {
  tab = open_tab("/")
  tab.click("Generator: Full")
  tab.click("Water: 70")
  skip_hours(tab, 1)
  tab.click("Water: 95")
  skip_hours(tab, 1)
  expect text_of(tab, ".slug[data-place='0']") == "95"

  // After two hours, the first hot slug is one place short of the dorm.
  skip_hours(tab, 1)
  slugs = tab.texts(css(".slug")).map(text => text.to_int() else 0)
  expect slugs[23] >= slugs[24] + 10
}

test "an override covers the chosen hours, is marked on the timeline, and can be given back" {
  tab = open_tab("/")
  tab.click("Choose Mon 17:00")
  tab.type("For", "2 hours")
  tab.click("Generator: Off")
  tab.click("Tank: Shut")
  expect overrides(tab) == ["Mon 17:00–19:00 generator off, tank shut"]
  expect tab.texts(css(".loads span"))[15..17] == ["Off", "Off"]
  expect tab.count(css(".loads .held")) == 2 and tab.count(css(".tank .held")) == 2
  expect tab.attribute("Generator: Off", "aria-pressed") == "true"

  tab.click("Tank: Plan")
  expect overrides(tab) == ["Mon 17:00–19:00 generator off"]
  tab.click("Give Mon 17:00–19:00 back to the plan")
  expect overrides(tab).is_empty() and tab.count(css(".held")) == 0
  expect tab.texts(css(".loads span"))[15..17] == ["Full", "Full"]
}

test "with the generator off, the tank is drawn on unless it's set to fill only or shut" {
  // Twelve slugs come back at about 63.4 °C, and take 7.6 MWh to reach 95. The tank leaks 0.05.
  (valve, stock) = each(("Plan", "10.5 MWh"), ("Fill only", "18.1 MWh"), ("Shut", "18.1 MWh"))
  tab = open_tab("/")
  expect text_of(tab, ".works .stock") == "18.2 MWh"
  for choice in ["Generator: Off", "Water: 95"] { tab.click(choice) }
  tab.click("Tank: {valve}")
  skip_hours(tab, 1)
  expect text_of(tab, ".works .stock") == stock
  expect (text_of(tab, ".slug[data-place='0']") == "95") == (valve == "Plan")
}

test "a tank that's set to fill only still takes spare heat, and a shut one doesn't" {
  // The water comes back hotter than 50 °C, so all of the hour's 9 MWh are spare.
  (valve, stock) = each(("Fill only", "27.1 MWh"), ("Shut", "18.1 MWh"))
  tab = open_tab("/")
  for choice in ["Generator: Full", "Water: 50"] { tab.click(choice) }
  tab.click("Tank: {valve}")
  skip_hours(tab, 1)
  expect text_of(tab, ".works .stock") == stock
}

test "the controls follow the clock once it reaches the chosen hour, and an override runs out" {
  tab = open_tab("/")
  tab.type("From", "Mon 07:00")
  tab.click("Generator: Half")
  expect tab.is_disabled("Choose Mon 05:00")
  skip_hours(tab, 2)
  expect tab.value("From") == "8" and text_of(tab, ".works .load") == "Half"
  expect overrides(tab) == ["Mon 08:00–10:00 generator half"]
  skip_hours(tab, 2)
  expect overrides(tab).is_empty() and tab.attribute("Generator: Plan", "aria-pressed") == "true"
}

test "a trip outranks an override, chills the buildings, and lasts until it's reset" {
  set_time_limit(120s)
  tab = open_tab("/")
  tab.click("Generator: Full")
  hold_boiler_off(tab)
  tab.click("Trip the generator")
  expect text_of(tab, ".works .load") == "Tripped"
  expect tab.texts(css(".loads span"))[4..].all(load => load == "Off")
  expect tab.count(css(".building.cold")) == 0
  skip_hours(tab, 16)
  expect text_of(tab, "[data-site=north] .status") == "Too cold"
  tab.click("Reset the generator")
  expect text_of(tab, ".works .load") == "Full"
}

test "starting over clears a trip, the overrides and the chosen hour" {
  tab = open_tab("/")
  tab.click("Choose Mon 17:00")
  tab.click("Water: 90")
  tab.click("Trip the generator")
  tab.click("Start over")
  tab.click("Give it up")
  expect overrides(tab).is_empty() and tab.value("From") == "6"
  expect tab.is_visible("Trip the generator")
}

test "an override that lasts more than a day says on which day it ends" {
  tab = open_tab("/")
  tab.type("For", "12 hours")
  for from in ["Now", "Mon 18:00", "Tue 05:00"] {
    tab.type("From", from)
    tab.click("Water: 95")
  }

  expect overrides(tab) == ["Mon 06:00–Tue 17:00 water 95 °C"]
}

test "the boiler is overridden like the other controls" {
  tab = open_tab("/")
  expect tab.attribute("Boiler: Plan", "aria-pressed") == "true"
  tab.click("Boiler: On")
  expect overrides(tab) == ["Mon 06:00–09:00 boiler on"]
  expect tab.attribute("Boiler: On", "aria-pressed") == "true"
  tab.click("Boiler: Off")
  expect overrides(tab) == ["Mon 06:00–09:00 boiler off"]
  tab.click("Boiler: Plan")
  expect overrides(tab).is_empty()
}

test "the plan isn't said to have every control while the generator is tripped" {
  tab = open_tab("/")
  skip_hours(tab, 3)
  tab.click("Trip the generator")
  expect text_of(tab, ".hint")
    == "The generator is tripped. Click the timeline to choose other hours."
  tab.click("Reset the generator")
  expect text_of(tab, ".hint")
    == "The plan has every control. Click the timeline to choose other hours."
}

test "an override is cut at Wed 06:00, and listed so" {
  set_time_limit(300s)
  tab = open_scenario("Windy thaw")
  skip_hours(tab, 44)
  tab.type("For", "12 hours")
  tab.click("Generator: Off")
  expect overrides(tab) == ["Wed 02:00–06:00 generator off"]
  expect tab.count(css(".loads .held")) == 4
  expect text_of(tab, ".standby") == "The forecast has no boiler hours."
}

test "the hours from Wed 06:00 on can be read but not overridden, and the panel says why" {
  set_time_limit(300s)
  settings = ["Generator: Off", "Generator: Plan", "Water: 95", "Tank: Shut", "Boiler: On"]
  tab = open_scenario("Cold snap")
  skip_hours(tab, 36)
  tab.click("Choose Wed 06:00")
  expect text_of(tab, ".advice h2") == "Orders for Wed 06:00–07:00"
  expect settings.all(label => tab.is_disabled(label)) and not tab.is_disabled("Trip the generator")
  expect text_of(tab, ".too-late").starts_with("Overrides end with the shift, at Wed 06:00.")
  expect text_of(tab, ".forecast") == "No cold rooms in the forecast."

  for from in ["Wed 05:00", "Now"] {
    tab.type("From", from)
    expect not settings.any(label => tab.is_disabled(label)) and tab.count(css(".too-late")) == 0
  }
}
