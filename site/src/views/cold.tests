// Cold rooms are shown in five places, and each of them has to show every building.
import test_tabs { BrowserTab, css, open_tab }
import ../reading { hold_boiler_off, open_scenario, overrides, run_until, skip_hours, text_of }
import ../rules/alert { alert_for }
import ../rules/building { Site }
import ../rules/desk { Span }
import ../rules/scenario { Scenario }
import ../rules/shift { Shift }
import ./words

with test_tabs

fn open_cold_snap() -> BrowserTab {
  tab = open_scenario("Cold snap")
  tab.type("For", "12 hours")
  tab
}

fn table_column(tab: BrowserTab, number: Int) -> List<Text> {
  tab.texts(css(".building-table tbody td:nth-child({number})"))
}

test "every cold building is shown as cold, for just as long as people are in it" {
  set_time_limit(120s)
  tab = open_cold_snap()
  hold_boiler_off(tab)
  tab.click("Tank: Shut")
  tab.click("Trip the generator")

  // All six are in use at 17:00, after eleven hours with no heat.
  skip_hours(tab, 11)
  titles = Site.all.map(site => Text(site.title))
  expect text_of(tab, ".forecast") == "Too cold now: {titles.join(", ")}."
  expect text_of(tab, ".cold-rooms .figure") == "6 buildings"
  expect tab.texts(css(".building.cold .name")) == titles

  // The timeline runs from 13:00, at 12 units an hour, and marks each building's own hours.
  strokes =
    Site.all.map(site => tab.attribute(css(".too-cold[data-site={site.name}]"), "d") else "")
  expect strokes == [
    "M 0 4 H 72 M 228 4 H 336", "M 24 8 H 60 M 228 8 H 300", "M 0 12 H 120 M 240 12 H 336",
    "M 36 16 H 108 M 204 16 H 240", "M 48 20 H 240", "M 0 24 H 336",
  ]

  // The last lecture ends at 18:00.
  skip_hours(tab, 1)
  statuses: List<Text> = ["Too cold", "Empty", "Too cold", "Too cold", "Too cold", "Too cold"]
  expect text_of(tab, ".cold-rooms .figure") == "5 buildings"
  expect tab.texts(css(".building .status")) == statuses
  expect table_column(tab, 2) == statuses

  // The Sports Hall has been in use since 16:00, and Elm House since 17:00.
  expect table_column(tab, 7)[3..5] == ["2 h", "1 h"]
}

test "cold that's more than a day away is on the page, with its building and its time" {
  tab = open_cold_snap()
  tab.type("From", "Tue 00:00")
  tab.click("Generator: Off")
  tab.click("Boiler: Off")
  var shift = Shift(Scenario.cold_snap)
  shift.obey(:set(Span { from: 24, until: 36 }, :load(:off)))
  shift.obey(:set(Span { from: 24, until: 36 }, :boiler(:off)))
  :cold_coming(chill) = alert_for(shift) else panic("no cold is forecast")
  expect chill.time > 30 * 12
  expect text_of(tab, ".forecast")
    == "{chill.site.title} will be too cold at {words.day_and_clock(chill.time)}."
}

test "a stop that running flat out would make up for brings no warning" {
  set_time_limit(120s)
  tab = open_scenario("Windy thaw")
  skip_hours(tab, 19)
  tab.type("For", "6 hours")
  tab.click("Generator: Off")
  expect text_of(tab, ".forecast") == "No cold rooms in the forecast."
  for _ in 0..6 {
    expect text_of(tab, ".headline") == "Stop the generator"
    skip_hours(tab, 1)
  }
}

test "a long stop that running flat out would prepare for brings no warning" {
  set_time_limit(120s)
  tab = open_tab("/")
  skip_hours(tab, 17)
  tab.type("From", "Tue 11:00")
  tab.type("For", "12 hours")
  tab.click("Generator: Off")
  expect text_of(tab, ".forecast") == "No cold rooms in the forecast."
}

test "cold that would take a miss in the weather gets a caution, which isn't a warning" {
  set_time_limit(300s)
  tab = open_cold_snap()
  skip_hours(tab, 4)
  tab.type("Stop below", "$40")
  skip_hours(tab, 28)
  expect text_of(tab, ".forecast") == "No cold rooms in the forecast."
  expect tab.count(css(".caution")) == 0
  skip_hours(tab, 1)
  expect text_of(tab, ".forecast.caution")
    == "North Dorm could be too cold at Tue 19:35, if the weather is 1.5 degrees colder than forecast."
  expect tab.count(css(".forecast.cold")) == 0
}

test "a caution comes and goes in a shift that's left alone" {
  set_time_limit(300s)
  tab = open_scenario("Windy thaw")
  skip_hours(tab, 43)
  expect text_of(tab, ".forecast") == "No cold rooms in the forecast."
  skip_hours(tab, 1)
  expect text_of(tab, ".forecast")
    == "North Dorm could be too cold at Wed 07:45, if the weather is 1.5 degrees colder than forecast."
  skip_hours(tab, 3)
  expect text_of(tab, ".forecast") == "No cold rooms in the forecast."
}

test "the cold that comes over five hours early in a day-long stop lasts five minutes" {
  set_time_limit(300s)
  tab = open_cold_snap()
  run_until(tab, "Mon 06:05")
  hold_boiler_off(tab)
  for from in ["Now", "Mon 18:00"] {
    tab.type("From", from)
    tab.click("Generator: Off")
  }

  expect overrides(tab) == ["Mon 06:00–Tue 06:00 generator off, boiler off"]
  skip_hours(tab, 2)
  run_until(tab, "Mon 09:00")
  expect text_of(tab, ".forecast") == "Too cold now: Library."
  skip_hours(tab, 5)
  expect text_of(tab, ".cold-rooms dd") == "None | 5 min in use below 19 °C so far"
  expect text_of(tab, ".forecast") == "North Dorm will be too cold at Mon 14:25."
}

test "How it works explains the caution" {
  tab = open_tab("/")
  tab.click("How it works")
  expect text_of(tab, "dialog.help").contains("tries the same plan in weather 1.5 degrees colder")
}
