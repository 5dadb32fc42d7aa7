import test_tabs { css, open_tab }
import ../reading { hold_boiler_off, open_scenario, overrides, run_until, skip_hours, text_of }
import ../rules/cold { Chill }
import ../rules/desk { Span }
import ../rules/scenario { Scenario }
import ../rules/shift { Shift }

with test_tabs

test "a trip brings a warning of cold, which then comes true" {
  set_time_limit(120s)
  tab = open_tab("/")
  expect text_of(tab, ".forecast") == "No cold rooms in the forecast."
  expect tab.count(css(".forecast.cold")) == 0
  hold_boiler_off(tab)
  tab.click("Trip the generator")
  expect tab.count(css(".forecast.cold")) == 1
  expect text_of(tab, ".headline") == "Generator tripped"
  expect text_of(tab, ".forecast").contains("will be too cold at Mon")
  skip_hours(tab, 17)
  expect text_of(tab, ".forecast") == "Too cold now: Elm House, North Dorm."
}

test "cold that's more than a day away is on the page, with its building and its time" {
  tab = open_scenario("Cold snap")
  tab.type("For", "12 hours")
  tab.type("From", "Tue 00:00")
  tab.click("Generator: Off")
  tab.click("Boiler: Off")
  var shift = Shift(Scenario.cold_snap)
  shift.obey(:set(Span { from: 24, until: 36 }, :load(:off)))
  shift.obey(:set(Span { from: 24, until: 36 }, :boiler(:off)))
  :cold_coming(chill) = alert_for(shift) else panic("no cold is forecast")
  expect chill.time > 30 * 12
  expect text_of(tab, ".forecast")
    == "{chill.site.title} will be too cold at {words.day_and_clock(chill.time)}."
}

test "a stop that running flat out would make up for brings no warning" {
  set_time_limit(120s)
  tab = open_scenario("Windy thaw")
  skip_hours(tab, 19)
  tab.type("For", "6 hours")
  tab.click("Generator: Off")
  expect text_of(tab, ".forecast") == "No cold rooms in the forecast."
  for _ in 0..6 {
    expect text_of(tab, ".headline") == "Stop the generator"
    skip_hours(tab, 1)
  }
}

test "a long stop that running flat out would prepare for brings no warning" {
  set_time_limit(120s)
  tab = open_tab("/")
  skip_hours(tab, 17)
  tab.type("From", "Tue 11:00")
  tab.type("For", "12 hours")
  tab.click("Generator: Off")
  expect text_of(tab, ".forecast") == "No cold rooms in the forecast."
}

test "cold that would take a miss in the weather gets a caution, which isn't a warning" {
  set_time_limit(300s)
  tab = open_scenario("Cold snap")
  skip_hours(tab, 4)
  tab.type("Stop below", "$40")
  skip_hours(tab, 28)
  expect text_of(tab, ".forecast") == "No cold rooms in the forecast."
  expect tab.count(css(".caution")) == 0
  skip_hours(tab, 1)
  expect text_of(tab, ".forecast.caution")
    == "North Dorm could be too cold at Tue 19:35, if the weather is 1.5 degrees colder than forecast."
  expect tab.count(css(".forecast.cold")) == 0
}

test "a caution comes and goes in a shift that's left alone" {
  set_time_limit(300s)
  tab = open_scenario("Windy thaw")
  skip_hours(tab, 43)
  expect text_of(tab, ".forecast") == "No cold rooms in the forecast."
  skip_hours(tab, 1)
  expect text_of(tab, ".forecast")
    == "North Dorm could be too cold at Wed 07:45, if the weather is 1.5 degrees colder than forecast."
  skip_hours(tab, 3)
  expect text_of(tab, ".forecast") == "No cold rooms in the forecast."
}

test "the cold that comes over five hours early in a day-long stop lasts five minutes" {
  set_time_limit(300s)
  tab = open_scenario("Cold snap")
  run_until(tab, "Mon 06:05")
  hold_boiler_off(tab)
  for from in ["Now", "Mon 18:00"] {
    tab.type("From", from)
    tab.click("Generator: Off")
  }

  expect overrides(tab) == ["Mon 06:00–Tue 06:00 generator off, boiler off"]
  skip_hours(tab, 2)
  run_until(tab, "Mon 09:00")
  expect text_of(tab, ".forecast") == "Too cold now: Library."
  skip_hours(tab, 5)
  expect text_of(tab, ".cold-rooms dd") == "None | 5 min in use below 19 °C so far"
  expect text_of(tab, ".forecast") == "North Dorm will be too cold at Mon 14:25."
}

test "How it works explains the caution" {
  tab = open_tab("/")
  tab.click("How it works")
  expect text_of(tab, "dialog.help").contains("tries the same plan in weather 1.5 degrees colder")
}

expect warning(:cold_coming(Chill { site: :sports, time: 24 * 12 + 77 }))
  == "Sports Hall will be too cold at Tue 06:25."
