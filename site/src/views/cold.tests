// Cold rooms are shown in five places, and each of them has to show every building.
import test_tabs { BrowserTab, css }
import ../reading { hold_boiler_off, open_scenario, skip_hours, text_of }
import ../rules/building { Site }

with test_tabs

fn table_column(tab: BrowserTab, number: Int) -> List<Text> {
  tab.texts(css(".building-table tbody td:nth-child({number})"))
}

test "every cold building is shown as cold, for just as long as people are in it" {
  set_time_limit(120s)
  tab = open_scenario("Cold snap")
  hold_boiler_off(tab)
  tab.click("Tank: Shut")
  tab.click("Trip the generator")

  // All six are in use at 17:00, after eleven hours with no heat.
  skip_hours(tab, 11)
  titles = Site.all.map(site => Text(site.title))
  expect text_of(tab, ".forecast") == "Too cold now: {titles.join(", ")}."
  expect text_of(tab, ".cold-rooms .figure") == "6 buildings"
  expect tab.texts(css(".building.cold .name")) == titles

  // The timeline runs from 13:00, at 12 units an hour, and marks each building's own hours.
  strokes =
    Site.all.map(site => tab.attribute(css(".too-cold[data-site={site.name}]"), "d") else "")
  expect strokes == [
    "M 0 4 H 72 M 228 4 H 336", "M 24 8 H 60 M 228 8 H 300", "M 0 12 H 120 M 240 12 H 336",
    "M 36 16 H 108 M 204 16 H 240", "M 48 20 H 240", "M 0 24 H 336",
  ]

  // The last lecture ends at 18:00.
  skip_hours(tab, 1)
  statuses: List<Text> = ["Too cold", "Empty", "Too cold", "Too cold", "Too cold", "Too cold"]
  expect text_of(tab, ".cold-rooms .figure") == "5 buildings"
  expect tab.texts(css(".building .status")) == statuses
  expect table_column(tab, 2) == statuses

  // The Sports Hall has been in use since 16:00, and Elm House since 17:00.
  expect table_column(tab, 7)[3..5] == ["2 h", "1 h"]
}
