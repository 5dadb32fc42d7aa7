import test_tabs { css, open_tab, wait }
import ../reading { clock, skip_hours, text_of }
import ../rules/contest { Contest }

fn warm_row(name: Str, campus: Campus) -> List<Text> {
  [
    name,
    words.dollars(campus.bill.net()),
    "{words.megawatt_hours(campus.stored())} MWh",
    words.dollars(campus.bill.net() - campus.stored() / 1000 * 30),
    "0 min",
    "{words.megawatt_hours(campus.ledger.lost())} MWh",
  ]
}

test "a shift runs to its end, stops, and reports on all three ways of running it" with test_tabs {
  set_time_limit(300s)
  tab = open_tab("/")
  tab.set_frame_rate(4)
  tab.click("Trip the generator")
  tab.click("2 h/s")
  tab.click("Run")
  wait(26s)
  expect clock(tab) == "Wed 06:00"
  expect text_of(tab, ".verdict").starts_with("People were cold for")

  // A generator that never ran cost nothing, but the heat that was taken from store is charged for.
  var contest = Contest(:winter)
  contest.obey(:trip)
  while not contest.shift.is_over() { contest.advance() }
  campus = contest.shift.campus
  cells = tab.texts(css("dialog tbody td"))
  expect cells[..6] == [
    "You",
    "$0",
    "{words.megawatt_hours(campus.stored())} MWh",
    words.dollars(-campus.stored() / 1000 * 30),
    words.duration(campus.cold_steps()),
    "{words.megawatt_hours(campus.ledger.lost())} MWh",
  ]
  expect cells[6..12] == warm_row("The plan alone", contest.plan_alone())
  expect cells[12..] == warm_row("Never stopping", contest.routine)

  tab.click("Look around")
  expect ["+1 hour", "Reset the generator", "Water: 70", "Cold front"].all(
    label => tab.is_disabled(label)
  )
  tab.click("Report")
  tab.click("Next: Cold snap")
  expect clock(tab) == "Mon 06:00" and tab.value("Scenario") == "cold_snap"
  expect tab.count(css("dialog")) == 0 and tab.is_visible("Run")
}

test "a shift that leaves the next morning freezing isn't praised" with test_tabs {
  set_time_limit(300s)
  tab = open_tab("/")
  tab.type("Scenario", "Cold snap")
  skip_hours(tab, 44)
  tab.type("For", "4 hours")
  tab.click("Generator: Off")
  skip_hours(tab, 4)
  expect text_of(tab, ".verdict").starts_with("People were cold for")
  expect text_of(tab, ".verdict").contains("next day")
}

expect sentence(:cheaper(250_000)).starts_with("You beat the plan by $250,")
expect sentence(:colder(15)).starts_with("People were cold for 1 h 15 min longer")
expect sentence(:warmer(15)).starts_with("You spared people 1 h 15 min of the cold")
expect sentence(:dearer(250_000)) == "The plan alone would have done it for $250 less."
expect sentence(:unaided(250_000)).starts_with("The plan saved $250 against never stopping.")
expect sentence(:level) == "You and the plan finished level."

expect sentence(:unaided_colder(29))
  .starts_with("The plan left people cold for 2 h 25 min longer than never stopping")
