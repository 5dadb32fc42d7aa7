import test_tabs { BrowserTab, css, open_tab, wait }
import ../reading { cell, clock, finish_shift, open_scenario, skip_hours, text_of }
import ../rules/contest { Contest }
import ../rules/running { finish }

// Works a row out from the books at Wed 06:00 and at Thu 06:00.
fn expected_row(name: Str, run: Run) -> List<Text> {
  (wednesday, thursday) = (run.handed_over, run.a_day_later)
  [
    name,
    words.dollars(wednesday.bill.net()),
    words.duration(wednesday.cold_steps()),
    "{words.megawatt_hours(wednesday.ledger.lost())} MWh",
    words.dollars(thursday.bill.net() - wednesday.bill.net()),
    words.duration(thursday.cold_steps() - wednesday.cold_steps()),
    "{words.megawatt_hours(48_000_000 - thursday.boiler.oil)} MWh",
    "{words.megawatt_hours(thursday.stored())} MWh",
    words.dollars(thursday.bill.net() - thursday.stored() / 1000 * 30),
  ]
}

test "a shift runs to its end, stops, and reports on all three ways of running it" with test_tabs {
  set_time_limit(600s)
  tab = open_tab("/")
  tab.set_frame_rate(4)
  tab.click("Trip the generator")
  tab.click("2 h/s")
  tab.click("Run")
  wait(26s)
  expect clock(tab) == "Wed 06:00"
  expect text_of(tab, ".verdict").starts_with("People were cold for")

  var contest = Contest(:winter)
  contest.obey(:trip)
  finish(edit contest)
  results = contest.results()
  cells = tab.texts(css("dialog tbody td"))
  expect cells[..9] == expected_row("You", results.own else panic("the trip wasn't noticed"))
  expect cells[9..18] == expected_row("The plan alone", results.plan_alone)
  expect cells[18..] == expected_row("Never stopping", results.routine)

  // A generator that never ran cost nothing, so the bill is the oil. Neither yardstick left anyone
  // cold.
  expect cells[1] == "$7,200" and [11, 14, 20, 23].all(at => cells[at] == "0 min")
  expect [6, 15, 24].map(at => cells[at]) == ["48.0 MWh", "0.0 MWh", "0.0 MWh"]

  // These are about the longest figures that a report can have, and none may be cut off.
  for width in [320, 360, 600, 700, 768, 830, 845, 860, 880, 900, 1280] {
    tab.resize(width, 740)
    expect not tab.overflows_horizontally(css("dialog"))
    expect not tab.overflows_horizontally(css("dialog .results"))
  }

  // On a phone each run is a card, whose figures leave room for their labels on the left.
  tab.resize(360, 740)
  figure = tab.bounding_box(css(".results td span", text: "$7,200"))
  expect figure.x > tab.bounding_box(css(".results table")).x + 100.0

  tab.click("Look around")
  expect ["+1 hour", "Reset the generator", "Water: 70", "Cold front"].all(
    label => tab.is_disabled(label)
  )
  tab.click("Report")
  tab.click("Next: Cold snap")
  expect clock(tab) == "Mon 06:00" and tab.value("Scenario") == "cold_snap"
  expect tab.count(css("dialog")) == 0 and tab.is_visible("Run")
}

// Leaves the cold snap to the plan until Wed 02:00, and then holds the boiler Off, presses `button`
// and finishes.
fn end_cold_snap_with(button: Str) -> BrowserTab {
  tab = open_scenario("Cold snap")
  skip_hours(tab, 44)
  tab.type("For", "4 hours")
  tab.click("Boiler: Off")
  tab.click(button)
  finish_shift(tab, 4)
  tab
}

fn whole_hours(duration: Str) -> Int { duration.cut_text(" h").0.to_int() else 0 }

test "a shift that leaves the next morning freezing isn't praised" with test_tabs {
  set_time_limit(600s)
  tab = end_cold_snap_with("Generator: Off")
  expect cell(tab, "You", "Net cost") == "$1,472" and cell(tab, "You", "Cold for") == "0 min"
  cold = cell(tab, "You", "Next day cold")
  expect 0 < whole_hours(cold) < 20 and cell(tab, "The plan alone", "Next day cold") == "0 min"
  expect text_of(tab, ".verdict")
    == "People were cold for {cold} longer than under the plan alone. The next day accounts for all of that."
  expect text_of(tab, "dialog .note").starts_with("The next day is Wed 06:00 to Thu 06:00")

  // The next day's oil is burned on a copy.
  expect cell(tab, "You", "Oil burned") != "0.0 MWh"
  tab.click("Look around")
  expect text_of(tab, ".cellar .oil") == "48.0 MWh of oil"
}

test "a trip is reset for the next day, but not on the console behind the report" with test_tabs {
  set_time_limit(600s)
  tab = end_cold_snap_with("Trip the generator")
  expect cell(tab, "You", "Net cost") == "$1,472" and cell(tab, "You", "Cold for") == "0 min"
  expect cell(tab, "You", "Next day cost").starts_with("$")
  expect cell(tab, "You", "Next day cost") != "$0"
  expect 0 < whole_hours(cell(tab, "You", "Next day cold")) < 20

  tab.click("Look around")
  expect clock(tab) == "Wed 06:00" and text_of(tab, ".cost .figure") == "$1,472"
  expect text_of(tab, ".cold-rooms").contains("0 min in use below")
  expect text_of(tab, ".comparison").contains("That costs $3,374, with 0 min cold")
  expect text_of(tab, ".headline") == "Generator tripped"

  // The next shift gets a report of its own.
  tab.click("Report")
  tab.click("Play again")
  finish_shift(tab, 48)
  expect text_of(tab, ".verdict").starts_with("The plan saved")
  expect cell(tab, "Never stopping", "Final cost") == "$16,417"
}

test "sparing people cold in the next day wins, whatever it costs" with test_tabs {
  set_time_limit(600s)
  tab = open_scenario("Windy thaw")
  skip_hours(tab, 28)
  tab.click("All-night exams")
  tab.type("From", "Wed 02:00")
  tab.type("For", "4 hours")
  tab.click("Generator: Full")
  finish_shift(tab, 20)
  expect cell(tab, "You", "Final cost") == "$8,910"
  expect cell(tab, "The plan alone", "Final cost") == "$6,785"
  expect text_of(tab, ".verdict")
    == "You spared people 20 min of the cold that the plan alone would have left them in. The next day accounts for all of that."
}

expect sentence(:cheaper(250_000)).starts_with("You beat the plan by $250,")

expect sentence(:colder(ColdGap { steps: 15, next_day: 0 }))
  .starts_with("People were cold for 1 h 15 min longer")

expect sentence(:warmer(ColdGap { steps: 15, next_day: 0 }))
  .starts_with("You spared people 1 h 15 min of the cold")

expect sentence(:dearer(250_000)) == "The plan alone would have done it for $250 less."
expect sentence(:unaided(250_000)).starts_with("The plan saved $250 against never stopping.")
expect sentence(:level) == "You and the plan finished level."

expect sentence(:unaided_colder(ColdGap { steps: 29, next_day: 0 }))
  .starts_with("The plan left people cold for 2 h 25 min longer than never stopping")

expect sentence(:unaided_dearer(250_000, none))
  == "The plan cost $250 more than never stopping. Could you do better with the overrides?"

expect sentence(:unaided_dearer(250_000, ColdGap { steps: 15, next_day: 0 })).starts_with(
  "The plan cost $250 more than never stopping, and spared people 1 h 15 min of cold. Could"
)

test next_day_part {
  ColdGap { steps: 15, next_day: 0 }  => ""
  ColdGap { steps: 15, next_day: 1 }  => " The next day accounts for 5 min of that."
  ColdGap { steps: 15, next_day: 15 } => " The next day accounts for all of that."
  ColdGap { steps: 15, next_day: 20 } => " The next day accounts for all of that."
  ColdGap { steps: 15, next_day: -9 } => " Without the next day, that would be 2 h."
}

test "every verdict about cold gives the next day's part in it" {
  gap = ColdGap { steps: 15, next_day: 12 }
  verdict =
    each<Verdict>(:colder(gap), :warmer(gap), :unaided_colder(gap), :unaided_dearer(1000, gap))
  expect sentence(verdict).contains(". The next day accounts for 1 h of that.")
}
