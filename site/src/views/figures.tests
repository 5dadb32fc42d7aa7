import test_tabs { BrowserTab, css, open_tab }
import ../reading { hold_boiler_off, skip_hours, text_of }
import ../rules/contest { Contest }
import ../rules/desk { Span }
import ../rules/running { run_for }

with test_tabs

// The balance's main lines, in tenths of a megawatt-hour.
fn balance(tab: BrowserTab) -> List<Int> {
  tab.texts(css(".balance dl > :not(.part) dd")).map(
    text => text.replace("−", "-").replace(".", "").replace(" MWh", "").to_int()
      else panic("not a number")
  )
}

test "a shift opens with nothing spent, wasted or cold" {
  tab = open_tab("/")
  expect tab.texts(css("dd.figure")) == ["$0", "None", "0.0 MWh", "Level"]
  expect balance(tab) == [0, 0, 0, 0, 0]
  expect text_of(tab, ".comparison dt") == "Against never stopping"
}

test "three hours flat out cost what the gas and the prices say" {
  tab = open_tab("/")
  tab.click("Generator: Full")
  skip_hours(tab, 3)

  // Gas is $979.20 an hour, and 7.2 MWh are sold at each of $72, $128 and $142.
  expect text_of(tab, ".cost dd") == "$475 | $2,938 to run, $2,462 of power sold"
  expect balance(tab)[0] == 270
  expect text_of(tab, ".comparison dt") == "Against the plan alone"
}

test "with the tank shut and the water too hot to heat, all that's made is dumped" {
  tab = open_tab("/")
  for choice in ["Generator: Full", "Water: 50", "Tank: Shut"] { tab.click(choice) }
  expect tab.count(css(".dumping")) == 0
  skip_hours(tab, 1)
  lines = balance(tab)
  expect lines[0] == 90 and lines[4] == 90 and lines[2] < 0
  expect (lines[1..].sum() - lines[0]).abs() <= 2
  expect text_of(tab, ".waste dd")
    == "{words.megawatt_hours((90 + lines[3]) * 100_000)} MWh | 9.0 MWh of it dumped by the fans"
  expect tab.count(css(".dumping")) == 1
}

test "a trip burns no gas, counts its cold hours, and is compared with the plan alone" {
  set_time_limit(120s)
  tab = open_tab("/")
  hold_boiler_off(tab)
  tab.click("Trip the generator")
  skip_hours(tab, 17)
  var trip = Contest(:winter)
  for from in [18, 6] {
    trip.obey(:set(Span { from, until: from + 12 }, :boiler(:off)))
  }

  trip.obey(:trip)
  run_for(edit trip, 17h)

  expect text_of(tab, ".cost .figure") == "$0"
  expect text_of(tab, ".cold-rooms dd")
    == "2 buildings | {words.duration(trip.shift.campus.cold_steps())} in use below 19 °C so far"
  alone = trip.plan_alone().bill.net()
  expect text_of(tab, ".comparison dd")
    == "{difference(-alone)} | That costs {words.dollars(alone)}, with 0 min cold"
}

expect [-1_500_000, 499, 80_000].map(difference) == ["$1,500 less", "Level", "$80 more"]

test "starting the generator again is on the bill" {
  tab = open_tab("/")
  tab.type("For", "1 hour")
  tab.click("Generator: Off")
  skip_hours(tab, 1)
  tab.click("Generator: Full")
  skip_hours(tab, 1)

  // That's $979.20 of gas and $120 to start, and 7.2 MWh at $128.
  expect text_of(tab, ".cost dd") == "$178 | $1,099 to run, $922 of power sold"
}

test "until the operator steps in, the plan is compared with never stopping" {
  tab = open_tab("/")
  skip_hours(tab, 5)
  var contest = Contest(:winter)
  run_for(edit contest, 5h)
  routine = contest.routine.bill.net()
  saving = words.dollars(routine - contest.shift.campus.bill.net())
  expect text_of(tab, ".comparison dd")
    == "{saving} less | That costs {words.dollars(routine)}, with 0 min cold"
}
