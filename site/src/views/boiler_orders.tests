import test_tabs { becomes_true, css, open_tab }
import ../reading { cells, open_scenario, run_until, skip_hours, text_of }

with test_tabs

test "the orders say that a boiler hour is the operator's, and when its heat arrives" {
  set_time_limit(120s)
  tab = open_tab("/")
  expect text_of(tab, ".standby") == "The forecast has no boiler hours."
    and tab.count(css(".advice .lit")) == 0
  for choice in ["Generator: Off", "Water: 95", "Tank: Shut", "Boiler: On"] { tab.click(choice) }
  lighting = "Boiler On, by your override. Its first heat reaches North Dorm at 08:35."
  expect text_of(tab, ".advice .lit") == lighting
  expect text_of(tab, ".standby") == "The boiler lights now, at Mon 06:00."
  run_until(tab, "Mon 06:45")
  expect text_of(tab, ".advice .lit") == lighting
    and text_of(tab, ".standby") == "The boiler is lit."

  tab.click("Choose Mon 07:00")
  expect text_of(tab, ".advice .lit") == "Boiler On, by your override."
  tab.click("Choose Mon 12:00")
  tab.click("Boiler: On")
  expect text_of(tab, ".standby") == "The boiler is lit, and will be lit again at Mon 12:00."
}

test "the orders say when the boiler goes Off too soon to give any heat" {
  tab = open_tab("/")
  run_until(tab, "Mon 06:40")
  tab.type("For", "1 hour")
  tab.click("Boiler: On")
  expect text_of(tab, ".advice .lit")
    == "Boiler On, by your override. It goes Off before it has warmed up, so it gives no heat."
  run_until(tab, "Mon 07:00")
  expect text_of(tab, ".cellar :is(.firing, .oil)") == "Off | 48.0 MWh of oil"
}

test "the console says when the oil runs out, whichever hour is chosen" {
  set_time_limit(120s)
  tab = open_scenario("Windy thaw")
  tab.click("Trip the generator")
  tab.type("For", "12 hours")
  tab.click("Boiler: On")
  expect text_of(tab, ".why")
    == "The campus lives on stored heat and the boiler until you reset it."
  for from in ["Now", "Tue 03:00", "Mon 16:00"] {
    tab.type("From", from)
    expect text_of(tab, ".standby")
      == "The boiler lights now, at Mon 06:00. The oil runs out at Mon 14:30."
  }

  expect text_of(tab, ".advice .lit") == "Boiler On, by your override. It has no oil to burn."
  expect text_of(tab, ".why") == "The campus lives on stored heat until you reset it."
  skip_hours(tab, 9)
  expect text_of(tab, ".standby") == "The boiler is out of oil."
}

test "after a trip, the orders say when the plan lights the boiler, and against what" {
  set_time_limit(120s)
  tab = open_tab("/")
  tab.click("Trip the generator")
  var shift = Shift(:winter)
  shift.obey(:trip)
  hour =
    6 + (shift.plan.orders.find_where(order => order.boiler == :on) else panic("it's never lit"))
  some(:prevents(chill)) = boiler_reason(shift, hour) else panic("it prevents nothing")

  expect text_of(tab, ".standby")
    .starts_with("The boiler will next be lit at Mon {hour.zero_pad(2)}:00. The oil runs out at")
  tab.click("Choose Mon {hour.zero_pad(2)}:00")
  expect text_of(tab, ".advice .lit")
    == "Boiler On. Without the plan's boiler hours, {chill.site.title} would be too cold at {words.day_and_clock(chill.time)}. Its first heat reaches North Dorm at {hour + 2}:35."
}

// This is README.md's example.
test "a trip that's reset before the oil runs out leaves nobody cold" {
  set_time_limit(600s)
  tab = open_scenario("Cold snap")
  skip_hours(tab, 9)
  tab.click("Trip the generator")
  expect text_of(tab, ".standby")
    == "The boiler lights now, at Mon 15:00. The oil runs out at Mon 23:30."
  expect text_of(tab, ".forecast") == "North Dorm will be too cold at Tue 02:50."
  skip_hours(tab, 4)
  tab.click("Reset the generator")
  tab.set_frame_rate(4)
  tab.click("2 h/s")
  tab.click("Run")
  expect becomes_true(30s, () => tab.count(css(".verdict")) == 1)
  expect text_of(tab, ".verdict") == "The plan alone would have done it for $5,583 less."
  expect cells(tab, "You", ["Oil burned", "Cold for", "Next day cold", "Final cost"])
    == ["21.0 MWh", "0 min", "0 min", "$14,585"]
}

expect boiler_order(:too_late_for(Chill { site: :elm, time: 100 }), 101)
  == "Boiler On. Without the plan's boiler hours, Elm House would have been too cold at Mon 08:20. They can only ease the cold from then on."
