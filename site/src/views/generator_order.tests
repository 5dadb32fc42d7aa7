import test_tabs { css, open_tab }
import ../reading { run_until, text_of }
import ../rules/cold { Chill }
import ../rules/desk { Span }
import ../rules/reasons { refusals }
import ../rules/shift { Shift }

with test_tabs

test "a shutdown that the plan refuses is marked on the timeline, and explained" {
  tab = open_tab("/")
  refused = refusals(Shift(:winter).plan)
  expect tab.count(css(".loads .refused")) == refused.sum(it => it.span.until - it.span.from)

  // The timeline's first column is 02:00.
  for hour in 2..30 {
    is_marked = tab.count(css(".loads span:nth-of-type({hour - 1}).refused")) == 1
    expect is_marked == refused.any(it => it.span.from <= hour < it.span.until)
  }

  refusal = refused.first_where(it => it.span.has(20)) else panic("the evening has no refusal")
  tab.click("Choose Mon 20:00")
  expect text_of(tab, ".why") == explanation(:refused(refusal), :full, 116, 72)
}

test "late in an hour, a stop that can't be made any more isn't offered" {
  tab = open_tab("/")
  expect text_of(tab, ".why").contains("stopping Mon 06:00–08:00 would save $220, but leave")
  run_until(tab, "Mon 06:55")
  expect text_of(tab, ".why").contains("stopping Mon 06:00–08:00 would have saved $220, but left")
}

test "a refused stop starts when its saving does, and is offered only until then" {
  set_time_limit(120s)
  (planned_at, read_at) = each(("06:00", "06:05"), ("06:20", "06:20"), ("06:20", "06:45"))
  tab = open_tab("/")

  // A change of any kind makes a new plan, which can only stop from then on.
  run_until(tab, "Mon {planned_at}")
  tab.click("Choose Mon 17:00")
  tab.click("Generator: Full")
  run_until(tab, "Mon {read_at}")

  for (hour, start) in [("06:00", planned_at), ("07:00", planned_at), ("21:00", "20:00")] {
    tab.click("Choose Mon {hour}")
    why = text_of(tab, ".why")
    expect why.starts_with("On this plan, stopping Mon {start}–")
    expect why.contains(if start < read_at { "would have saved" } else { "would save" })
  }
}

test "a stop isn't blamed on a price that would pay for the gas" {
  tab = open_tab("/")
  tab.click("Choose Mon 10:00")
  tab.type("For", "6 hours")
  tab.click("Generator: Full")
  tab.click("Choose Mon 08:00")
  expect text_of(tab, ".headline") == "Stop the generator"
  expect text_of(tab, ".why")
    == "Power fetches $142, which pays for its gas, but the plan found no gain in running. Stored heat covers the stop."
}

expect explanation(:stored_heat_lasts, :off, 20, 72, has_boiler: true)
  .ends_with("Stored heat and your boiler hours cover the stop.")

test "a refusal gives its hours, its saving and its victim" {
  chill = Chill { site: :elm, time: 24 * 12 + 29 }
  refusal = Refusal { span: Span { from: 21, until: 24 }, begins: 252, saving: 1_250_000, chill }
  expect explanation(:refused(refusal), :full, 50, 252)
    == "On this plan, stopping Mon 21:00–00:00 would save $1,250, but leave Elm House too cold at Tue 02:25."
}

expect explanation(:cold_anyway(Chill { site: :labs, time: 101 }), :full, 50, 72)
  == "Science Labs is forecast to be too cold at Mon 08:25, so the plan won't stop before then."

expect explanation(:heat_is_wanted, :half, 100, 72).starts_with("That loses $190 an hour")

expect explanation(:stored_heat_lasts, :off, -18, 72)
  .starts_with("Power fetches −$18, and needs $136")

expect explanation(:below_stop_price(0), :off, -18, 72)
  == "Power fetches −$18, below your stop price of $0."

expect explanation(:despite_stop_price(30, :boiler_hours), :full, 25, 72)
  == "Power fetches $25, below your stop price of $30, but the plan won't stop until its boiler hours are over."

expect explanation(:despite_stop_price(30, :cold(Chill { site: :elm, time: 100 })), :full, 25, 72)
  == "Power fetches $25, below your stop price of $30, but if this plan stopped here, Elm House would be too cold at Mon 08:20."
