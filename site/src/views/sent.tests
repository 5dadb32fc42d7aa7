// Whatever the page says of an hour's water has to be true of the slugs themselves.
import test_tabs { BrowserTab, css }
import ../reading { open_scenario, run_until, text_of }
import ../rules/desk { Setting, Span }
import ../rules/running { run_for }
import ../rules/scenario { Scenario }
import ../rules/shift { Shift }
import ./words

with test_tabs

// Each time of day in a sentence, with the last temperature that's named before it.
fn promises(sentence: Str) -> List<(Int, Text)> {
  var found = List<(Int, Text)>(), degrees = 0
  for word in sentence.replace(",", "").replace(".", "").split(' ') {
    if word.has(':') { found.push((degrees * 1000, word)) }
    if word.to_int() is some(number) { degrees = number }
  }

  found
}

fn leaving_at(shift: Shift, time: Int) -> Int { shift.campus_at(time).water[0] / 20 }

fn check_orders(tab: BrowserTab, shift: Shift, hour: Int) {
  (next, last) = (max(hour * 12, shift.campus.time) + 1, (hour + 1) * 12)
  is_steady = (leaving_at(shift, next) - leaving_at(shift, last)).abs() < 1000
  slugs: List<Int> = if is_steady { [next] } else { [next, last] }

  tab.click("Choose {words.day(hour)} {words.on_the_hour(hour)}")
  said = promises(text_of(tab, ".advice .water"))
  expect said.map(promise => promise.1) == slugs.map(time => words.clock(time + 24))

  // One temperature stands for a steady hour, and can be the order's if that's within a degree.
  for at, time in slugs {
    expect (said[at].0 - leaving_at(shift, time)).abs() <= if is_steady { 1999 } else { 500 }
  }
}

test "every hour's orders and \"Water sent\" are true of its slugs" {
  set_time_limit(120s)
  scenario = each(Scenario.winter, Scenario.cold_snap, Scenario.thaw)
  (button, setting) =
    each<(Str, Setting)>(("Generator: Off", :load(:off)), ("Water: 95", :supply(95)))
  tab = open_scenario(scenario.title)
  tab.type("For", "12 hours")
  run_until(tab, "Mon 06:20")
  tab.click(button)

  var shift = Shift(scenario)
  run_for(edit shift, 20m)
  shift.obey(:set(Span { from: 6, until: 18 }, setting))
  for hour in 6..30 { check_orders(tab, shift, hour) }

  // The timeline's first column is 02:00.
  for column, shown in tab.texts(css(".supply span")) {
    slugs = List.filled_by(12, step => leaving_at(shift, (2 + column) * 12 + step + 1))
    expect shown == words.degrees(slugs.sum() / 12)
  }
}
