// Helpers that play the page, and read it back.
import test_tabs { BrowserTab, becomes_true, css, open_tab, wait }

pub fn open_scenario(title: Str) -> BrowserTab {
  tab = open_tab("/")
  tab.type("Scenario", title)
  tab
}

pub fn text_of(tab: BrowserTab, selector: Str) -> Text { tab.texts(css(selector)).join(" | ") }

pub fn clock(tab: BrowserTab) -> Text { text_of(tab, ".clock") }

pub fn skip_hours(tab: BrowserTab, hours: Int) {
  for _ in 0..hours { tab.click("+1 hour") }
}

// Runs the clock until it shows `time`, and pauses it there.
pub fn run_until(tab: BrowserTab, time: Str) {
  tab.set_frame_rate(4)
  tab.click("Run")
  while clock(tab) != time { wait(250ms) }
  tab.click("Pause")
}

// Holds the boiler Off for the 24 hours from Mon 06:00, and leaves "Now, for 12 hours" chosen.
pub fn hold_boiler_off(tab: BrowserTab) {
  tab.type("For", "12 hours")
  for from in ["Mon 18:00", "Now"] {
    tab.type("From", from)
    tab.click("Boiler: Off")
  }
}

// The report opens at once, with no figures until the next day has been played out.
pub fn finish_shift(tab: BrowserTab, hours_left: Int) {
  skip_hours(tab, hours_left)
  expect text_of(tab, ".report [role=status]") == "Playing out the next day…"
  expect becomes_true(10s, () => tab.count(css(".verdict")) == 1)
}

// One figure of the report.
pub fn cell(tab: BrowserTab, run: Str, heading: Str) -> Text {
  (headings, cells) = (tab.texts(css("dialog thead th")), tab.texts(css("dialog tbody td")))
  cells[
    (cells.find(run) else panic("no such run"))
      + (headings.find(heading) else panic("no such column"))
  ]
}

pub fn cells(tab: BrowserTab, run: Str, headings: [Str]) -> List<Text> {
  headings.map(heading => cell(tab, run, heading))
}

pub fn overrides(tab: BrowserTab) -> List<Text> { tab.texts(css(".overrides li span")) }
