// Helpers that read the page back.
import test_tabs { BrowserTab, css, wait }

pub fn text_of(tab: BrowserTab, selector: Str) -> Text { tab.texts(css(selector)).join(" | ") }

pub fn clock(tab: BrowserTab) -> Text { text_of(tab, ".clock") }

pub fn skip_hours(tab: BrowserTab, hours: Int) {
  for _ in 0..hours { tab.click("+1 hour") }
}

// Runs the clock until it shows `time`, and pauses it there.
pub fn run_until(tab: BrowserTab, time: Str) {
  tab.set_frame_rate(4)
  tab.click("Run")
  while clock(tab) != time { wait(250ms) }
  tab.click("Pause")
}

// Holds the boiler Off for the 24 hours from Mon 06:00, and leaves "Now, for 12 hours" chosen.
pub fn hold_boiler_off(tab: BrowserTab) {
  tab.type("For", "12 hours")
  for from in ["Mon 18:00", "Now"] {
    tab.type("From", from)
    tab.click("Boiler: Off")
  }
}
