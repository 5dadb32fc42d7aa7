import test_tabs { css, open_tab, wait }
import ./reading { clock, skip_hours, text_of }

with test_tabs

test "the clock moves only while it's running, at the speed that's chosen" {
  tab = open_tab("/")
  tab.set_frame_rate(10)
  wait(1s)
  expect clock(tab) == "Mon 06:00"
  tab.click("Run")
  wait(3300ms)
  tab.click("Pause")
  wait(1s)
  expect clock(tab) == "Mon 06:30"

  tab.click("+1 hour")
  tab.click("30 min/s")
  tab.click("Run")
  wait(1050ms)
  expect clock(tab) == "Mon 08:00"
}

test "choosing a scenario, or starting over, goes back to the start and stops" {
  tab = open_tab("/")
  skip_hours(tab, 2)
  tab.click("Run")
  tab.type("Scenario", "Cold snap")
  expect clock(tab) == "Mon 06:00" and tab.is_visible("Run")
  skip_hours(tab, 1)
  tab.click("Start over")
  expect clock(tab) == "Mon 06:00" and tab.value("Scenario") == "cold_snap"

  // There's nothing to lose in a shift that has only been watched.
  tab.reload()
  expect tab.browser_messages().is_empty()
}

test "a slip in the Scenario list doesn't throw away the operator's shift" {
  tab = open_tab("/")
  tab.click("Water: 95")
  skip_hours(tab, 1)
  tab.click("Run")
  tab.press_in("Scenario", "down")

  // The clock waits for the answer.
  wait(2s)
  expect clock(tab) == "Mon 07:00"
  tab.click("Give it up")
  expect clock(tab) == "Mon 06:00" and tab.value("Scenario") == "cold_snap"
}

test "whatever the operator has done, no way out of a shift loses it without asking" {
  set_time_limit(300s)
  tab = open_tab("/")
  tab.click(each("Water: 95", "Trip the generator", "Cold front"))
  skip_hours(tab, 1)
  orders = text_of(tab, ".advice")
  match each("button", "list", "reload") {
    "button" => tab.click("Start over")
    "list" => tab.type("Scenario", "Cold snap")
    else => {
      // The browser asks about a reload itself, and a test's tab always agrees.
      tab.reload()
      expect tab.browser_messages() == ["Leave site?"]
      return
    }
  }

  tab.click("Keep playing")
  expect clock(tab) == "Mon 07:00" and tab.value("Scenario") == "winter"
  expect text_of(tab, ".advice") == orders
}

test "the slugs show the night's 85 °C water cooling as it goes" {
  tab = open_tab("/")
  expect tab.count(css(".slug")) == 52
  expect text_of(tab, ".slug[data-place='0']") == "85"
  expect tab.attribute(css(".slug[data-place='4']"), "transform") == "translate(368 306)"
  slugs = tab.texts(css(".slug")).map(text => text.to_int() else 0)
  expect slugs[3] == 85 and slugs[12] < 82 and slugs[24] < slugs[12] - 10
}

test "the page fits a phone and a small laptop" {
  set_time_limit(120s)
  tab = open_tab("/")
  tab.resize(360, 740)
  expect not tab.overflows_horizontally(css("html"))
  tab.resize(1280, 720)
  expect not tab.overflows_horizontally(css("html"))
  expect not tab.overflows_horizontally(css(".panorama .scroller"))
  expect not tab.overflows_horizontally(css(".timeline .scroller"))
}

test "clicking and typing at random breaks nothing" {
  set_time_limit(300s)
  tab = open_tab("/")
  tab.set_frame_rate(4)
  tab.run_random_steps(60)
  expect tab.count(css(".slug")) == 52
}
