import test_tabs { css, open_tab, wait }
import ./reading { clock, text_of }

with test_tabs

test "each key does what the help says" {
  tab = open_tab("/")
  tab.press("h")
  expect clock(tab) == "Mon 07:00"
  tab.press("f")
  expect text_of(tab, ".story").starts_with("This slug left at 07:00")
  tab.press("x")
  expect text_of(tab, ".works .load") == "Tripped"
  tab.press("x")
  expect tab.is_visible("Trip the generator")
  tab.press("p")
  expect tab.is_visible("Pause")
}

test "the help stops the clock, and keys do nothing behind it" {
  tab = open_tab("/")
  tab.click("Run")
  tab.press("?")
  expect tab.is_visible("Trip or reset the generator") and tab.is_visible("The standby boiler")
  tab.press("x")
  wait(2s)
  tab.press("escape")
  expect tab.count(css("dialog")) == 0 and clock(tab) == "Mon 06:00"
  expect tab.is_visible("Trip the generator")
}

test "a slug that's already on its way can be followed without a mouse" {
  tab = open_tab("/")
  for key in ["f", "]", "]"] { tab.press(key) }
  expect text_of(tab, ".story").starts_with("This slug left at 05:50")
}

test "the keys reach every slug that a click can, in both directions round the main" {
  set_time_limit(120s)
  tab = open_tab("/")
  tab.press("h")
  stories = List.filled_by(52, place => {
    tab.click(css(".slug[data-place='{place}']"))
    text_of(tab, ".story")
  })

  tab.click("Stop following")
  for place in 0..=52 {
    tab.press("]")
    expect text_of(tab, ".story") == stories[place % 52]
  }

  for place in reverse 0..52 {
    tab.press("[")
    expect text_of(tab, ".story") == stories[place]
  }
}
