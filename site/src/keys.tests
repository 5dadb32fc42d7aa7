import test_tabs { css, open_tab, wait }
import ./reading { clock, text_of }

with test_tabs

test "each key does what the help says" {
  tab = open_tab("/")
  tab.press("h")
  expect clock(tab) == "Mon 07:00"
  tab.press("f")
  expect text_of(tab, ".story").starts_with("This slug left at 07:00")
  tab.press("x")
  expect text_of(tab, ".works .load") == "Tripped"
  tab.press("x")
  expect tab.is_visible("Trip the generator")
  tab.press("p")
  expect tab.is_visible("Pause")
}

test "the help stops the clock, and keys do nothing behind it" {
  tab = open_tab("/")
  tab.click("Run")
  tab.press("?")
  expect tab.is_visible("Trip or reset the generator")
  tab.press("x")
  wait(2s)
  tab.press("escape")
  expect tab.count(css("dialog")) == 0 and clock(tab) == "Mon 06:00"
  expect tab.is_visible("Trip the generator")
}

test "a slug that's already on its way can be followed without a mouse" {
  tab = open_tab("/")
  for key in ["f", "]", "]"] { tab.press(key) }
  expect text_of(tab, ".story").starts_with("This slug left at 05:50")
}
