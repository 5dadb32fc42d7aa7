import test_tabs { css, open_tab }
import ../reading { skip_hours, text_of }

with test_tabs

test "a slug that's followed is marked and described all the way round" {
  set_time_limit(120s)
  tab = open_tab("/")
  tab.click("Follow a slug")
  expect text_of(tab, ".story")
    == "This slug left at 06:00, at 85 °C. It has given 0 kWh to buildings and 0 to the ground. It's 85 °C, and reaches Science Labs at 06:20."

  skip_hours(tab, 1)
  expect tab.attribute(css(".slug.followed"), "data-place") == "12"
  shown = text_of(tab, ".slug.followed")
  expect text_of(tab, ".story").ends_with("It's {shown} °C, and reaches Sports Hall at 07:20.")
  skip_hours(tab, 1)
  expect text_of(tab, ".story").ends_with("on its way back.")
  skip_hours(tab, 3)
  expect text_of(tab, ".story").contains("It came back at") and tab.count(css(".followed")) == 0
  tab.click("Stop following")
  expect tab.count(css(".story")) == 0
}

test "clicking a slug follows it, until the shift starts over" {
  tab = open_tab("/")
  skip_hours(tab, 1)
  tab.click(css(".slug[data-place='2']"))
  expect text_of(tab, ".story").starts_with("This slug left at 06:50")
  tab.click("Start over")
  expect tab.count(css(".story")) == 0 and tab.is_visible("Follow a slug")
}
