import test_tabs { css, open_tab }
import ../reading { text_of }

with test_tabs

test "a price spike shows on the timeline, and the plan runs flat out for it" {
  tab = open_tab("/")
  expect tab.texts(css(".loads span"))[7..9] == ["Off", "Off"]
  tab.click("Price spike")
  expect tab.texts(css(".prices span"))[6..10] == ["142", "450", "450", "48"]
  expect tab.texts(css(".loads span"))[7..9] == ["Full", "Full"]
  expect tab.is_visible("Price spike announced. The plan has been redrawn.")
  expect tab.is_disabled("Price spike")
  expect text_of(tab, ".comparison dt") == "Against never stopping"
  tab.click("Start over")
  tab.click("Give it up")
  expect not tab.is_disabled("Price spike")
}

test "a cold front and exams change the weather and the schedule that the timeline shows" {
  tab = open_tab("/")
  tab.click("Cold front")
  expect tab.texts(css(".weather span"))[12] == "−7"
  tab.click("All-night exams")
  expect tab.attribute(css("path.in-use[data-site=labs]"), "d") == "M 72 4 H 204 M 240 4 H 336"
}
