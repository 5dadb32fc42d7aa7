import test_tabs { css, open_tab }
import ../reading { skip_hours }
import ../rules/running { left_alone_until }

with test_tabs

test "the table gives a building's readings, and sorts by them" {
  tab = open_tab("/")
  skip_hours(tab, 1)
  shift = left_alone_until(7, :winter)
  dorm = shift.campus.building(:north)

  cells = tab.texts(css(".building-table tbody td"))
  expect cells.size == 6 * 7
  expect cells[35..] == [
    "North Dorm",
    "In use",
    "{words.room_degrees(dorm.heat / 750)} °C",
    "{words.degrees(dorm.inlet)} °C",
    "{words.megawatt_hours(dorm.drawn * 12)} MW",
    "{words.megawatt_hours(dorm.received)} MWh",
    "0 min",
  ]

  // The farthest building gets the coolest water.
  tab.click(css(".building-table th button", text: "Water"))
  expect tab.texts(css(".building-table tbody td"))[0] == "North Dorm"
}
