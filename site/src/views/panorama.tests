import test_tabs { css, open_tab }
import ../reading { skip_hours, text_of }
import ../rules/running { left_alone_until }
import ./words

with test_tabs

test "the signs and the lit windows follow the class schedule" {
  tab = open_tab("/")
  expect tab.texts(css(".building .status"))
    == ["Warming up", "Empty", "Empty", "Empty", "In use", "In use"]
  skip_hours(tab, 3)
  expect tab.texts(css(".building.occupied .name"))
    == ["Science Labs", "Lecture Hall", "Library", "North Dorm"]
}

test "each building shows its own temperature and valve, and the plant its tank and load" {
  tab = open_tab("/")
  skip_hours(tab, 1)
  shift = left_alone_until(7, :winter)
  campus = shift.campus

  expect tab.texts(css(".building .room"))
    == Site.all.map(site => "{words.room_degrees(campus.temperature(site))}°")
  expect text_of(tab, "[data-site=labs] .opening") == "100% open"
  expect text_of(tab, "[data-site=north] .opening") == "{campus.building(:north).valve}% open"
  expect text_of(tab, ".works .stock") == "{words.megawatt_hours(campus.tank)} MWh"
  expect tab.attribute(css(".works .hot"), "height") == "{112.0 * F64(campus.tank) / 30_000_000.0}"
  expect text_of(tab, ".works .load") == shift.order().load.label
}

test "each building stands over the slug that it draws from" {
  tab = open_tab("/")
  for site in Site.all {
    slug = tab.attribute(css(".slug[data-place='{site.delay}']"), "transform") else ""
    building = tab.attribute(css(".building[data-site={site.name}]"), "transform")
    expect building == slug.replace(" 306)", " 240)")
  }
}
