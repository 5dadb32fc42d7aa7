import test_tabs { BrowserTab, css, open_tab, wait }
import ../reading { skip_hours }
import ../rules/shift { Shift }

with test_tabs

test "the timeline lines up each hour with its weather, its price and its classes" {
  tab = open_tab("/")
  expect tab.texts(css(".hours span"))[..6] == ["02", "03", "04", "05", "06", "07"]
  expect tab.texts(css(".prices span"))[..6] == ["24", "22", "25", "38", "72", "128"]
  expect tab.texts(css(".prices span.pays")) == ["142", "186", "214", "172"]

  // At 14:00 the mean is −2.42 °C, and the afternoon adds four degrees.
  expect tab.texts(css(".weather span"))[12] == "2"

  // Lectures are from 09:00 to 13:00 and from 15:00 to 18:00, and the timeline starts at 02:00.
  expect tab.attribute(css("path.in-use[data-site=lectures]"), "d") == "M 84 8 H 132 M 156 8 H 192"
  skip_hours(tab, 1)
  expect tab.texts(css(".prices span"))[..2] == ["22", "25"]
  expect tab.attribute(css("path.in-use[data-site=lectures]"), "d") == "M 72 8 H 120 M 144 8 H 180"
}

test "the coming hours show the plan's own orders" {
  tab = open_tab("/")
  plan = Shift(:winter).plan
  expect tab.texts(css(".loads span"))[4..]
    == plan.orders[..24].map(order => Text(order.load.label))
  expect tab.texts(css(".supply span"))[3..5] == ["85", "{plan.orders[0].supply}"]
}

fn path_of(tab: BrowserTab, selector: Str) -> Text {
  tab.attribute(css(selector), "d") else panic("there's no such path")
}

test "after a trip, the drawings show the generator stop, the tank drain and the cold come" {
  tab = open_tab("/")
  expect path_of(tab, "path.too-cold[data-site=north]") == ""
  tab.click("Trip the generator")
  var shift = Shift(:winter)
  shift.obey(:trip)

  // The night ran at half load, which is 53% of the heat, apart from one hour flat out.
  expect path_of(tab, ".loads .area")
    == "M 0 100 H 0 V 47 H 24 V 0 H 36 V 47 H 48 V 100 H 336 V 100 Z"
  expect path_of(tab, ".tank .area") == plots.area(shift, campus => campus.tank / 300_000)
  cold_from = shift.plan.forecast.find_where(campus => campus.temperature(:north) < 19_000) else 0
  expect path_of(tab, "path.too-cold[data-site=north]") == "M {48 + cold_from} 24 H 336"
}

test "the line for now is four hours in, and moves with the clock" {
  tab = open_tab("/")
  expect tab.attribute(css(".past"), "style")?.starts_with("width: 14.28") == true
  tab.set_frame_rate(10)
  tab.click("Run")
  wait(3350ms)
  expect tab.attribute(css(".past"), "style")?.starts_with("width: 16.2") == true
}
