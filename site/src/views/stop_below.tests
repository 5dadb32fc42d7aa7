// The stop price, from its list on the timeline through to the orders and the report.
import test_tabs { BrowserTab, css, open_tab }
import ../reading { cells, clock, finish_shift, open_scenario, run_until, skip_hours, text_of }

with test_tabs

fn with_stop_price(price: Str) -> BrowserTab {
  tab = open_tab("/")
  tab.type("Stop below", price)
  tab
}

// Each marked column's hour, its price and what the generator does.
fn marked(tab: BrowserTab) -> List<Text> {
  hours = tab.texts(css(".hours span"))
  prices = tab.texts(css(".prices span"))
  loads = tab.texts(css(".loads span"))
  List
    .filled_by(hours.size, at => at)
    .filter(at => tab.count(css(".prices span:nth-of-type({at + 1}).below")) == 1)
    .map(at => "{hours[at]} ${prices[at]} {loads[at]}")
}

fn why(tab: BrowserTab, hour: Str) -> Text {
  tab.click("Choose {hour}")
  text_of(tab, ".why")
}

test "the list has None and $0 to $60, and a shift starts at None" {
  tab = open_tab("/")
  expect tab.texts(css(".stop-below option")).join(" ")
    == "None $0 $5 $10 $15 $20 $25 $30 $35 $40 $45 $50 $55 $60"
  expect tab.value("Stop below") == "" and marked(tab).is_empty()
}

test "the coming prices below it are marked and stopped, and aren't overrides" {
  tab = with_stop_price("$30")
  expect marked(tab) == ["02 $27 Off", "03 $25 Off", "04 $28 Off"]
  expect tab.count(css(".held")) == 0 and tab.count(css(".overrides li")) == 0
  expect why(tab, "Tue 03:00") == "Power fetches $25, below your stop price of $30."
  expect not why(tab, "Tue 01:00").contains("stop price")

  tab.type("Stop below", "$25")
  expect marked(tab).is_empty() and not why(tab, "Tue 03:00").contains("stop price")
}

test "an override stands in a marked hour, which stops again once it's given back" {
  tab = with_stop_price("$30")
  tab.type("From", "Tue 03:00")
  tab.type("For", "1 hour")
  tab.click("Generator: Full")
  expect marked(tab) == ["02 $27 Off", "03 $25 Full", "04 $28 Off"]
  expect text_of(tab, ".why") == "That's your override, and the plan works round it."
  tab.click("Give Tue 03:00–04:00 back to the plan")
  expect marked(tab) == ["02 $27 Off", "03 $25 Off", "04 $28 Off"]
}

test "the marks follow a price spike" {
  set_time_limit(120s)
  tab = with_stop_price("$30")
  skip_hours(tab, 17)
  tab.click("Price spike")
  expect marked(tab) == ["04 $28 Off"]
  expect tab.texts(css(".loads span"))[7..9] == ["Full", "Full"]
}

test "a marked hour that's too cold to stop in says so" {
  tab = open_scenario("Cold snap")
  tab.type("Stop below", "$60")
  expect marked(tab).has("23 $50 Full")
    and text_of(tab, ".forecast") == "No cold rooms in the forecast."
  expect why(tab, "Mon 23:00")
    .starts_with("Power fetches $50, below your stop price of $60, but if this plan stopped here,")
}

test "a change takes effect partway through an hour, and marks nothing after the shift" {
  set_time_limit(300s)
  tab = open_tab("/")
  skip_hours(tab, 46)
  run_until(tab, "Wed 04:30")
  expect text_of(tab, ".works .load") == "Half"
  tab.type("Stop below", "$30")
  expect clock(tab) == "Wed 04:30" and text_of(tab, ".works .load") == "Off"
  expect marked(tab) == ["04 $25 Off"]
  expect text_of(tab, ".why") == "Power fetches $25, below your stop price of $30."
  tab.type("Stop below", "None")
  expect marked(tab).is_empty() and not text_of(tab, ".advice").contains("stop price")
}

test "a shift with a stop price is reported as the operator's, and the next starts at None" {
  set_time_limit(600s)
  tab = with_stop_price("$30")
  finish_shift(tab, 48)
  report = tab.texts(css("dialog tbody td"))
  expect [0, 2, 9, 17].map(at => report[at]) == ["You", "0 min", "The plan alone", "$8,495"]
  expect tab.is_disabled("Stop below") and marked(tab).is_empty()
  tab.click("Play again")
  expect tab.value("Stop below") == "" and marked(tab).is_empty()
}

fn own_figures(tab: BrowserTab) -> List<Text> {
  cells(tab, "You", ["Net cost", "Final cost", "Oil burned", "Cold for", "Next day cold"])
}

test "a stop price of $60 beats the plan in the cold snap" {
  set_time_limit(600s)
  tab = open_scenario("Cold snap")
  tab.type("Stop below", "$60")
  finish_shift(tab, 48)
  expect own_figures(tab) == ["$3,202", "$8,853", "0.0 MWh", "0 min", "0 min"]
  expect text_of(tab, ".verdict") == "You beat the plan by $149, with no more time in cold rooms."
}

test "a night's trip under a stop price costs oil, and no warmth" {
  set_time_limit(600s)
  tab = with_stop_price("$45")
  skip_hours(tab, 14)
  tab.click("Trip the generator")
  skip_hours(tab, 12)
  tab.click("Reset the generator")
  finish_shift(tab, 22)
  expect own_figures(tab) == ["$7,304", "$12,705", "39.0 MWh", "0 min", "0 min"]
  expect text_of(tab, ".verdict") == "The plan alone would have done it for $4,210 less."
}

test "choosing None when it's already chosen isn't touching a control" {
  set_time_limit(600s)
  tab = with_stop_price("None")
  finish_shift(tab, 48)
  report = tab.texts(css("dialog tbody td"))
  expect report.size == 18 and report[0] == "The plan alone" and report[8] == "$8,495"
}

test "on a phone, the list is in view without scrolling sideways" {
  set_time_limit(120s)
  tab = with_stop_price("$60")
  tab.resize(320, 740)
  expect not tab.overflows_horizontally(css("html"))
  expect not tab.overflows_horizontally(css(".timeline header"))
}

test "How it works explains the stop price" {
  tab = open_tab("/")
  tab.click("How it works")
  expect text_of(tab, "dialog.help").contains("Stop below gives the plan a stop price")
}
