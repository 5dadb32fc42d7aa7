// All that's known of the hours to come: the weather, the class schedule and the price of power.
import ./building { Site, Usage, site_count }
import ./campus { Conditions }
import ./scenario { Scenario, forecast_error }
import ./timetable { is_booked }
import ./units { Temperature, degree }

// News that the operator can spring on the planner.
pub table Surprise | title: Str        | summary: Str {
  cold_front       | "Cold front"      | "It turns 9 degrees colder over the next three hours, and stays so for most of a day."
  price_spike      | "Price spike"     | "Two to three hours from now, power sells for $450 a megawatt-hour, for two hours."
  night_exams      | "All-night exams" | "Every building is in use from 22:00 to 06:00, on the next night with over two hours' notice."
}

const spike_price = 450

// `announced` has the hour in which each surprise became known.
pub type Outlook { pub readonly scenario: Scenario, announced: Map<Surprise, Size> = Map() }

pub fn Outlook.new(scenario: Scenario) -> Outlook { Outlook { scenario } }

pub fn Outlook.has(self, surprise: Surprise) -> Bool { @announced.has(surprise) }

// Each surprise happens once, and only changes the hours after this one.
pub fn Outlook.announce(edit self, surprise: Surprise, hour: Size) {
  if not @has(surprise) { @announced[surprise] = hour }
}

// What the planner is told to expect.
pub fn Outlook.expected(self, hour: Size) -> Conditions {
  // A building that has a class, or any building during exams, is never taken to be empty.
  claim every site: Site {
    (result.usage[Int(site)] == :occupied)
      == (is_booked(site, hour / 24, hour % 24) or @has_exams(hour))
  }

  var usage = [Usage.empty; site_count]
  for site in Site.all { usage[Int(site)] = @usage(site, hour) }

  Conditions { outside: @scenario.outside(hour) - @chill(hour), price: @price(hour), usage }
}

// What really happens.
pub fn Outlook.actual(self, hour: Size) -> Conditions {
  // Only the weather misses its forecast, and by no more than 1.5 degrees.
  claim result.usage == @expected(hour).usage and result.price == @expected(hour).price
  claim (result.outside - @expected(hour).outside).abs() <= 1500

  expected = @expected(hour)
  Conditions { ..expected, outside: expected.outside + forecast_error(hour) }
}

fn Outlook.chill(self, hour: Size) -> Temperature {
  since = hour - (@announced.get(:cold_front) else return 0)
  min(since * 3, 27 - since).clamp(0, 9) * degree
}

fn Outlook.price(self, hour: Size) -> Int {
  if @announced.get(:price_spike) is some(news) and 3 <= hour - news < 5 { return spike_price }
  @scenario.price(hour)
}

fn Outlook.usage(self, site: Site, hour: Size) -> Usage {
  if @is_occupied(site, hour) { return :occupied }
  if @is_occupied(site, hour + 1) or @is_occupied(site, hour + 2) { :expecting } else { :empty }
}

fn Outlook.is_occupied(self, site: Site, hour: Size) -> Bool {
  is_booked(site, hour / 24, hour % 24) or @has_exams(hour)
}

fn Outlook.has_exams(self, hour: Size) -> Bool {
  earliest = (@announced.get(:night_exams) else return false) + 3
  start = earliest + (22 - earliest).floor_mod(24)
  start <= hour < start + 8
}
