// How the page writes its times and quantities.
import ../rules/brief { Hold }
import ../rules/cold { Chill }
import ../rules/desk { Span }
import ../rules/units { Heat, Money, Temperature, dollar, minutes_a_step, steps_an_hour }

const days = ["Mon", "Tue", "Wed", "Thu", "Fri", "Sat", "Sun"]

pub fn clock(time: Int) -> Text {
  minutes = (time % steps_an_hour) * minutes_a_step
  "{((time / steps_an_hour) % 24).zero_pad(2)}:{minutes.zero_pad(2)}"
}

pub fn day(hour: Int) -> Text { days[(hour / 24) % 7] }

pub fn day_and_clock(time: Int) -> Text { "{day(time / steps_an_hour)} {clock(time)}" }

pub fn on_the_hour(hour: Int) -> Text { clock(hour * steps_an_hour) }

pub fn span(hours: Span) -> Text {
  period(hours.from * steps_an_hour, hours.until * steps_an_hour)
}

// The end's day is left out only if it's less than a day after the start.
pub fn period(from: Int, until: Int) -> Text {
  end = if until - from < 24 * steps_an_hour { clock(until) } else { day_and_clock(until) }
  "{day_and_clock(from)}–{end}"
}

pub fn hold(held: Hold) -> Text {
  var parts = List<Text>()
  if held.load is some(load) { parts.push("generator {load.label.lower_ascii()}") }
  if held.supply is some(supply) { parts.push("water {supply} °C") }
  if held.tank is some(tank) { parts.push("tank {tank.label.lower_ascii()}") }
  if held.boiler is some(boiler) { parts.push("boiler {boiler.label.lower_ascii()}") }
  parts.join(", ")
}

pub fn duration(steps: Int) -> Text {
  (hours, minutes) = (steps / steps_an_hour, (steps % steps_an_hour) * minutes_a_step)
  if hours == 0 {
    "{minutes} min"
  } else if minutes == 0 {
    "{hours} h"
  } else {
    "{hours} h {minutes} min"
  }
}

fn rounded(amount: Int, unit: Int) -> Int { (amount + unit / 2).floor_div(unit) }

fn sign(number: Int) -> Str {
  if number < 0 { "−" } else { "" }
}

pub fn whole(number: Int) -> Text { "{sign(number)}{number.abs().with_commas()}" }

fn tenths(count: Int) -> Text { "{sign(count)}{count.abs() / 10}.{count.abs() % 10}" }

pub fn degrees(temperature: Temperature) -> Text { whole(rounded(temperature, 1000)) }

// A room's temperature is rounded down, so that one that's too cold never reads 19.0.
pub fn room_degrees(temperature: Temperature) -> Text { tenths(temperature.floor_div(100)) }

pub fn kilowatt_hours(heat: Heat) -> Text { whole(rounded(heat, 1000)) }

pub fn megawatt_hours(heat: Heat) -> Text { tenths(rounded(heat, 100_000)) }

// The rate of so much heat in each step.
pub fn megawatts(heat: Heat) -> Text { megawatt_hours(heat * steps_an_hour) }

pub fn dollars(money: Money) -> Text {
  count = rounded(money, dollar)
  "{sign(count)}${count.abs().with_commas()}"
}

pub fn would_be_cold(chill: Chill, now: Int) -> Text {
  verb = if chill.time < now { "would have been" } else { "would be" }
  "{chill.site.title} {verb} too cold at {day_and_clock(chill.time)}"
}

// Prices are in whole dollars a megawatt-hour.
pub fn price(amount: Int) -> Text { dollars(amount * dollar) }
