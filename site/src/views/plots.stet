// Turns a shift into the shapes of the timeline. Across, one unit is one step.
import ../rules/building { Site }
import ../rules/campus { Campus, Conditions }
import ../rules/pipe { temperature_of }
import ../rules/shift { Shift }
import ../rules/units { Temperature, degree, steps_an_hour }

// The timeline shows the last four hours, and the 24 that start with this one.
pub const hours_behind = 4
pub const hour_count = 28
pub const step_count = hour_count * steps_an_hour

pub fn first_hour(shift: Shift) -> Int { shift.campus.hour() - hours_behind }

pub fn first_step(shift: Shift) -> Int { first_hour(shift) * steps_an_hour }

// An outline filled up to `percent` of the row, whose height is 100, for the campus after each
// step.
pub fn area(shift: Shift, percent: fn(Campus) -> Int) -> Text {
  var path = "M 0 100", level = 0
  for x in 0..step_count {
    next = percent(shift.campus_at(first_step(shift) + x + 1))
    if next != level { path.add(" H {x} V {100 - next}") }
    level = next
  }

  path + " H {step_count} V 100 Z"
}

// A line at a building's height on the heat map, through the steps in which `holds` is true.
fn strokes(shift: Shift, site: Site, holds: fn(Campus, Conditions) -> Bool) -> Text {
  hours = List.filled_by(hour_count, at => shift.conditions_at(first_hour(shift) + at))
  var path = "", was_on = false
  for x in 0..=step_count {
    is_on =
      x < step_count and holds(shift.campus_at(first_step(shift) + x), hours[x / steps_an_hour])
    if is_on and not was_on { path.add("M {x} {site.delay} ") }
    if was_on and not is_on { path.add("H {x} ") }
    was_on = is_on
  }

  path.trim()
}

pub fn occupied_strokes(shift: Shift, site: Site) -> Text {
  strokes(shift, site, (_, conditions) => conditions.usage[Int(site)] == :occupied)
}

pub fn cold_strokes(shift: Shift, site: Site) -> Text {
  strokes(shift, site, (campus, conditions) => campus.is_too_cold(site, conditions))
}

// The buildings are this many places apart, and water barely changes between two of them.
const leg = 4
pub const map_depth = 26

// All the water on the heat map that's within a degree of one temperature.
pub data Band { key temperature: Temperature, path: Text }

// On the heat map, one unit down is one place along the main. So each slug slants down and to the
// right, and a run of like slugs between two buildings is a parallelogram.
pub fn heat_map(shift: Shift) -> List<Band> {
  var paths = Map<Temperature, Text>()
  for place in 0..map_depth by leg {
    var start = -leg
    for end in 1 - leg..=step_count {
      band = band_at(shift, start, place)
      if end < step_count and band_at(shift, end, place) == band { continue }
      paths.get_or_insert(band, "")
        .add("M {start} {place} H {end} l {leg} {leg} H {start + leg} Z ")
      start = end
    }
  }

  paths.map((temperature, path) => Band { temperature, path }).sorted_by(band => band.temperature)
}

fn band_at(shift: Shift, x: Int, place: Int) -> Temperature {
  slug = shift.campus_at(first_step(shift) + x + 1).water[place]
  (temperature_of(slug) + degree) / (2 * degree) * (2 * degree)
}
