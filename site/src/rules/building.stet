// The buildings along the main. Each has a thermostat, which opens a valve to take heat from the
// slug that's passing, and so leaves cooler water for those farther on.
import ./pipe { Slug, ground, slug_capacity, temperature_of }
import ./units { Heat, Temperature, degree, steps_an_hour }

// `delay` is the number of steps that water takes to get there. `mass` is the kilowatt-hours that
// warm the building by a degree. `walls`, `fans` and `radiators` are the kilowatts that each passes
// for a degree of difference.
pub table Site | title: Str     | delay: Int | mass: Int | walls: Int | fans: Int | radiators: Int {
  labs         | "Science Labs" | 4          | 700       | 32         | 16        | 40
  lectures     | "Lecture Hall" | 8          | 520       | 28         | 14        | 38
  library      | "Library"      | 12         | 760       | 28         | 6         | 34
  sports       | "Sports Hall"  | 16         | 380       | 22         | 8         | 34
  elm          | "Elm House"    | 20         | 620       | 34         | 6         | 42
  north        | "North Dorm"   | 24         | 750       | 44         | 6         | 46
}

pub const site_count = 6

// A building is `expecting` in the two hours before people come, so that it can warm up for them.
pub table Usage | target: Temperature {
  empty         | 17_500
  expecting     | 21_000
  occupied      | 21_000
}

// An occupied building is too cold below this.
pub const cold_limit: Temperature = 19 * degree

pub type Percent = Int where 0 <= it <= 100

// `heat` is what the building holds above 0 °C. `inlet`, `valve` and `drawn` describe its last
// step.
pub data Building {
  heat: Heat,
  inlet: Temperature = ground,
  valve: Percent = 0,
  drawn: Heat = 0,
  received: Heat = 0,
  cold_steps: Int = 0,
}

pub fn Building.new(site: Site, temperature: Temperature) -> Building {
  Building { heat: temperature * site.mass }
}

pub fn Building.temperature(self, site: Site) -> Temperature { @heat / site.mass }

pub fn Building.is_too_cold(self, site: Site, usage: Usage) -> Bool {
  claim result == (usage == :occupied and @heat < 19_000 * site.mass)

  usage == :occupied and @temperature(site) < cold_limit
}

// The valve is shut half a degree above the target, and wide open half a degree below it.
fn valve_opening(room: Temperature, usage: Usage) -> Percent {
  (50 + (usage.target - room) / 10).clamp(0, 100)
}

// The heat that passes in one step, for so many kilowatts a degree.
fn flow(conductance: Int, difference: Temperature) -> Heat {
  conductance * difference / steps_an_hour
}

// The building one step later, when `slug` has passed under it.
pub fn Building.after(
  self,
  site: Site,
  slug: Slug,
  usage: Usage,
  outside: Temperature,
) -> Building {
  claim result.received == @received + result.drawn
  claim 0 <= result.drawn <= slug - ground * slug_capacity

  // Heat only flows downhill, so a building never leaves the water colder than its own rooms were.
  claim result.drawn == 0 or slug - result.drawn >= @temperature(site) * slug_capacity

  // Rooms get no heat from nowhere: the weather only moves them toward its own temperature, which
  // they can pass by the thousandth of a degree that's lost in rounding.
  spec unheated = result.heat - result.drawn
  claim min(@heat, (outside - 1) * site.mass) <= unheated <= max(@heat, (outside + 1) * site.mass)

  // People in rooms that are too cold are never denied water that could warm them.
  claim if usage == :occupied and @heat < 19_000 * site.mass and slug >= 20_000 * slug_capacity {
    result.valve == 100 and result.drawn > 0
  }

  room = @temperature(site)
  inlet = temperature_of(slug)
  valve = valve_opening(room, usage)

  // A frost guard keeps a frozen building from taking the water below the ground's temperature.
  drawn = flow(site.radiators, max(inlet - max(room, ground), 0)) * valve / 100
  leaks = if usage == :occupied { site.walls + site.fans } else { site.walls }

  Building {
    heat: @heat + drawn - flow(leaks, room - outside),
    inlet,
    valve,
    drawn,
    received: @received + drawn,
    cold_steps: if @is_too_cold(site, usage) { @cold_steps + 1 } else { @cold_steps },
  }
}
