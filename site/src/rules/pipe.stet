// The hot water main is one loop, which leaves the plant, passes under each building and comes
// back. The pump runs at one speed, so the water is a ring of equal slugs that move one place each
// step.
import ./units { Heat, Temperature, degree }

pub const slug_count = 52

// A slug is 17 tonnes of water. This many watt-hours warm it by a thousandth of a degree.
pub const slug_capacity = 20

pub const ground: Temperature = 8 * degree
pub const hottest: Temperature = 95 * degree

// A slug is known by the heat that it holds above 0 °C.
pub type Slug = Int where ground * slug_capacity <= it <= hottest * slug_capacity

pub fn slug_at(temperature: Temperature) -> Slug {
  require ground <= temperature <= hottest

  temperature * slug_capacity
}

pub fn temperature_of(slug: Slug) -> Temperature { slug / slug_capacity }

// In each step, a slug gives the ground a thousandth of the heat that it has to give.
pub fn cooled(slug: Slug) -> Slug {
  claim result <= slug

  slug - (slug - ground * slug_capacity) / 1000
}

// Moves each slug one place along, with `sent` in the place of the one that came home. Returns the
// heat that the ground took.
pub fn circulate(edit water: List<Slug>, sent: Slug) -> Heat {
  require water.size == slug_count
  claim water.size == slug_count and water[0] == sent
  claim every place in 1..slug_count { water[place] == cooled((old water)[place - 1]) }
  claim result >= 0
  claim water.sum() + result == (old water).sum() - (old water)[slug_count - 1] + sent

  var lost = 0, arriving = sent
  for place in 0..slug_count - 1 {
    leaving = water[place]
    water[place] = arriving
    arriving = cooled(leaving)
    lost += leaving - arriving
  }

  water[slug_count - 1] = arriving
  lost
}
