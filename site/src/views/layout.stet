// Where things are in the picture of the campus. Distance across it is travel time from the plant.
import math { pi }
import ../rules/pipe { slug_count }

pub const width = 1212.0
pub const height = 396.0
pub const ground = 240.0

// The main is two straights, joined by a half circle at each end. Lengths are in slugs.
pub const straight = 24.0
const bend = F64(slug_count) / 2.0 - straight
const slug_length = 37.5

pub const plant_x = 218.0
pub const radius = bend * slug_length / pi
pub const supply_y = 306.0
pub const return_y = supply_y + 2.0 * radius

pub fn x_of(place: F64) -> F64 { plant_x + place * slug_length }

// A point on the main, and the way that the water is heading there, in degrees.
pub data Spot { x: F64, y: F64, heading: F64 }

pub fn spot_at(place: F64) -> Spot {
  half = straight + bend
  if place < half { return outward(place) }

  // The way home is the way out, turned upside down.
  spot = outward(place - half)
  Spot {
    x: plant_x + x_of(straight) - spot.x,
    y: supply_y + return_y - spot.y,
    heading: spot.heading + 180.0,
  }
}

fn outward(place: F64) -> Spot {
  angle = max(place - straight, 0.0) / bend * pi
  Spot {
    x: x_of(min(place, straight)) + radius * angle.sin(),
    y: supply_y + radius * (1.0 - angle.cos()),
    heading: angle.to_degrees(),
  }
}

expect spot_at(0.0) == Spot { x: plant_x, y: supply_y, heading: 0.0 }
expect spot_at(26.0).x == x_of(24.0) and spot_at(26.0).y.is_near(return_y, 0.001)
expect spot_at(52.0).x.is_near(plant_x, 0.001) and spot_at(52.0).y.is_near(supply_y, 0.001)
