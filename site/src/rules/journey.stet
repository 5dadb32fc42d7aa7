// The story of one slug of water, from the plant round the main and back.
import ./pipe { cooled, slug_count, temperature_of }
import ./shift { Shift }
import ./units { Heat, Temperature }

// `place` is as far as it has got, and is the main's last place once it's home.
pub data Journey {
  left_at: Int,
  first: Temperature,
  latest: Temperature,
  place: Int,
  is_home: Bool,
  to_buildings: Heat,
  to_ground: Heat,
}

// `left_at` is the time at which the slug was in the main's first place.
pub fn journey_of(shift: Shift, left_at: Size) -> Journey {
  require left_at <= shift.campus.time

  age = shift.campus.time - left_at
  place = min(age, slug_count - 1)
  slugs = List.filled_by(place + 1, at => shift.campus_at(left_at + at).water[at])
  to_ground = slugs[..place].sum(slug => slug - cooled(slug))
  Journey {
    left_at,
    first: temperature_of(slugs[0]),
    latest: temperature_of(slugs[place]),
    place,
    is_home: age >= slug_count,
    to_buildings: slugs[0] - slugs[place] - to_ground,
    to_ground,
  }
}
