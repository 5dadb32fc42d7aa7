// The story of one slug of water, from the plant round the main and back.
import ./building { Site }
import ./pipe { cooled, slug_count, temperature_of }
import ./shift { Shift }
import ./units { Heat, Temperature, steps_an_hour }

// `place` is as far as it has got, and is the main's last place once it's home.
pub data Journey {
  left_at: Int,
  first: Temperature,
  latest: Temperature,
  place: Int,
  is_home: Bool,
  to_buildings: Heat,
  to_ground: Heat,
}

// `left_at` is the time at which the slug was in the main's first place.
pub fn journey_of(shift: Shift, left_at: Size) -> Journey {
  require left_at <= shift.campus.time

  age = shift.campus.time - left_at
  place = min(age, slug_count - 1)
  slugs = List.filled_by(place + 1, at => shift.campus_at(left_at + at).water[at])
  to_ground = slugs[..place].sum(slug => slug - cooled(slug))
  Journey {
    left_at,
    first: temperature_of(slugs[0]),
    latest: temperature_of(slugs[place]),
    place,
    is_home: age >= slug_count,
    to_buildings: slugs[0] - slugs[place] - to_ground,
    to_ground,
  }
}

// How hot a slug is as it leaves the plant, and when that same slug reaches North Dorm.
pub data Departure { temperature: Temperature, arrives: Int }

// `left_at` may be past or forecast.
pub fn departure_of(shift: Shift, left_at: Int) -> Departure {
  Departure {
    temperature: temperature_of(shift.campus_at(left_at).water[0]),
    arrives: left_at + Site.north.delay,
  }
}

// The mean of an hour's slugs, each of which leaves at the end of one of its steps.
pub fn mean_sent(shift: Shift, hour: Int) -> Temperature {
  slugs =
    List.filled_by(steps_an_hour, step => departure_of(shift, hour * steps_an_hour + step + 1))
  slugs.sum(slug => slug.temperature) / steps_an_hour
}
