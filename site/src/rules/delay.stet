// A temperature change reaches a building only when the water carrying it does. That's a rule about
// two runs, so it's stated here as an experiment, and proved for every way of running it.
import ./building { Site }
import ./campus { Campus, Conditions }
import ./pipe { slug_count }
import ./plant { Order }

// One step of the experiment, in which twin campuses share their weather but not their orders.
pub data TwinStep { first: Order, second: Order, conditions: Conditions }

// The twins are alike from `place` to the far end of the main.
spec fn are_alike_from(place: Int, first: Campus, second: Campus) -> Bool {
  (every later in 0..slug_count {
    if later >= place { first.water[later] == second.water[later] }
  })
    and every site: Site {
      if site.delay >= place { first.building(site) == second.building(site) }
    }
}

// Whether the building at `site` ends up exactly the same on both twins.
pub fn cannot_tell_apart(site: Site, start: Campus, steps: [TwinStep]) -> Bool {
  // Whatever the plant does, the building can't feel it before the water has had time to get there.
  claim if steps.size <= site.delay { result }

  var first = copy start, second = copy start
  for elapsed, step in steps {
    invariant are_alike_from(elapsed, first, second)

    first.advance(step.first, step.conditions)
    second.advance(step.second, step.conditions)
  }

  first.building(site) == second.building(site)
}
