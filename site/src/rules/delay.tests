import ./building { Usage, site_count }
import ./pipe { slug_at }
import ./units { degree }

test "each building feels hotter water in the very step that it arrives, and not before" {
  site = Site.all[each(0..site_count)]
  start = Campus(0, slug_at(60 * degree), 20 * degree, 10_000_000)
  step = TwinStep {
    first: Order { load: :full, supply: 60 },
    second: Order { load: :full, supply: 90 },
    conditions: Conditions { outside: 0, price: 50, usage: [Usage.occupied; site_count] },
  }

  // The first step heats the slug, and each one after that moves it a place.
  expect cannot_tell_apart(site, start, List.filled(site.delay, step))
  expect not cannot_tell_apart(site, start, List.filled(site.delay + 1, step))
}
