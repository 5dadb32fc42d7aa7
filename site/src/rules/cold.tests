import ./building { Usage, site_count }
import ./samples { steady_brief }

// The generator is off for the whole forecast, and only `site` is ever in use, in just one hour.
fn chill_of_lone_visit(site: Site, hour: Int, from: Int = 0) -> Chill? {
  var brief = steady_brief(-20, 20, 0, time: 127)
  for edit conditions in brief.conditions { conditions.usage = [Usage.empty; site_count] }
  brief.conditions[hour].usage[Int(site)] = :occupied
  first_chill(
    brief,
    brief.forecast(List.filled(horizon, Order { load: :off, supply: 85 })),
    from: from,
  )
}

test "cold is found in any building, up to the forecast's last moment" {
  site = Site.all[each(0..site_count)]

  // The forecast's hours begin at step 120, so its last one is steps 468 to 479.
  expect chill_of_lone_visit(site, 29) == Chill { site, time: 468 }
  expect chill_of_lone_visit(site, 29, from: 479) == Chill { site, time: 479 }
  expect chill_of_lone_visit(site, 28, from: 467) == Chill { site, time: 467 }
  expect chill_of_lone_visit(site, 28, from: 468) is none
}
