// A trip that's never reset ends in cold. This compares the plan with an operator who knew the
// real weather, and lit the boiler at the best hour with the best steady water.
import ./campus { Campus }
import ./outlook { Outlook }
import ./running { left_alone_until }
import ./samples { is_anyone_cold }
import ./scenario { Scenario }

fn lasts_until(start: Campus, outlook: Outlook, lit: Int) -> Int {
  var longest = 0
  for supply in 50..=95 by 5 {
    var campus = copy start
    while not is_anyone_cold(campus, outlook) {
      order = Order { load: :off, supply, boiler: if campus.hour() >= lit { :on } else { :off } }
      campus.advance(order, outlook.actual(campus.hour()))
    }

    longest = max(longest, campus.time)
  }

  longest
}

test "in a trip, the plan puts cold off about as long as hindsight could, and lights about as late" {
  set_time_limit(120s)
  now = each(6, 12, 18, 24, 30)
  var shift = left_alone_until(now, Scenario.all[each(0..3)])
  ends = List.filled_by(20, later => lasts_until(shift.campus, shift.outlook, now + later))

  shift.obey(:trip)
  while shift.order().boiler == :off { shift.advance() }
  waited = shift.campus.hour() - now
  while not is_anyone_cold(shift.campus, shift.outlook) { shift.advance() }

  expect ends.all(end => end < shift.campus.time + 6)

  // The plan leaves room for worse weather, which is worth an hour.
  expect ends[waited + 2..].all(end => end < shift.campus.time)
}
