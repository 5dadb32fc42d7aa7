import ./cold { first_chill }
import ./plant { Load }
import ./samples { off_in, steady_brief }

test "changing an order gives what playing it all would, unless that's colder" {
  brief = steady_brief(-5, 20, 0, time: 7)
  (before, hour, load) = (off_in([1, 2, 3, 4, 5]), each(0, 3, 6, 29), each(Load.off, Load.full))
  var after = copy before
  after[hour].load = load
  (was, now) = (Trial(brief, before), Trial(brief, after))
  expect was.with_order(brief, hour, after[hour])
    == if now.shortfalls > was.shortfalls { none } else { some(now) }
}

test "a trial's first cold is the forecast's" {
  brief = steady_brief(-5, 20, 0, time: 7)
  orders = off_in(each<List<Int>>([], [0, 1, 2, 3, 4, 5]))
  expect Trial(brief, orders).first_cold()
    == first_chill(brief, brief.forecast(orders)).map(chill => chill.time - 7)
}
