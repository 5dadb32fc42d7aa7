test "overrides of different controls overlap, and are listed by the runs that they make" {
  var desk = Desk()
  desk.set(Span { from: 8, until: 12 }, :load(:half))
  desk.set(Span { from: 10, until: 14 }, :supply(90))
  desk.set(Span { from: 20, until: 21 }, :supply(90))
  runs = desk.overrides_in(Span { from: 9, until: 30 })
  expect runs.map(run => (run.span.from, run.span.until)) == [(9, 10), (10, 12), (12, 14), (20, 21)]
  expect runs[1].hold == Hold { load: :half, supply: 90 }
}

test "one control can be given back, or all of them" {
  var desk = Desk()
  span = Span { from: 8, until: 10 }
  desk.set(span, :load(:half))
  desk.set(span, :tank(:shut))
  desk.set(span, :load(none))
  expect desk.hold_at(9) == Hold { tank: :shut }
  desk.set(span, :release_all)
  expect desk.overrides_in(span).is_empty()
}

test "a trip outranks an override, which comes back when it's reset" {
  var desk = Desk()
  desk.set(Span { from: 8, until: 10 }, :load(:full))
  desk.is_tripped = true
  expect desk.hold_at(9).load == :off and desk.hold_at(100).load == :off
  desk.is_tripped = false
  expect desk.hold_at(9).load == :full
}
