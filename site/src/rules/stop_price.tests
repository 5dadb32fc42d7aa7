import ./brief { Brief, Hold }
import ./desk { Span, StopPrice }
import ./plant { Load, tank_capacity }
import ./running { left_alone_until, run_for, run_to }
import ./samples { boiler_hours, off_in, shutdowns, steady_brief }
import ./shift { Shift }

// The hours from `from` up to `until` are below the stop price, and each is cheaper than the last.
fn asking(take brief: Brief, from: Int, until: Int) -> Brief {
  for hour in from..until {
    brief.below_stop_price[hour] = true
    brief.conditions[hour].price = 30 - hour
  }

  brief
}

fn stops_made(brief: Brief, orders: [Order]) -> List<Int> {
  shutdowns(stop_where_safe(Plan(brief, orders)).orders)
}

test "every stop that's asked for is made, unless it's overridden or too far off" {
  var brief = asking(asking(steady_brief(5, 200, tank_capacity), 2, 5), 23, 26)
  brief.holds[3] = Hold { load: :half }
  expect stops_made(brief, off_in([])) == [2, 4, 23]
}

test "when the heat won't last through them all, the cheapest hours are stopped" {
  plan = stop_where_safe(Plan(asking(steady_brief(-5, 200, 0), 0, 4), off_in([])))
  expect shutdowns(plan.orders) == [1, 2, 3] and is_warm(plan)
  expect obstacle_to_stop(plan, 0) is some(:cold(_))
}

test "no stop is made before cold that's coming anyway, and one after it is" {
  var brief = asking(asking(steady_brief(-5, 200, 0), 0, 1), 22, 23)
  for hour in 2..8 { brief.holds[hour] = Hold { load: :off } }
  expect stops_made(brief, off_in([])) == [2, 3, 4, 5, 6, 7, 22]
}

test "no stop is made before the plan's boiler hours are over, and one after them is" {
  var brief = asking(asking(steady_brief(-5, 200, 0), 0, 1), 22, 23), lit = off_in([])
  for hour in 2..8 { brief.holds[hour] = Hold { load: :off } }
  for hour in 1..8 { lit[hour].boiler = :on }
  plan = stop_where_safe(Plan(brief, lit))
  expect is_warm(plan) and boiler_hours(plan.orders) == boiler_hours(lit)
  expect shutdowns(plan.orders) == [2, 3, 4, 5, 6, 7, 22]
  expect obstacle_to_stop(plan, 0) == :boiler_hours
}

test "the hours after the boiler's are rearranged to make room for a stop" {
  var brief = asking(steady_brief(-5, 200, 0), 18, 23), lit = off_in([])
  for hour in 2..8 { brief.holds[hour] = Hold { load: :off } }
  for hour in 1..8 { lit[hour].boiler = :on }
  for hour in 15..18 { lit[hour].load = :half }
  expect is_warm(Plan(brief, lit)) and stops_made(brief, lit).size < 11

  plan = keep_stop_price(Plan(brief, lit))
  expect is_warm(plan) and shutdowns(plan.orders) == [2, 3, 4, 5, 6, 7, 18, 19, 20, 21, 22]
  expect plan.orders[..8] == Plan(brief, lit).orders[..8]
  expect boiler_hours(plan.orders) == boiler_hours(lit)
}

// These count from Monday's midnight.
fn hours_below(shift: Shift) -> List<Int> {
  List
    .filled_by(24, later => shift.campus.hour() + later)
    .filter(hour => shift.is_below_stop_price(hour))
}

fn winter_with(price: StopPrice) -> Shift {
  var shift = Shift(:winter)
  shift.obey(:stop_below(price))
  shift
}

test "an hour at exactly the stop price isn't below it" {
  expect hours_below(Shift(:winter)).is_empty()
  expect hours_below(winter_with(30)) == [26, 27, 28]
  expect hours_below(winter_with(25)).is_empty()
}

test "a stop price of $0 is about negative prices, and None is about none" {
  var shift = Shift(:thaw)
  expect hours_below(shift).is_empty()
  shift.obey(:stop_below(0))
  expect hours_below(shift) == [12, 24, 25, 26, 27, 28, 29]
}

fn load_in(shift: Shift, hour: Int) -> Load { shift.plan.orders[hour - shift.campus.hour()].load }

test "an override of the generator stands, until its hour is given back" {
  var shift = winter_with(30)
  shift.obey(:set(Span { from: 27, until: 28 }, :load(:full)))
  expect [26, 27, 28].map(hour => load_in(shift, hour)) == [:off, :full, :off]
  shift.obey(:set(Span { from: 27, until: 28 }, :load(none)))
  expect [26, 27, 28].all(hour => load_in(shift, hour) == :off)
}

test "a stop price takes effect partway through an hour, and ends at Wed 06:00" {
  set_time_limit(120s)
  var shift = left_alone_until(52, :winter)
  run_for(edit shift, 30m)
  expect shift.order().load == :half
  shift.obey(:stop_below(30))
  expect shift.order().load == :off

  // Power fetches $27, $25 and $28 on Thursday morning too.
  expect hours_below(shift) == [52]
  produced = shift.campus.ledger.produced
  run_for(edit shift, 30m)
  expect shift.campus.ledger.produced == produced
}

test "a price spike lifts its hours above the stop price" {
  set_time_limit(120s)
  var shift = winter_with(30)
  run_to(edit shift, 23)
  shift.obey(:announce(:price_spike))
  expect hours_below(shift) == [28]
  expect [26, 27, 28].map(hour => load_in(shift, hour)) == [:full, :full, :off]
}

test "a trip outranks the stop price, which is still there after the reset" {
  var shift = winter_with(45)
  shift.obey(:trip)
  expect shift.plan.orders.all(order => order.load == :off)
  shift.obey(:reset)
  expect hours_below(shift).size == 9
    and hours_below(shift).all(hour => load_in(shift, hour) == :off)
}

test "a stop price that's taken back leaves no stop behind for its own sake" {
  var shift = winter_with(60)
  expect load_in(shift, 22) == :off and load_in(shift, 23) == :off
  shift.obey(:stop_below(none))
  expect load_in(shift, 22) != :off
}

test "handing over ends the stop price" {
  var shift = winter_with(60)
  shift.hand_over()
  expect shift.desk.stop_price is none and not shift.plan.brief.below_stop_price.has(true)
}
