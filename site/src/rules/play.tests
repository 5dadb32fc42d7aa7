// Plays shifts with generated commands, and checks them against a plain list of what was asked.
import ./alert { Alert, alert_for }
import ./boiler_advice { boiler_reason, first_heat_in, next_lit }
import ./brief { Hold, horizon }
import ./building { Site }
import ./campus { Campus }
import ./cold { Chill }
import ./desk { Setting, Span, StopPrice }
import ./journey { journey_of }
import ./outlook { Surprise }
import ./plant { Order }
import ./reasons { reason_for, refusals }
import ./running { left_alone_until, run_for }
import ./scenario { Scenario }
import ./shift { Shift }

// These are as far as the page's controls reach.
type Later = Int where 0 <= it < 24
type Hours = Int where 1 <= it <= 12

type Action =
  | set(Later, Hours, Setting)
  | stop_below(StopPrice?)
  | trip
  | reset
  | announce(Surprise)

type Steps = Int where 0 <= it <= 30
type Turns = List<(Action, Steps)> where 1 <= it.size <= 4

data Asked {
  settings: List<(Span, Setting)> = [],
  is_tripped: Bool = false,
  stop_price: Int? = none,
}

fn Asked.hold_at(self, hour: Int) -> Hold {
  var hold = Hold {}
  for (span, setting) in @settings {
    if hour < span.from or hour >= span.until or hour >= 54 { continue }
    match setting {
      :load(load) => hold.load = load
      :supply(supply) => hold.supply = supply
      :tank(tank) => hold.tank = tank
      :boiler(boiler) => hold.boiler = boiler
      :release_all => hold = Hold {}
    }
  }

  if @is_tripped { hold.load = :off }
  hold
}

// Looks at every building at every moment, from now until the forecast ends.
fn plain_alert(shift: Shift) -> Alert {
  for time in shift.campus.time..(shift.campus.hour() + horizon) * 12 {
    usage = shift.outlook.expected(time / 12).usage
    cold = Site.all.filter(
      site => usage[Int(site)] == :occupied and shift.campus_at(time).temperature(site) < 19_000
    )
    site = cold.first() else continue
    return if time == shift.campus.time {
      :cold_now(cold)
    } else {
      :cold_coming(Chill { site, time })
    }
  }

  plain_caution(shift)
}

// Follows the plan's orders from now on for six hours, with the weather 1.5 degrees colder.
fn plain_caution(shift: Shift) -> Alert {
  var campus = copy shift.campus
  for _ in 0..6 * 12 {
    var conditions = shift.outlook.expected(campus.hour())
    conditions.outside -= 1500
    campus.advance(shift.plan.orders[campus.hour() - shift.campus.hour()], conditions)
    usage = shift.outlook.expected(campus.hour()).usage
    site = Site.all.first_where(
      site => usage[Int(site)] == :occupied and campus.temperature(site) < 19_000
    ) else continue
    return :cold_possible(Chill { site, time: campus.time })
  }

  :all_warm
}

// Looks for the first step of the forecast that the boiler has only just been On for.
fn plain_next_lit(shift: Shift) -> Int? {
  for time in shift.campus.time..(shift.campus.hour() + horizon) * 12 - 1 {
    boiler = shift.campus_at(time + 1).boiler
    if boiler.steps_on == 1 and boiler.oil > 0 { return time }
  }

  none
}

// Whether stopping in one more hour would be followed by the plan's boiler or by a cold building.
fn is_stop_unsafe(shift: Shift, asked: Asked, later: Int) -> Bool {
  now = shift.campus.hour()
  for at in later..horizon {
    if shift.plan.orders[at].boiler == :on and asked.hold_at(now + at).boiler is none {
      return true
    }
  }

  var orders = copy shift.plan.orders
  orders[later].load = :off
  shift.plan.brief.forecast(orders).any(
    campus => campus.hour() >= now + later
      and campus.has_cold_building(shift.outlook.expected(campus.hour()))
  )
}

fn check_stop_price(shift: Shift, asked: Asked) {
  for later in 0..24 {
    hour = shift.campus.hour() + later
    is_below = hour < 54 and shift.outlook.expected(hour).price < (asked.stop_price else -1000)
    expect shift.is_below_stop_price(hour) == is_below

    is_asked = is_below and asked.hold_at(hour).load is none
    is_off = shift.plan.orders[later].load == :off
    expect (reason_for(shift, hour, []) is :below_stop_price(_)) == (is_asked and is_off)
    if is_asked { expect is_off != is_stop_unsafe(shift, asked, later) }
  }
}

// When a forecast's cold starts, and how many steps of it there are, added over the buildings.
fn cold_in(shift: Shift, forecast: [Campus]) -> (Int, Int) {
  counts = forecast.map(campus => {
    conditions = shift.plan.brief.conditions[campus.hour() - shift.campus.hour()]
    Site.all.count(site => campus.is_too_cold(site, conditions))
  })

  (counts.find_where(count => count > 0) else counts.size, counts[..counts.size - 1].sum())
}

fn check_flat_out(shift: Shift, asked: Asked) {
  (starts, steps) = cold_in(shift, shift.plan.forecast)
  if asked.is_tripped or steps == 0 { return }

  for supply in 50..=95 by 5 {
    orders = List.filled_by(horizon, later => {
      flat_out = Order { load: :full, supply, boiler: shift.plan.orders[later].boiler }
      asked.hold_at(shift.campus.hour() + later).apply(flat_out)
    })

    (its_start, its_steps) = cold_in(shift, shift.plan.brief.forecast(orders))
    expect its_steps >= steps or its_start < starts
  }
}

fn check(shift: Shift, asked: Asked) {
  now = shift.campus.hour()
  for later, order in shift.plan.orders {
    hold = asked.hold_at(now + later)
    expect shift.plan.brief.holds[later] == hold

    // The page has no button for an open tank, since the plan always leaves it open.
    expect order.tank == (hold.tank else :open)
  }

  check_stop_price(shift, asked)
  check_flat_out(shift, asked)
  expect alert_for(shift) == plain_alert(shift)
  expect next_lit(shift) == plain_next_lit(shift)

  // The proofs don't rule out a panic in what the page asks for.
  refused = refusals(shift.plan)
  for hour in now..now + 24 { _ = reason_for(shift, hour, refused) }
  for hour in now..now + 24 {
    if boiler_reason(shift, hour) is not none and first_heat_in(shift, hour) is :arrives(time) {
      expect shift.campus_at(time - 25).boiler.heat == 0
        and shift.campus_at(time - 24).boiler.heat > 0
    }
  }

  for age in [0, 24, 52] {
    expect journey_of(shift, shift.campus.time - age).to_buildings >= 0
  }
}

fn play(scenario: Scenario, turns: [(Action, Steps)], from_hour: Int = 6) {
  var shift = left_alone_until(from_hour, scenario), asked = Asked {}
  for (action, steps) in turns {
    match action {
      :set(later, hours, setting) => {
        from = shift.campus.hour() + later
        span = Span { from, until: from + hours }
        shift.obey(:set(span, setting))
        asked.settings.push((span, setting))
      }
      :stop_below(price) => {
        shift.obey(:stop_below(price))
        asked.stop_price = price
      }
      :trip => {
        shift.obey(:trip)
        asked.is_tripped = true
      }
      :reset => {
        shift.obey(:reset)
        asked.is_tripped = false
      }
      :announce(surprise) => shift.obey(:announce(surprise))
    }

    check(shift, asked)
    run_for(edit shift, 5m * steps)
    check(shift, asked)
  }
}

test "the plan and the warning follow whatever the operator does" (
  scenario: Scenario,
  turns: Turns,
) {
  set_time_limit(300s)
  play(scenario, turns)
}

test "they follow overlapping overrides, given back in part, through a trip and a cold spell" {
  set_time_limit(120s)
  play(:cold_snap, [
    (:set(0, 12, :tank(:fill_only)), 5), (:set(23, 12, :tank(:shut)), 0), (:trip, 30),
    (:set(0, 3, :supply(50)), 30), (:set(1, 2, :release_all), 7), (:announce(:cold_front), 11),
    (:reset, 30), (:set(0, 12, :tank(none)), 30),
  ])
}

test "they follow a stop price through cold, the boiler, overrides and news" {
  set_time_limit(300s)
  play(each(Scenario.winter, Scenario.cold_snap), [
    (:stop_below(60), 5), (:set(6, 12, :load(:off)), 30), (:set(2, 2, :load(:half)), 30),
    (:set(0, 12, :supply(50)), 30), (:announce(:price_spike), 7), (:trip, 30), (:reset, 30),
    (:stop_below(30), 11), (:stop_below(none), 0),
  ])
}

test "they follow overrides only until Wed 06:00, and a trip for as long as it lasts" {
  set_time_limit(120s)
  play(
    :winter,
    [
      (:set(0, 12, :load(:off)), 5), (:set(3, 2, :supply(95)), 7), (:set(8, 12, :boiler(:on)), 0),
      (:trip, 13), (:reset, 0), (:set(0, 12, :tank(:shut)), 11),
    ],
    from_hour: 50,
  )
}

test "they follow the cold that a long trip leaves behind" {
  set_time_limit(120s)
  (scenario, from, hours) =
    each((Scenario.winter, 30, 10), (Scenario.winter, 10, 18), (Scenario.cold_snap, 12, 14))
  var shift = left_alone_until(from, scenario)
  shift.obey(:trip)
  run_for(edit shift, 1h * hours)
  shift.obey(:reset)
  for _ in 0..6 {
    check(shift, Asked {})
    run_for(edit shift, 1h)
  }
}
