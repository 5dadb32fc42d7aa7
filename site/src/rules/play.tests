// Plays shifts with generated commands, and checks them against a plain list of what was asked.
import ./alert { Alert, alert_for }
import ./boiler_advice { boiler_reason, lighting_in, next_lit }
import ./brief { Hold, horizon }
import ./building { Site }
import ./desk { Setting, Span }
import ./journey { journey_of }
import ./outlook { Surprise }
import ./plan { Chill }
import ./reasons { reason_for, refusals }
import ./scenario { Scenario }
import ./shift { Shift }

// These are as far as the page's controls reach.
type Later = Int where 0 <= it < 24
type Hours = Int where 1 <= it <= 12

type Action = set(Later, Hours, Setting) | trip | reset | announce(Surprise)
type Steps = Int where 0 <= it <= 30
type Turns = List<(Action, Steps)> where 1 <= it.size <= 4

data Asked { settings: List<(Span, Setting)> = [], is_tripped: Bool = false }

fn Asked.hold_at(self, hour: Int) -> Hold {
  var hold = Hold {}
  for (span, setting) in @settings {
    if hour < span.from or hour >= span.until { continue }
    match setting {
      :load(load) => hold.load = load
      :supply(supply) => hold.supply = supply
      :tank(tank) => hold.tank = tank
      :boiler(boiler) => hold.boiler = boiler
      :release_all => hold = Hold {}
    }
  }

  if @is_tripped { hold.load = :off }
  hold
}

// Looks at every building at every moment, from now until the forecast ends.
fn plain_alert(shift: Shift) -> Alert {
  for time in shift.campus.time..(shift.campus.hour() + horizon) * 12 {
    usage = shift.outlook.expected(time / 12).usage
    cold = Site.all.filter(
      site => usage[Int(site)] == :occupied and shift.campus_at(time).temperature(site) < 19_000
    )
    site = cold.first() else continue
    return if time == shift.campus.time {
      :cold_now(cold)
    } else {
      :cold_coming(Chill { site, time })
    }
  }

  :all_warm
}

// Looks for the first step of the forecast that the boiler has only just been On for.
fn plain_next_lit(shift: Shift) -> Int? {
  for time in shift.campus.time..(shift.campus.hour() + horizon) * 12 - 1 {
    boiler = shift.campus_at(time + 1).boiler
    if boiler.steps_on == 1 and boiler.oil > 0 { return time }
  }

  none
}

fn check(shift: Shift, asked: Asked) {
  now = shift.campus.hour()
  for later, order in shift.plan.orders {
    hold = asked.hold_at(now + later)
    expect shift.plan.brief.holds[later] == hold

    // The page has no button for an open tank, since the plan always leaves it open.
    expect order.tank == (hold.tank else :open)
  }

  expect alert_for(shift) == plain_alert(shift)
  expect next_lit(shift) == plain_next_lit(shift)

  // The proofs don't rule out a panic in what the page asks for.
  refused = refusals(shift.plan)
  for hour in now..now + 24 { _ = reason_for(shift, hour, refused) }
  for hour in now..now + 24 {
    if boiler_reason(shift, hour) is not none and lighting_in(shift, hour) is :arrives(time) {
      expect shift.campus_at(time - 25).boiler.heat == 0
        and shift.campus_at(time - 24).boiler.heat > 0
    }
  }

  for age in [0, 24, 52] {
    expect journey_of(shift, shift.campus.time - age).to_buildings >= 0
  }
}

fn play(scenario: Scenario, turns: [(Action, Steps)]) {
  var shift = Shift(scenario), asked = Asked {}
  for (action, steps) in turns {
    match action {
      :set(later, hours, setting) => {
        from = shift.campus.hour() + later
        span = Span { from, until: from + hours }
        shift.obey(:set(span, setting))
        asked.settings.push((span, setting))
      }
      :trip => {
        shift.obey(:trip)
        asked.is_tripped = true
      }
      :reset => {
        shift.obey(:reset)
        asked.is_tripped = false
      }
      :announce(surprise) => shift.obey(:announce(surprise))
    }

    check(shift, asked)
    for _ in 0..steps { shift.advance() }
    check(shift, asked)
  }
}

test "the plan and the warning follow whatever the operator does" (
  scenario: Scenario,
  turns: Turns,
) {
  set_time_limit(300s)
  play(scenario, turns)
}

test "they follow overlapping overrides, given back in part, through a trip and a cold spell" {
  set_time_limit(120s)
  play(:cold_snap, [
    (:set(0, 12, :tank(:fill_only)), 5), (:set(23, 12, :tank(:shut)), 0), (:trip, 30),
    (:set(0, 3, :supply(50)), 30), (:set(1, 2, :release_all), 7), (:announce(:cold_front), 11),
    (:reset, 30), (:set(0, 12, :tank(none)), 30),
  ])
}
