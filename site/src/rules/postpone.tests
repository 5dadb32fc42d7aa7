// When the generator is stopped for longer than the stored heat can last, somebody will be cold.
// This holds the boiler Off, and compares when that is with an operator who knew the real weather
// and sent the best steady water.
import ./campus { Campus }
import ./desk { Span }
import ./outlook { Outlook }
import ./plan { Plan }
import ./plant { Supply, highest_supply, lowest_supply }
import ./running { run_for }
import ./samples { is_anyone_cold, no_boiler }
import ./scenario { Scenario }
import ./shift { Shift }
import ./units { steps_an_hour }

type Stop = trip | override
type StepOfFirstDay = Int where 0 <= it < 288

// When the first person would really be cold, if the plant sent `supply` with no generator.
fn lasts_until(take campus: Campus, outlook: Outlook, supply: Supply) -> Int {
  while not is_anyone_cold(campus, outlook) {
    campus.advance(Order { load: :off, supply }, outlook.actual(campus.hour()))
  }

  campus.time
}

// How much longer the best steady water would keep everyone warm in the worst weather.
fn margin_given_up(plan: Plan) -> Int {
  worst = plan.brief.in_worst_weather()
  cold_starts(worst, put_off_cold(plan.brief, plan.orders)) - cold_starts(worst, plan.orders)
}

fn cold_starts(brief: Brief, orders: [Order]) -> Int {
  first_chill(brief, brief.forecast(orders))?.time else panic("no cold is forecast")
}

test "cold is put off about as long as steady water could, less any margin that an override costs" (
  scenario: Scenario,
  steps: StepOfFirstDay,
  stop: Stop,
) {
  set_time_limit(300s)
  var shift = Shift(scenario)
  run_for(edit shift, 5m * steps)
  start = copy shift.campus
  shift.obey(no_boiler)
  shift.obey(match stop {
    :trip => :trip
    :override => :set(Span { from: start.hour(), until: start.hour() + 24 }, :load(:off))
  })

  // Outside a trip, the plan has to prefer less cold time in its forecast to a margin for the
  // weather. The most that it gives up that way is excused, and in a trip nothing is.
  var excused = 0
  while not is_anyone_cold(shift.campus, shift.outlook) {
    if stop == :override and shift.plan.brief.start.time == shift.campus.time {
      excused = max(excused, margin_given_up(shift.plan))
    }

    shift.advance()
  }

  for supply in lowest_supply..=highest_supply {
    missed = lasts_until(start, shift.outlook, supply) - shift.campus.time

    // Nobody is cold while the tank holds heat that would have kept everyone warm, unless the plan
    // gave up an hour or more. Most overrides give up a little, so excusing those too would
    // leave little to check. The Cold snap stopped at Mon 06:05 does need the excuse.
    expect shift.campus.tank == 0 or missed <= 0 or excused >= steps_an_hour

    // Squandering the tank is no way out. Hindsight about the weather is worth less than an hour.
    expect missed < steps_an_hour + excused
  }
}
