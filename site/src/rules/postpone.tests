// When the generator is stopped for longer than the stored heat can last, somebody will be cold.
// This checks, with the boiler held Off, that it's never for want of heat that was there to be
// sent.
import ./campus { Campus }
import ./desk { Span }
import ./outlook { Outlook }
import ./plant { Supply }
import ./samples { no_boiler }
import ./scenario { Scenario }
import ./shift { Shift }

type Stop = trip | override
type StepOfFirstDay = Int where 0 <= it < 288

fn is_anyone_cold(campus: Campus, outlook: Outlook) -> Bool {
  campus.has_cold_building(outlook.actual(campus.hour()))
}

// When the first person would really be cold, if the plant sent `supply` with no generator.
fn lasts_until(take campus: Campus, outlook: Outlook, supply: Supply) -> Int {
  while not is_anyone_cold(campus, outlook) {
    campus.advance(Order { load: :off, supply }, outlook.actual(campus.hour()))
  }

  campus.time
}

test "nobody is cold while the tank holds heat that would have kept everyone warm" (
  scenario: Scenario,
  steps: StepOfFirstDay,
  stop: Stop,
) {
  set_time_limit(300s)
  var shift = Shift(scenario)
  for _ in 0..steps { shift.advance() }
  start = copy shift.campus
  shift.obey(no_boiler)
  shift.obey(match stop {
    :trip => :trip
    :override => :set(Span { from: start.hour(), until: start.hour() + 24 }, :load(:off))
  })

  while not is_anyone_cold(shift.campus, shift.outlook) { shift.advance() }
  for supply in lowest_supply..=highest_supply {
    missed = lasts_until(start, shift.outlook, supply) - shift.campus.time
    expect shift.campus.tank == 0 or missed <= 0

    // Squandering the tank is no way out. Hindsight about the weather is worth less than an hour.
    expect missed < 12
  }
}
