// The operator's shift, and two others that live through the same days for comparison.
import ./campus { Campus }
import ./laws
import ./outlook { Surprise }
import ./results { Results, Run, next_day_steps }
import ./routine { follow_routine }
import ./scenario { Scenario }
import ./shift { Command, Shift, end_hour, has_taken_effect }
import ./units { steps_an_hour }

// `unaided` is the plan with nobody at the controls. Until the operator first changes one, it would
// be the same as `shift`, so it isn't run.
pub type Contest { pub readonly shift: Shift, pub readonly routine: Campus, unaided: Shift? = none }
  // The three are compared at the same moment, and the plan alone feels none of the controls.
  claim @routine.time == @shift.campus.time
  claim if @unaided is some(unaided) {
    unaided.campus.time == @shift.campus.time and unaided.desk.is_untouched()
  } else {
    @shift.desk.is_untouched()
  }
  // The plan alone gets the same weather, prices and classes as the operator.
  claim if @unaided is some(unaided) { identical(unaided.outlook, @shift.outlook) }

pub fn Contest.new(scenario: Scenario) -> Contest {
  shift = Shift(scenario)
  Contest { routine: shift.campus, shift }
}

pub fn Contest.has_intervened(self) -> Bool { @unaided is not none }

pub fn Contest.plan_alone(self) -> read Campus {
  if @unaided is some(unaided) { unaided.campus } else { @shift.campus }
}

pub fn Contest.advance(edit self) {
  // The plant that never stops gets the operator's own weather and classes, surprises and all.
  claim if not old @shift.is_over() {
    laws.warms_rooms(old @shift.outlook.actual(@routine.hour()), old @routine, @routine)
  }

  if not @shift.is_over() { @step() }
}

fn Contest.step(edit self) {
  claim laws.warms_rooms(old @shift.outlook.actual(@routine.hour()), old @routine, @routine)

  follow_routine(edit @routine, @shift.outlook)
  @shift.advance()
  if edit @unaided is some(unaided) { unaided.advance() }
}

pub fn Contest.obey(edit self, command: Command) {
  // Until the shift is over, every command takes effect.
  claim old @shift.is_over() or has_taken_effect(command, old @shift, @shift)

  // One that leaves the controls and the news as they were can't change the plan or the verdict.
  claim if has_same_inputs(old @shift, @shift) { identical(self, old self) }

  if @shift.is_over() or @shift.has_obeyed(command) { return }
  if command is :announce(_) {
    // News is the world's doing, so everyone hears it.
    if edit @unaided is some(unaided) { unaided.obey(command) }
  } else if @unaided is none {
    @unaided = copy @shift
  }

  @shift.obey(command)
}

spec fn has_same_inputs(before: Shift, after: Shift) -> Bool {
  before.desk.is_tripped == after.desk.is_tripped
    and before.desk.stop_price == after.desk.stop_price
    and (every hour: Int {
      before.desk.override_at(hour) == after.desk.override_at(hour)
    })
    and every surprise: Surprise { before.outlook.has(surprise) == after.outlook.has(surprise) }
}

// Plays out the next day on a copy, which takes as long as a day of the shift does.
pub fn Contest.results(self) -> Results {
  require @shift.campus.time == end_hour * steps_an_hour

  // Each run's own shift is reported just as it ended.
  claim result.own?.handed_over == if @has_intervened() { some(@shift.campus) } else { none }
  claim result.plan_alone.handed_over == @plan_alone() and result.routine.handed_over == @routine

  later = @a_day_later()
  own = Run { handed_over: @shift.campus, a_day_later: later.shift.campus }
  Results {
    own: if @has_intervened() { own } else { none },
    plan_alone: Run { handed_over: @plan_alone(), a_day_later: later.plan_alone() },
    routine: Run { handed_over: @routine, a_day_later: later.routine },
  }
}

fn Contest.a_day_later(self) -> Contest {
  // All three go on under the same news, and none of them feels the operator's controls.
  claim result.shift.campus.time == @shift.campus.time + next_day_steps
  claim identical(result.shift.outlook, @shift.outlook) and result.shift.desk.is_untouched()

  var later = copy self
  later.shift.hand_over()
  for steps in 0..next_day_steps {
    invariant later.shift.campus.time == @shift.campus.time + steps

    later.step()
  }

  later
}
