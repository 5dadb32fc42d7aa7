// The operator's shift, and two others that live through the same days for comparison.
import ./campus { Campus }
import ./routine { follow_routine }
import ./scenario { Scenario }
import ./shift { Command, Shift }

// `unaided` is the plan with nobody at the controls. Until the operator first touches one, it would
// be the same as `shift`, so it isn't run.
pub type Contest { pub readonly shift: Shift, pub readonly routine: Campus, unaided: Shift? = none }

pub fn Contest.new(scenario: Scenario) -> Contest {
  shift = Shift(scenario)
  Contest { routine: shift.campus, shift }
}

pub fn Contest.has_intervened(self) -> Bool { @unaided is not none }

pub fn Contest.plan_alone(self) -> read Campus {
  if @unaided is some(unaided) { unaided.campus } else { @shift.campus }
}

pub fn Contest.advance(edit self) {
  if @shift.is_over() { return }
  follow_routine(edit @routine, @shift.outlook)
  @shift.advance()
  if edit @unaided is some(unaided) { unaided.advance() }
}

pub fn Contest.obey(edit self, command: Command) {
  if @shift.is_over() { return }
  if command is :announce(_) {
    // News is the world's doing, so everyone hears it.
    if edit @unaided is some(unaided) { unaided.obey(command) }
  } else if @unaided is none {
    @unaided = copy @shift
  }

  @shift.obey(command)
}
