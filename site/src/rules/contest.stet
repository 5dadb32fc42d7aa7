// The operator's shift, and two others that live through the same days for comparison.
import ./campus { Campus }
import ./plant { value_of }
import ./routine { follow_routine }
import ./scenario { Scenario }
import ./shift { Command, Shift }
import ./units { Money, dollar }

// `unaided` is the plan with nobody at the controls. Until the operator first touches one, it would
// be the same as `shift`, so it isn't run.
pub type Contest { pub readonly shift: Shift, pub readonly routine: Campus, unaided: Shift? = none }

pub fn Contest.new(scenario: Scenario) -> Contest {
  shift = Shift(scenario)
  Contest { routine: shift.campus, shift }
}

pub fn Contest.has_intervened(self) -> Bool { @unaided is not none }

pub fn Contest.plan_alone(self) -> read Campus {
  if @unaided is some(unaided) { unaided.campus } else { @shift.campus }
}

pub fn Contest.advance(edit self) {
  if @shift.is_over() { return }
  follow_routine(edit @routine, @shift.outlook)
  @shift.advance()
  if edit @unaided is some(unaided) { unaided.advance() }
}

pub fn Contest.obey(edit self, command: Command) {
  if @shift.is_over() { return }
  if command is :announce(_) {
    // News is the world's doing, so everyone hears it.
    if edit @unaided is some(unaided) { unaided.obey(command) }
  } else if @unaided is none {
    @unaided = copy @shift
  }

  @shift.obey(command)
}

// The bill, less what the change in stored heat is worth, so that draining the tank wins nothing.
pub fn final_cost(campus: Campus) -> Money { campus.bill.net() - value_of(campus.stored()) }

pub type Verdict =
  | unaided(saving: Money)
  | colder(steps: Int)
  | warmer(steps: Int)
  | cheaper(saving: Money)
  | dearer(extra: Money)
  | level

pub fn Contest.verdict(self) -> Verdict {
  if not @has_intervened() {
    return :unaided(final_cost(@routine) - final_cost(@shift.campus))
  }

  judge(
    @shift.campus.cold_steps() - @plan_alone().cold_steps(),
    final_cost(@shift.campus) - final_cost(@plan_alone()),
  )
}

// Warmth comes first, so no saving makes up for colder rooms.
fn judge(extra_cold: Int, extra_cost: Money) -> Verdict {
  if extra_cold > 0 { return :colder(extra_cold) }
  if extra_cold < 0 { return :warmer(-extra_cold) }
  if extra_cost.abs() < dollar { return :level }
  if extra_cost < 0 { :cheaper(-extra_cost) } else { :dearer(extra_cost) }
}
