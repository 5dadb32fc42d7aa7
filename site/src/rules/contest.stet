// The operator's shift, and two others that live through the same days for comparison.
import ./brief { Hold }
import ./campus { Campus }
import ./desk { is_set }
import ./laws
import ./outlook { Surprise }
import ./plant { value_of }
import ./routine { follow_routine }
import ./scenario { Scenario }
import ./shift { Command, Shift }
import ./units { Money, dollar }

// `unaided` is the plan with nobody at the controls. Until the operator first changes one, it would
// be the same as `shift`, so it isn't run.
pub type Contest { pub readonly shift: Shift, pub readonly routine: Campus, unaided: Shift? = none }
  // The three are compared at the same moment, and the plan alone feels none of the controls.
  claim @routine.time == @shift.campus.time
  claim if @unaided is some(unaided) {
    unaided.campus.time == @shift.campus.time and is_untouched(unaided)
  } else {
    is_untouched(@shift)
  }
  // The plan alone gets the same weather, prices and classes as the operator.
  claim if @unaided is some(unaided) { identical(unaided.outlook, @shift.outlook) }

spec fn is_untouched(shift: Shift) -> Bool {
  not shift.desk.is_tripped and every hour: Int { shift.desk.override_at(hour) == Hold {} }
}

pub fn Contest.new(scenario: Scenario) -> Contest {
  shift = Shift(scenario)
  Contest { routine: shift.campus, shift }
}

pub fn Contest.has_intervened(self) -> Bool { @unaided is not none }

pub fn Contest.plan_alone(self) -> read Campus {
  if @unaided is some(unaided) { unaided.campus } else { @shift.campus }
}

pub fn Contest.advance(edit self) {
  // The plant that never stops gets the operator's own weather and classes, surprises and all.
  claim if not old @shift.is_over() {
    laws.warms_rooms(old @shift.outlook.actual(@routine.hour()), old @routine, @routine)
  }

  if @shift.is_over() { return }
  follow_routine(edit @routine, @shift.outlook)
  @shift.advance()
  if edit @unaided is some(unaided) { unaided.advance() }
}

pub fn Contest.obey(edit self, command: Command) {
  // Until the shift is over, every command takes effect.
  claim old @shift.is_over() or match command {
    :set(span, setting) => is_set(
      setting,
      max(span.from, @shift.campus.hour()),
      span.until,
      old @shift.desk,
      @shift.desk,
    )
    :trip => @shift.desk.is_tripped
    :reset => not @shift.desk.is_tripped
    :announce(surprise) => @shift.outlook.has(surprise)
  }

  // One that leaves the controls and the news as they were can't change the plan or the verdict.
  claim if has_same_inputs(old @shift, @shift) { identical(self, old self) }

  if @shift.is_over() or @shift.has_obeyed(command) { return }
  if command is :announce(_) {
    // News is the world's doing, so everyone hears it.
    if edit @unaided is some(unaided) { unaided.obey(command) }
  } else if @unaided is none {
    @unaided = copy @shift
  }

  @shift.obey(command)
}

spec fn has_same_inputs(before: Shift, after: Shift) -> Bool {
  before.desk.is_tripped == after.desk.is_tripped
    and (every hour: Int {
      before.desk.override_at(hour) == after.desk.override_at(hour)
    })
    and every surprise: Surprise { before.outlook.has(surprise) == after.outlook.has(surprise) }
}

// The bill, less what the change in stored heat is worth. Heat costs more than that to make at
// night, so running the store down at the end still pays. README.md asks the owner about it.
pub fn final_cost(campus: Campus) -> Money { campus.bill.net() - value_of(campus.stored()) }

pub type Verdict =
  | unaided(saving: Money)
  | unaided_colder(steps: Int)
  | colder(steps: Int)
  | warmer(steps: Int)
  | cheaper(saving: Money)
  | dearer(extra: Money)
  | level

pub fn Contest.verdict(self) -> Verdict {
  // Each verdict's figure is the real difference, in cold time first and then in final cost.
  spec own = @shift.campus
  spec alone = if @unaided is some(unaided) { unaided.campus } else { own }
  spec extra_cold = own.cold_steps() - alone.cold_steps()
  spec extra_cost = final_cost(own) - final_cost(alone)
  claim (result is :unaided(_) | :unaided_colder(_)) == (@unaided is none)
  claim match result {
    :unaided(saving) => saving == final_cost(@routine) - final_cost(own)
    :unaided_colder(steps) => steps == own.cold_steps() - @routine.cold_steps() > 0
    :colder(steps) => steps == extra_cold > 0
    :warmer(steps) => steps == -extra_cold > 0
    :cheaper(saving) => extra_cold == 0 and saving == -extra_cost >= 1000
    :dearer(extra) => extra_cold == 0 and extra == extra_cost >= 1000
    :level => extra_cold == 0 and -1000 < extra_cost < 1000
  }

  // Whoever ran the plant, no verdict is about money if people were left colder.
  spec yardstick = if @unaided is some(unaided) { unaided.campus } else { @routine }
  claim if result is :unaided(_) | :cheaper(_) | :dearer(_) | :level {
    own.cold_steps() <= yardstick.cold_steps()
  }

  if not @has_intervened() {
    longer = @shift.campus.cold_steps() - @routine.cold_steps()
    if longer > 0 { return :unaided_colder(longer) }
    return :unaided(final_cost(@routine) - final_cost(@shift.campus))
  }

  judge(
    @shift.campus.cold_steps() - @plan_alone().cold_steps(),
    final_cost(@shift.campus) - final_cost(@plan_alone()),
  )
}

// Warmth comes first, so no saving makes up for colder rooms.
fn judge(extra_cold: Int, extra_cost: Money) -> Verdict {
  if extra_cold > 0 { return :colder(extra_cold) }
  if extra_cold < 0 { return :warmer(-extra_cold) }
  if extra_cost.abs() < dollar { return :level }
  if extra_cost < 0 { :cheaper(-extra_cost) } else { :dearer(extra_cost) }
}
