// How a shift is judged. A shift can borrow from the hours after it, by leaving the tank empty and
// the rooms cooling, so each run answers for the next day too.
import ./campus { Campus }
import ./plant { value_of }
import ./shift { wednesday_at_six }
import ./units { Money, dollar, steps_an_hour }

pub const next_day_steps = 24 * steps_an_hour

// One way of running the plant, at Wed 06:00 and at Thu 06:00. Both campuses' books count from the
// start of the shift.
pub data Run { handed_over: Campus, a_day_later: Campus }
  where handed_over.time == wednesday_at_six * 12
    and a_day_later.time == (wednesday_at_six + 24) * 12

pub fn Run.next_day_cost(self) -> Money { @a_day_later.bill.net() - @handed_over.bill.net() }

pub fn Run.next_day_cold(self) -> Int { @a_day_later.cold_steps() - @handed_over.cold_steps() }

// Both net costs, less what the change in stored heat over all three days is worth.
pub fn Run.final_cost(self) -> Money { @a_day_later.bill.net() - value_of(@a_day_later.stored()) }

// `own` is none if the operator never touched a control.
pub data Results { own: Run?, plan_alone: Run, routine: Run }

// How much longer one run left people cold than another did, and how much of that was in the next
// day. That part can be negative, or more than the whole.
pub data ColdGap { steps: Int, next_day: Int }

fn ColdGap.reversed(self) -> ColdGap { ColdGap { steps: -@steps, next_day: -@next_day } }

pub type Verdict =
  | unaided(saving: Money)
  | unaided_dearer(extra: Money, spared: ColdGap?)
  | unaided_colder(ColdGap)
  | colder(ColdGap)
  | warmer(ColdGap)
  | cheaper(saving: Money)
  | dearer(extra: Money)
  | level

pub fn Results.verdict(self) -> Verdict {
  // Each verdict's figure is the real difference, in cold time first and then in final cost.
  spec judged = @own else @plan_alone
  spec yardstick = if @own is none { @routine } else { @plan_alone }
  spec extra_cold = judged.a_day_later.cold_steps() - yardstick.a_day_later.cold_steps()
  spec extra_cost = judged.final_cost() - yardstick.final_cost()
  claim (result is :unaided(_) | :unaided_dearer(_, _) | :unaided_colder(_)) == (@own is none)
  claim match result {
    :unaided(saving) => saving == -extra_cost >= 0
    :unaided_dearer(extra, none) => extra == extra_cost > 0 and extra_cold == 0
    :unaided_dearer(extra, some(gap)) =>
      extra == extra_cost > 0 and is_colder_by(gap, yardstick, judged)
    :unaided_colder(gap) | :colder(gap) => is_colder_by(gap, judged, yardstick)
    :warmer(gap) => is_colder_by(gap, yardstick, judged)
    :cheaper(saving) => extra_cold == 0 and saving == -extra_cost >= 1000
    :dearer(extra) => extra_cold == 0 and extra == extra_cost >= 1000
    :level => extra_cold == 0 and -1000 < extra_cost < 1000
  }

  // Whoever ran the plant, no verdict is about money if people were left colder by Thu 06:00.
  claim if result is :unaided(_) | :unaided_dearer(_, _) | :cheaper(_) | :dearer(_) | :level {
    extra_cold <= 0
  }

  own = @own else return judge_unaided(
    cold_gap(@plan_alone, @routine),
    @plan_alone.final_cost() - @routine.final_cost(),
  )
  judge(cold_gap(own, @plan_alone), own.final_cost() - @plan_alone.final_cost())
}

spec fn is_colder_by(gap: ColdGap, colder: Run, warmer: Run) -> Bool {
  in_shift = colder.handed_over.cold_steps() - warmer.handed_over.cold_steps()
  gap.steps == colder.a_day_later.cold_steps() - warmer.a_day_later.cold_steps() > 0
    and gap.next_day == gap.steps - in_shift
}

fn cold_gap(run: Run, other: Run) -> ColdGap {
  ColdGap {
    steps: run.a_day_later.cold_steps() - other.a_day_later.cold_steps(),
    next_day: run.next_day_cold() - other.next_day_cold(),
  }
}

// Warmth comes first, so no saving makes up for colder rooms.
fn judge(gap: ColdGap, extra_cost: Money) -> Verdict {
  if gap.steps > 0 { return :colder(gap) }
  if gap.steps < 0 { return :warmer(gap.reversed()) }
  if extra_cost.abs() < dollar { return :level }
  if extra_cost < 0 { :cheaper(-extra_cost) } else { :dearer(extra_cost) }
}

// Oil can make the plan dearer than never stopping, and that's no saving.
fn judge_unaided(gap: ColdGap, extra_cost: Money) -> Verdict {
  if gap.steps > 0 { return :unaided_colder(gap) }
  if extra_cost <= 0 { return :unaided(-extra_cost) }
  :unaided_dearer(extra_cost, if gap.steps < 0 { gap.reversed() } else { none })
}
