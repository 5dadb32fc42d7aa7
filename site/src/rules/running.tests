// Runs the clock for the tests. Hours count from Monday's midnight.
import ./contest { Contest }
import ./scenario { Scenario }
import ./shift { Shift }

pub const wednesday = 2 * 24 + 6

pub trait Clocked {
  present_hour(self) -> Int
  tick(edit self)
}

pub Shift is Clocked {
  fn present_hour(self) -> Int { @campus.hour() }
  fn tick(edit self) { @advance() }
}

pub Contest is Clocked {
  fn present_hour(self) -> Int { @shift.campus.hour() }
  fn tick(edit self) { @advance() }
}

pub fn run_for<T: Clocked>(edit run: T, time: Duration) {
  for _ in 0..time.ms() / 5m.ms() { run.tick() }
}

pub fn run_to<T: Clocked>(edit run: T, hour: Int) {
  while run.present_hour() < hour { run.tick() }
}

pub fn finish<T: Clocked>(edit run: T) { run_to(edit run, wednesday) }

pub fn left_alone_until(hour: Int, scenario: Scenario) -> Shift {
  var shift = Shift(scenario)
  run_to(edit shift, hour)
  shift
}
