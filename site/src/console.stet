// The page's state: the shift that's being played, and the clock that drives it.
import ./rules/scenario { Scenario }
import ./rules/shift { Shift }
import ./rules/units { steps_an_hour }

pub table Speed | label: Str | steps_a_second: F64 {
  slow          | "10 min/s" | 2.0
  brisk         | "30 min/s" | 6.0
  fast          | "2 h/s"    | 24.0
}

pub var shift = Shift(:winter)
pub var is_running = false
pub var speed = Speed.slow

// How far the water has slid toward its next place, from 0 to 1. Only the picture uses it.
pub var glide = 0.0

pub live now = @shift.campus.time
pub live hour = @shift.campus.hour()
pub live conditions = @shift.conditions_at(@hour)

pub fn start_over(scenario: Scenario) {
  @shift = Shift(scenario)
  @is_running = false
  @glide = 0.0
}

pub fn toggle_running() { @is_running = not @is_running and not @shift.is_over() }

pub fn set_speed(chosen: Speed) { @speed = chosen }

pub fn skip_an_hour() {
  for _ in 0..steps_an_hour { step() }
}

fn step() {
  if @shift.is_over() { return }
  @shift.advance()
  if @shift.is_over() {
    @is_running = false
    @glide = 0.0
  }
}

task run_clock {
  run while @is_running

  var last_frame = await Window.next_frame()
  loop {
    frame = await Window.next_frame()

    // A hidden tab gets no frames, so a long gap counts as a short one.
    @glide += min(frame - last_frame, 250.0) / 1000.0 * @speed.steps_a_second
    last_frame = frame
    while @glide >= 1.0 {
      @glide -= 1.0
      step()
    }
  }
}
