// The page's state: the shift that's being played, and the clock that drives it.
import router
import worker
import widgets/dialog
import ./rules/contest { Contest }
import ./rules/desk { Span }
import ./rules/outlook { Surprise }
import ./rules/pipe { slug_count }
import ./rules/reasons
import ./rules/results { Results }
import ./rules/scenario { Scenario }
import ./rules/shift { Command }
import ./rules/units { steps_an_hour }

pub table Speed | label: Str | steps_a_second: F64 {
  slow          | "10 min/s" | 2.0
  brisk         | "30 min/s" | 6.0
  fast          | "2 h/s"    | 24.0
}

pub var contest = Contest(:winter)
pub var is_running = false
pub var is_report_open = false
pub var is_help_open = false
pub var speed = Speed.slow

// None until the shift is over and its next day has been played out.
pub var results: Results? = none

// How far the water has slid toward its next place, from 0 to 1. Only the picture uses it.
pub var glide = 0.0

// The hour that was chosen on the timeline, or none for the present one, and how many hours from
// then the controls apply to.
var picked_hour: Size? = none
pub var span_length: Size = 3

// The slug that's being followed, by the time at which it left the plant.
pub var followed: Size? = none

pub live shift = @contest.shift
pub live now = @shift.campus.time
pub live hour = @shift.campus.hour()
pub live conditions = @shift.conditions_at(@hour)

pub live refusals = reasons.refusals(@shift.plan)

// Once the clock reaches the hour that was picked, the controls move along with it.
live span_start = max(@picked_hour else 0, @hour)
pub live span = Span { from: @span_start, until: @span_start + @span_length }

pub fn pick_hour(chosen: Size) { @picked_hour = chosen }

pub fn set_span_length(hours: Size) { @span_length = hours }

pub fn follow(left_at: Size?) { @followed = left_at }

// Moves on to the slug that's so many places farther round the main, or else starts at the newest.
pub fn follow_along(places: Int) {
  left_at = @followed else return follow(@now)
  follow(@now - (@now - left_at + places).floor_mod(slug_count))
}

pub fn obey(command: Command) { @contest.obey(command) }

pub fn toggle_trip() {
  obey(if @shift.desk.is_tripped { :reset } else { :trip })
}

// Nothing is saved, so a shift in which the operator has done something isn't ended without asking.
live has_work_to_lose = not @shift.is_over()
  and (@contest.has_intervened() or Surprise.all.any(surprise => @shift.outlook.has(surprise)))

task guard_reload {
  run while @has_work_to_lose

  await router.ask_before_leaving("Leave, and lose this shift?")
}

pub action start_over(scenario: Scenario) {
  skip if running

  if @has_work_to_lose {
    is_sure = await dialog.confirm(
      "Give up this shift?",
      detail: "{scenario.title} will start from Monday morning, and what you've done here will be lost.",
      accept: "Give it up",
      decline: "Keep playing",
      is_destructive: true,
    )
    if not is_sure { return }
  }

  @contest = Contest(scenario)
  @results = none
  @picked_hour = none
  @followed = none
  @is_report_open = false
  @is_running = false
  @glide = 0.0
}

pub fn toggle_running() { @is_running = not @is_running and not @shift.is_over() }

pub fn show_report(is_open: Bool) { @is_report_open = is_open }

pub fn show_help(is_open: Bool) { @is_help_open = is_open }

pub fn set_speed(chosen: Speed) { @speed = chosen }

pub fn skip_an_hour() {
  for _ in 0..steps_an_hour { step() }
}

fn step() {
  @contest.advance()
  if @contest.shift.is_over() {
    @is_running = false
    @is_report_open = true
    @glide = 0.0
  }
}

task run_clock {
  run while @is_running and not @is_help_open and not start_over.running

  var last_frame = await Window.next_frame()
  loop {
    frame = await Window.next_frame()

    // A hidden tab gets no frames, so a long gap counts as a short one.
    @glide += min(frame - last_frame, 250.0) / 1000.0 * @speed.steps_a_second
    last_frame = frame
    while @glide >= 1.0 {
      @glide -= 1.0
      step()
    }
  }
}

// The next day takes seconds of planning, which would freeze the page.
task play_next_day {
  run while @shift.is_over()

  ended = @contest
  @results = (await worker.run(() => ended.results())) else ended.results()
}
