// The title, the clock, and the controls that move time.
import icons { Icon }
import ../console { Speed }
import ../rules/scenario { Scenario }
import ./words

pub view TopBar() {
  live scenario = console.shift.outlook.scenario
  live is_over = console.shift.is_over()

  <header>
    <h1><Icon name={icons.flame}/>"Heat Sent Hours Ahead"</h1>
    <div class="transport">
      <p class="clock" role="timer">{words.day_and_clock(console.now)}</p>
      if @is_over {
        <button class="primary run" on.click={console.show_report(true)}>"Report"</button>
      } else {
        <button class="primary run" on.click={console.toggle_running()}>
          if console.is_running {
            <Icon name={icons.pause}/>"Pause"
          } else {
            <Icon name={icons.play}/>"Run"
          }
        </button>
      }
      <button disabled={@is_over} on.click={console.skip_an_hour()}>"+1 hour"</button>
      <div class="segmented" role="group" aria-label="Speed">
        for speed in Speed.all {
          <button aria-pressed={console.speed == speed} on.click={console.set_speed(speed)}>
            {speed.label}
          </button>
        }
      </div>
    </div>
    <div class="setup">
      <select aria-label="Scenario" value={@scenario} on.change={console.start_over(value)}>
        for choice in Scenario.all { <option value={choice.name}>{choice.title}</option> }
      </select>
      <button
        class="ghost icon"
        aria-label="Start over"
        data-tip="Start over"
        on.click={console.start_over(@scenario)}
      >
        <Icon name={icons.rotate_ccw}/>
      </button>
      <button class="ghost" on.click={console.show_help(true)}>
        <Icon name={icons.circle_question_mark}/>"How it works"
      </button>
    </div>
  </header>
}
