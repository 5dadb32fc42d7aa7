// The operator's controls: overrides for the chosen hours, and the trip.
import icons { Icon }
import ../console
import ../rules/boiler { Burner }
import ../rules/desk { Setting, Span }
import ../rules/plant { Load, Supply, TankValve }
import ../rules/shift { end_hour }
import ./plots
import ./words

const supplies: List<Supply> = [50, 60, 70, 80, 90, 95]
const span_lengths = [1, 2, 3, 4, 6, 8, 12]

pub view Controls() {
  live is_too_late = console.span.from >= end_hour

  <section class="panel" aria-label="Override">
    <h2>"Override"</h2>
    <fieldset disabled={console.shift.is_over()}>
      <Hours/>
      if @is_too_late {
        <p class="too-late">
          "Overrides end with the shift, at Wed 06:00. You can read the orders for later hours, but not override them."
        </p>
      }
      <fieldset class="settings" disabled={@is_too_late}><Settings/></fieldset>
      <Trip/>
      <Overrides/>
    </fieldset>
  </section>
}

view Hours() {
  live hours_ahead = plots.hour_count - plots.hours_behind

  <div class="when">
    <label>
      "From"
      <select value={console.span.from} on.change={console.pick_hour(value)}>
        for hour in console.hour..console.hour + @hours_ahead {
          <option value={hour}>
            if hour == console.hour { "Now" } else { "{words.day(hour)} {words.on_the_hour(hour)}" }
          </option>
        }
      </select>
    </label>
    <label>
      "For"
      <select value={console.span_length} on.change={console.set_span_length(value)}>
        for length in span_lengths {
          <option value={length}>{length.with_noun("hour", "hours")}</option>
        }
      </select>
    </label>
  </div>
}

// The pressed buttons show the first of the chosen hours, and a press sets all of them.
view Settings() {
  live hold = console.shift.desk.override_at(console.span.from)

  <Choices title="Generator" is_planned={@hold.load is none} release={:load(none)}>
    for load in Load.all {
      <Choice name="Generator" label={load.label} is_on={@hold.load == load} setting={:load(load)}/>
    }
  </Choices>
  <Choices title="Water" unit="°C" is_planned={@hold.supply is none} release={:supply(none)}>
    for supply in supplies {
      <Choice
        name="Water"
        label="{supply}"
        is_on={@hold.supply == supply}
        setting={:supply(supply)}
      />
    }
  </Choices>
  <Choices title="Tank" is_planned={@hold.tank is none} release={:tank(none)}>
    // The plan always leaves the tank open.
    for valve in [TankValve.fill_only, TankValve.shut] {
      <Choice name="Tank" label={valve.label} is_on={@hold.tank == valve} setting={:tank(valve)}/>
    }
  </Choices>
  <Choices title="Boiler" is_planned={@hold.boiler is none} release={:boiler(none)}>
    for burner in Burner.all {
      <Choice
        name="Boiler"
        label={burner.label}
        is_on={@hold.boiler == burner}
        setting={:boiler(burner)}
      />
    }
  </Choices>
}

view Choices(title: Str, unit: Str = "", is_planned: Bool, release: Setting, children: view()) {
  <div class="choices">
    <span>"{title} "<small>{unit}</small></span>
    <div class="segmented" class.by-hand={not is_planned} role="group" aria-label={title}>
      <Choice name={title} label="Plan" is_on={is_planned} setting={release}/>
      children()
    </div>
  </div>
}

view Choice(name: Str, label: Str, is_on: Bool, setting: Setting) {
  <button
    aria-label="{name}: {label}"
    aria-pressed={is_on}
    on.click={console.obey(:set(console.span, setting))}
  >
    {label}
  </button>
}

view Overrides() {
  live coming = Span { from: console.hour, until: console.hour + 48 }
  live overrides = console.shift.desk.overrides_in(@coming)

  if @overrides.is_empty() {
    <p class="hint">
      if console.shift.desk.is_tripped {
        "The generator is tripped."
      } else {
        "The plan has every control."
      }
      " Click the timeline to choose other hours."
    </p>
  }
  <ul class="overrides" tabindex="-1">
    for entry in @overrides key entry.span.until {
      <li>
        <span><b>{words.span(entry.span)}</b>" {words.hold(entry.hold)}"</span>
        <button
          class="ghost icon small"
          aria-label="Give {words.span(entry.span)} back to the plan"
          on.click={console.obey(:set(entry.span, :release_all))}
        >
          <Icon name={icons.x}/>
        </button>
      </li>
    }
  </ul>
}

view Trip() {
  live is_tripped = console.shift.desk.is_tripped

  <button class="trip" class.tripped={@is_tripped} on.click={console.toggle_trip()}>
    <Icon name={icons.power}/>
    if @is_tripped { "Reset the generator" } else { "Trip the generator" }
  </button>
}
