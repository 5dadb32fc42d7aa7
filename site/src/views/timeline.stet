// The plan, hour by hour: what it was given, what it orders, and where that heat goes.
import ../console
import ../rules/boiler { Burner, boiler_heat }
import ../rules/brief { Hold }
import ../rules/building { Site }
import ../rules/campus { Campus, Conditions }
import ../rules/desk { StopPrice }
import ../rules/journey { mean_sent }
import ../rules/plant { Load, break_even_price, tank_capacity }
import ../rules/units { steps_an_hour }
import ./color
import ./plots { hour_count, map_depth, step_count }
import ./words

const stop_prices: List<StopPrice> = [0, 5, 10, 15, 20, 25, 30, 35, 40, 45, 50, 55, 60]

// One column. `load` and `burner` are those of the hour's last step, and `has_oil` is about its
// start.
data Column {
  key hour: Size,
  conditions: Conditions,
  is_below_stop_price: Bool,
  hold: Hold,
  load: Load,
  burner: Burner,
  has_oil: Bool,
  sent: Int,
}

live columns = List.filled_by(hour_count, at => column_for(plots.first_hour(console.shift) + at))

fn column_for(hour: Size) -> Column {
  campus = console.shift.campus_at((hour + 1) * steps_an_hour)
  Column {
    hour,
    conditions: console.shift.conditions_at(hour),
    is_below_stop_price: hour >= console.hour and console.shift.is_below_stop_price(hour),
    hold: console.shift.desk.override_at(hour),
    load: campus.load,
    burner: if campus.boiler.steps_on > 0 { :on } else { :off },
    has_oil: console.shift.campus_at(hour * steps_an_hour).boiler.oil > 0,
    sent: mean_sent(console.shift, hour),
  }
}

pub view Timeline() {
  live elapsed = F64(console.now - plots.first_step(console.shift)) + console.glide

  <section class="panel timeline" aria-label="The plan">
    <header>
      <h2>"The plan"</h2>
      <StopBelow/>
      <ul class="legend">
        <li><i class="key pays"></i>"Power pays for its gas"</li>
        <li><i class="key below"></i>"Below your stop price"</li>
        <li><i class="key refused"></i>"Too cold to stop"</li>
        <li><i class="key by-hand"></i>"Your override"</li>
        <li><i class="key in-use"></i>"Building in use"</li>
        <li><i class="key too-cold"></i>"Below 19 °C"</li>
      </ul>
    </header>
    <div class="scroller">
      <div class="chart">
        <Hours/>
        <Weather/>
        <Prices/>
        <Generator/>
        <Boiler/>
        <TankLevel/>
        <Supply/>
        <HeatMap/>
        <div class="overlay">
          <HourButtons/>
          <div class="past" style.width="{100.0 * @elapsed / F64(step_count)}%"></div>
        </div>
      </div>
    </div>
  </section>
}

view StopBelow() {
  <div class="stop-below">
    <label>
      "Stop below"
      <select
        value={console.shift.desk.stop_price}
        disabled={console.shift.is_over()}
        on.change={console.obey(:stop_below(value))}
      >
        <option value="">"None"</option>
        for price in stop_prices { <option value={price}>"${price}"</option> }
      </select>
    </label>
    <small>"a megawatt-hour"</small>
  </div>
}

// These cover the chart, to choose where an override starts. The From list does that for a
// keyboard.
view HourButtons() {
  for column in @columns {
    <button
      class="plain hour"
      class.chosen={console.span.has(column.hour)}
      tabindex="-1"
      aria-label="Choose {words.day(column.hour)} {words.on_the_hour(column.hour)}"
      disabled={column.hour < console.hour}
      on.click={console.pick_hour(column.hour)}
    ></button>
  }
}

view Lane(title: Str, unit: Str = "", children: view(), ...div) {
  <div class="title">"{title} "<small>{unit}</small></div>
  <div class="lane" ...>children()</div>
}

view Hours() {
  <Lane title="" class="hours">
    for column in @columns {
      <span class.midnight={column.hour % 24 == 0}>
        if column.hour % 24 == 0 {
          {words.day(column.hour)}
        } else {
          {(column.hour % 24).zero_pad(2)}
        }
      </span>
    }
  </Lane>
}

view Weather() {
  <Lane title="Outside" unit="°C" class="weather">
    for column in @columns { <span>{words.degrees(column.conditions.outside)}</span> }
  </Lane>
}

view Prices() {
  live dearest = max(@columns.map(column => column.conditions.price).max() else 0, 200)

  <Lane title="Power" unit="$/MWh" class="prices">
    for column in @columns {
      price = column.conditions.price
      <span
        class.pays={price >= break_even_price}
        class.negative={price < 0}
        class.below={column.is_below_stop_price}
      >
        {words.whole(price)}
        <i style.height="{30 * max(price, 0) / @dearest}px"></i>
      </span>
    }
  </Lane>
}

view Generator() {
  <Lane title="Generator" class="loads">
    <Area path={plots.area(console.shift, campus => 100 * campus.load.heat / Load.full.heat)}/>
    for column in @columns {
      <span
        class.off={column.load == :off}
        class.refused={console.refusals.any(refusal => refusal.span.has(column.hour))}
        class.held={column.hold.load is not none}
      >
        {column.load.label}
      </span>
    }
  </Lane>
}

view Boiler() {
  <Lane title="Boiler" class="burners">
    <Area path={plots.area(console.shift, campus => 100 * campus.boiler.heat / boiler_heat)}/>
    for column in @columns {
      <span
        class.off={column.burner == :off or not column.has_oil}
        class.held={column.hold.boiler is not none}
      >
        if column.has_oil { {column.burner.label} } else { "Out" }
      </span>
    }
  </Lane>
}

view TankLevel() {
  <Lane title="Tank" unit="0–30 MWh" class="tank">
    <Area path={plots.area(console.shift, campus => 100 * campus.tank / tank_capacity)}/>
    for column in @columns { <span class.held={column.hold.tank is not none}></span> }
  </Lane>
}

view Area(path: Str) {
  <svg viewBox="0 0 {step_count} 100" preserveAspectRatio="none" aria-hidden="true">
    <path class="area" d={path}/>
  </svg>
}

view Supply() {
  <Lane title="Water sent" unit="°C" class="supply">
    for column in @columns {
      paint = color.of_water(column.sent)
      <span
        class.bright={color.is_bright(column.sent)}
        class.held={column.hold.supply is not none}
        style.background-color="rgb({paint.red} {paint.green} {paint.blue})"
      >
        {words.degrees(column.sent)}
      </span>
    }
  </Lane>
}

view HeatMap() {
  <div class="sites">
    for site in Site.all {
      <span style.top="{100 * site.delay / map_depth}%">{site.title}</span>
    }
  </div>
  <div class="lane heat-map">
    <svg
      viewBox="0 0 {step_count} {map_depth}"
      preserveAspectRatio="none"
      role="img"
      aria-label="The water's temperature along the main. Each change slants to the right, reaching North Dorm two hours after it's sent."
    >
      for band in plots.heat_map(console.shift) {
        paint = color.of_water(band.temperature)
        <path class="band" d={band.path} fill="rgb({paint.red} {paint.green} {paint.blue})"/>
      }
      for site in Site.all {
        <path class="in-use" data-site={site.name} d={plots.occupied_strokes(console.shift, site)}/>
        <path class="too-cold" data-site={site.name} d={plots.cold_strokes(console.shift, site)}/>
      }
    </svg>
  </div>
}
