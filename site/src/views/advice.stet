// What the plan orders for the chosen hour, why, and whether anyone is going to be cold.
import icons { Icon }
import ../console
import ../rules/boiler_advice {
  BoilerReason, FirstHeat, boiler_reason, first_heat_in, next_lit, oil_runs_out,
}
import ../rules/cold { Chill }
import ../rules/desk { StopPrice }
import ../rules/journey { Departure, departure_of }
import ../rules/plant { Load, Order, break_even_price, hourly_margin }
import ../rules/reasons { Reason, Refusal, reason_for }
import ../rules/shift { Shift }
import ../rules/stop_price { Obstacle }
import ../rules/units { Heat, degree, steps_an_hour }
import ./warning { Warning }
import ./words

pub view Advice() {
  live hour = console.span.from
  live order = console.shift.plan.orders[@hour - console.hour]
  live start = console.shift.campus_at(max(@hour * steps_an_hour, console.now))
  live end = console.shift.campus_at((@hour + 1) * steps_an_hour)
  live reason = reason_for(console.shift, @hour, console.refusals)
  live why_lit = boiler_reason(console.shift, @hour)

  // Whether the forecast counts on the boiler from this hour on.
  live has_boiler = @start.boiler.oil > 0
    and console.shift.plan.orders[@hour - console.hour..].any(later => later.boiler == :on)

  <section class="panel advice" aria-label="Orders">
    <h2>"Orders for {words.period(@start.time, @end.time)}"</h2>
    <p class="headline">{headline(@order.load, @reason)}</p>
    <p class="why" class.refused={@reason is :refused(_) | :despite_stop_price(_, _)}>
      {explanation(
        @reason,
        @order.load,
        console.shift.conditions_at(@hour).price,
        console.now,
        has_boiler: @has_boiler,
      )}
    </p>
    <p class="detail water">
      <Icon name={icons.thermometer}/>
      <span>
        {water_order(
          @order,
          departure_of(console.shift, @start.time + 1),
          departure_of(console.shift, @end.time),
        )}
      </span>
    </p>
    <p class="detail charge">
      <Icon name={icons.cylinder}/>
      <span>{tank_order(@start.tank, @end.tank)}</span>
    </p>
    if @why_lit is some(why_lit) {
      <p class="detail lit">
        <Icon name={icons.flame}/>
        <span>
          {boiler_order(why_lit, console.now) + first_heat(first_heat_in(console.shift, @hour))}
        </span>
      </p>
    }
    <BoilerOutlook/>
    <Warning/>
  </section>
}

table headline(load: Load, reason: Reason) -> Str {
  _     | :tripped => "Generator tripped"
  :off  | _        => "Stop the generator"
  :half | _        => "Run at half load"
  :full | _        => "Run flat out"
}

fn explanation(reason: Reason, load: Load, price: Int, now: Int, has_boiler: Bool = false) -> Text {
  margin = hourly_margin(load, price)
  cover = if has_boiler { "Stored heat and your boiler hours cover" } else { "Stored heat covers" }
  match reason {
    :tripped if has_boiler => "The campus lives on stored heat and the boiler until you reset it."
    :tripped => "The campus lives on stored heat until you reset it."
    :overridden => "That's your override, and the plan works round it."
    :below_stop_price(limit) => "{below_stop_price(price, limit)}."
    :despite_stop_price(limit, obstacle) =>
      "{below_stop_price(price, limit)}, but {why_not_stop(obstacle, now)}."
    :stored_heat_lasts => "Power fetches {words.dollars(price * 1000)}, and needs ${break_even_price} to pay for its gas. {cover} the stop."
    :not_worth_running => "Power fetches ${price}, which pays for its gas, but the plan found no gain in running. {cover} the stop."
    :power_pays =>
      "Power fetches ${price}, which earns {words.dollars(margin)} an hour. The heat comes free."
    :cold_anyway(chill) => "{chill.site.title} is forecast to be too cold at {words.day_and_clock(chill.time)}, so the plan won't stop before then."
    :refused(refusal) => refused_stop(refusal, now)
    :heat_is_wanted => "That loses {words.dollars(-margin)} an hour at this price, but makes heat for now and for later."
  }
}

fn below_stop_price(price: Int, limit: StopPrice) -> Text {
  "Power fetches {words.dollars(price * 1000)}, below your stop price of ${limit}"
}

fn why_not_stop(obstacle: Obstacle, now: Int) -> Text {
  match obstacle {
    :boiler_hours => "the plan won't stop until its boiler hours are over"
    :cold(chill) => "if this plan stopped here, {would_be_cold(chill, now)}"
  }
}

// The figures are as old as the plan, so the stop may be one that it's too late for.
fn refused_stop(refusal: Refusal, now: Int) -> Text {
  stop = words.period(refusal.begins, refusal.span.until * steps_an_hour)
  saving = words.dollars(refusal.saving)
  cold = "{refusal.chill.site.title} too cold at {words.day_and_clock(refusal.chill.time)}"
  if refusal.begins < now {
    "On this plan, stopping {stop} would have saved {saving}, but left {cold}."
  } else {
    "On this plan, stopping {stop} would save {saving}, but leave {cold}."
  }
}

// `next` and `last` are the hour's next slug and its last.
fn water_order(order: Order, next: Departure, last: Departure) -> Text {
  (sent, arrives) = (last.temperature, words.clock(next.arrives))
  if (next.temperature - sent).abs() >= degree {
    return "Aim for {order.supply} °C. Water leaving at {words.degrees(next.temperature)} °C reaches North Dorm at {arrives}, and water leaving at {words.degrees(sent)} °C reaches it at {words.clock(last.arrives)}."
  }

  // The two are alike, so one temperature will do for both.
  miss = sent - order.supply * degree
  if miss <= -degree {
    "Aim for {order.supply} °C, though the heat only runs to {words.degrees(sent)}. It reaches North Dorm at {arrives}."
  } else if miss >= degree {
    "Aim for {order.supply} °C, though it comes back at {words.degrees(sent)}. It reaches North Dorm at {arrives}."
  } else {
    "Send water at {order.supply} °C. It reaches North Dorm at {arrives}."
  }
}

fn tank_order(before: Heat, after: Heat) -> Text {
  level = "{words.megawatt_hours(after)} MWh"

  // A change that's smaller than this is mostly the tank's own leak.
  if (after - before).abs() < 100_000 { return "The tank stays at {level}." }
  if after > before { "Charge the tank to {level}." } else { "Draw the tank down to {level}." }
}

fn boiler_order(reason: BoilerReason, now: Int) -> Text {
  match reason {
    :overridden => "Boiler On, by your override."
    :prevents(chill) => "Boiler On. {without_boiler(chill, now)}"
    :too_late_for(chill) =>
      "Boiler On. {without_boiler(chill, now)} They can only ease the cold from then on."
  }
}

fn without_boiler(chill: Chill, now: Int) -> Text {
  "Without the plan's boiler hours, {would_be_cold(chill, now)}."
}

fn would_be_cold(chill: Chill, now: Int) -> Text {
  verb = if chill.time < now { "would have been" } else { "would be" }
  "{chill.site.title} {verb} too cold at {words.day_and_clock(chill.time)}"
}

fn first_heat(heat: FirstHeat) -> Text {
  match heat {
    :no_oil => " It has no oil to burn."
    :already_burning => ""
    :cut_short => " It goes Off before it has warmed up, so it gives no heat."
    :arrives(time) => " Its first heat reaches North Dorm at {words.clock(time)}."
  }
}

// This is about the whole forecast, whichever hour is chosen.
view BoilerOutlook() {
  <p class="detail standby">
    <Icon name={icons.fuel}/>
    <span>{boiler_outlook(console.shift)}</span>
  </p>
}

fn boiler_outlook(shift: Shift) -> Text {
  boiler = shift.campus.boiler
  if boiler.oil == 0 { return "The boiler is out of oil." }

  is_lit = boiler.steps_on > 0 and shift.order().boiler == :on
  lighting = match next_lit(shift) {
    some(time) if time == shift.campus.time =>
      "The boiler lights now, at {words.day_and_clock(time)}."
    some(time) if is_lit =>
      "The boiler is lit, and will be lit again at {words.day_and_clock(time)}."
    some(time) => "The boiler will next be lit at {words.day_and_clock(time)}."
    none if is_lit => "The boiler is lit."
    none => "The forecast has no boiler hours."
  }

  empty_at = oil_runs_out(shift.plan) else return lighting
  "{lighting} The oil runs out at {words.day_and_clock(empty_at)}."
}
