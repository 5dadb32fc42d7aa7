// What the generator is to do in an hour, and why.
import ../console
import ../rules/campus { Campus }
import ../rules/plant { Load, break_even_price, hourly_margin }
import ../rules/reasons { Reason, Refusal, reason_for }
import ../rules/stop_price { Obstacle }
import ../rules/units { steps_an_hour }
import ./words

// `start` is the campus as the hour starts, or as it is now if that's later.
pub view GeneratorOrder(hour: Size, start: Campus) {
  live orders = console.shift.plan.orders[hour - console.hour..]
  live load = @orders[0].load
  live price = console.shift.conditions_at(hour).price
  live reason = reason_for(console.shift, hour, console.refusals)

  // Whether the forecast counts on the boiler from this hour on.
  live has_boiler = start.boiler.oil > 0 and @orders.any(order => order.boiler == :on)

  <p class="headline">{headline(@load, @reason)}</p>
  <p class="why" class.refused={@reason is :refused(_) | :despite_stop_price(_, _)}>
    {explanation(@reason, @load, @price, console.now, has_boiler: @has_boiler)}
  </p>
}

table headline(load: Load, reason: Reason) -> Str {
  _     | :tripped => "Generator tripped"
  :off  | _        => "Stop the generator"
  :half | _        => "Run at half load"
  :full | _        => "Run flat out"
}

fn explanation(reason: Reason, load: Load, price: Int, now: Int, has_boiler: Bool = false) -> Text {
  margin = hourly_margin(load, price)
  fetches = "Power fetches {words.price(price)}"
  cover = if has_boiler { "Stored heat and your boiler hours cover" } else { "Stored heat covers" }
  match reason {
    :tripped if has_boiler => "The campus lives on stored heat and the boiler until you reset it."
    :tripped => "The campus lives on stored heat until you reset it."
    :overridden => "That's your override, and the plan works round it."
    :below_stop_price(limit) => "{fetches}, below your stop price of {words.price(limit)}."
    :despite_stop_price(limit, obstacle) =>
      "{fetches}, below your stop price of {words.price(limit)}, but {why_not_stop(obstacle, now)}."
    :stored_heat_lasts =>
      "{fetches}, and needs {words.price(break_even_price)} to pay for its gas. {cover} the stop."
    :not_worth_running =>
      "{fetches}, which pays for its gas, but the plan found no gain in running. {cover} the stop."
    :power_pays => "{fetches}, which earns {words.dollars(margin)} an hour. The heat comes free."
    :cold_anyway(chill) => "{chill.site.title} is forecast to be too cold at {words.day_and_clock(chill.time)}, so the plan won't stop before then."
    :refused(refusal) => refused_stop(refusal, now)
    :heat_is_wanted => "That loses {words.dollars(-margin)} an hour at this price, but makes heat for now and for later."
  }
}

fn why_not_stop(obstacle: Obstacle, now: Int) -> Text {
  match obstacle {
    :boiler_hours => "the plan won't stop until its boiler hours are over"
    :cold(chill) => "if this plan stopped here, {words.would_be_cold(chill, now)}"
  }
}

// The figures are as old as the plan, so the stop may be one that it's too late for.
fn refused_stop(refusal: Refusal, now: Int) -> Text {
  stop = words.period(refusal.begins, refusal.span.until * steps_an_hour)
  saving = words.dollars(refusal.saving)
  cold = "{refusal.chill.site.title} too cold at {words.day_and_clock(refusal.chill.time)}"
  if refusal.begins < now {
    "On this plan, stopping {stop} would have saved {saving}, but left {cold}."
  } else {
    "On this plan, stopping {stop} would save {saving}, but leave {cold}."
  }
}
