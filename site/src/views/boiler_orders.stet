// Why the boiler is On in an hour, and what the forecast has in store for it.
import icons
import ../console
import ../rules/boiler_advice {
  BoilerReason, FirstHeat, boiler_reason, first_heat_in, next_lit, oil_runs_out,
}
import ../rules/cold { Chill }
import ../rules/shift { Shift }
import ./detail { Detail }
import ./words

pub view BoilerOrders(hour: Size) {
  live why_lit = boiler_reason(console.shift, hour)

  if @why_lit is some(why_lit) {
    <Detail class="lit" icon={icons.flame}>
      {boiler_order(why_lit, console.now) + first_heat(first_heat_in(console.shift, hour))}
    </Detail>
  }
  <Detail class="standby" icon={icons.fuel}>{boiler_outlook(console.shift)}</Detail>
}

fn boiler_order(reason: BoilerReason, now: Int) -> Text {
  match reason {
    :overridden => "Boiler On, by your override."
    :prevents(chill) => "Boiler On. {cold_without_boiler(chill, now)}"
    :too_late_for(chill) =>
      "Boiler On. {cold_without_boiler(chill, now)} They can only ease the cold from then on."
  }
}

fn cold_without_boiler(chill: Chill, now: Int) -> Text {
  "Without the plan's boiler hours, {words.would_be_cold(chill, now)}."
}

fn first_heat(heat: FirstHeat) -> Text {
  match heat {
    :no_oil => " It has no oil to burn."
    :already_burning => ""
    :cut_short => " It goes Off before it has warmed up, so it gives no heat."
    :arrives(time) => " Its first heat reaches North Dorm at {words.clock(time)}."
  }
}

// This is about the whole forecast, whichever hour is chosen.
fn boiler_outlook(shift: Shift) -> Text {
  boiler = shift.campus.boiler
  if boiler.oil == 0 { return "The boiler is out of oil." }

  is_lit = boiler.steps_on > 0 and shift.order().boiler == :on
  when_lit = match next_lit(shift) {
    some(time) if time == shift.campus.time =>
      "The boiler lights now, at {words.day_and_clock(time)}."
    some(time) if is_lit =>
      "The boiler is lit, and will be lit again at {words.day_and_clock(time)}."
    some(time) => "The boiler will next be lit at {words.day_and_clock(time)}."
    none if is_lit => "The boiler is lit."
    none => "The forecast has no boiler hours."
  }

  empty_at = oil_runs_out(shift.plan) else return when_lit
  "{when_lit} The oil runs out at {words.day_and_clock(empty_at)}."
}
