// Two days at the plant. The campus follows the plan's first order in the real weather, and the
// plan is made again on every hour, and whenever the operator does anything.
import ./brief { Brief, Hold, horizon, last_boiler_hour }
import ./campus { Campus, Conditions }
import ./desk { Desk, Setting, Span, StopPrice, is_set }
import ./flat_out { is_warm_if_flat_out_is }
import ./laws
import ./outlook { Outlook, Surprise }
import ./pipe { slug_at }
import ./plan { Plan }
import ./planner { make_plan }
import ./plant { Order }
import ./routine { follow_routine }
import ./scenario { Scenario }
import ./search
import ./shorten { is_cold_no_longer_than_flat_out }
import ./standby { has_no_needless_oil }
import ./stop_price { has_no_needless_run }
import ./units { degree, megawatt_hour, steps_an_hour }

pub const first_hour = 6
pub const end_hour = first_hour + 48

// The claims and checks say this where the code says `end_hour`. The two are kept apart, so that a
// slip in one can't change both.
pub const wednesday_at_six = 2 * 24 + 6

// An hour changes little, so its search can be short enough not to stall the animation.
const passes_on_the_hour = 2
const passes_after_news = 6

// `past` has the campus at every earlier step, from Monday's midnight on.
pub type Shift {
  pub readonly outlook: Outlook,
  pub readonly desk: Desk,
  pub readonly campus: Campus,
  pub readonly plan: Plan,
  past: List<Campus>,
}
  // The plan is never stale. It was made in this hour, from the latest news and overrides.
  claim is_current(@plan.brief, @campus, @outlook, @desk)
  // Nobody is there to carry out an override from Wed 06:00 on, so there's none to count on.
  claim every hour: Int {
    hour < wednesday_at_six or @desk.override_at(hour) == Hold {}
  }
  // The plan never forecasts cold where running flat out would keep everyone warm.
  claim is_warm_if_flat_out_is(@plan)
  // Except in a trip, it doesn't forecast more cold than running flat out would have either.
  claim @desk.is_tripped or is_cold_no_longer_than_flat_out(@plan)
  // It never chooses the boiler where the same orders, or running flat out, are warm without it.
  claim has_no_needless_oil(@plan)
  // It runs below the stop price only where a stop would be followed by cold or by its boiler.
  claim has_no_needless_run(@plan)
  // No step of the past is missing or out of place.
  claim @past.size == @campus.time and every time, campus in @past { campus.time == time }

spec fn is_current(brief: Brief, campus: Campus, outlook: Outlook, desk: Desk) -> Bool {
  brief.start.hour() == campus.hour() and every later in 0..horizon {
    brief.holds[later] == desk.hold_at(campus.hour() + later)
      and brief.conditions[later] == outlook.expected(campus.hour() + later)
      and brief.below_stop_price[later] == match desk.stop_price {
        some(limit) =>
          campus.hour() + later < wednesday_at_six and brief.conditions[later].price < limit
        none => false
      }
  }
}

pub type Command = set(Span, Setting) | stop_below(StopPrice?) | trip | reset | announce(Surprise)

pub fn Shift.new(scenario: Scenario) -> Shift {
  claim result.plan.brief.start == result.campus and result.desk.is_untouched()

  (outlook, desk) = (Outlook(scenario), Desk())
  var campus = Campus(0, slug_at(68 * degree), 20 * degree, 12 * megawatt_hour)
  var past = List<Campus>()
  while campus.hour() < first_hour {
    // Stating this spares the prover a long search.
    invariant past.size == campus.time and every time, earlier in past { earlier.time == time }

    past.push(campus)
    follow_routine(edit campus, outlook)
  }

  campus = campus.with_fresh_books()
  plan = plan_for(campus, outlook, desk, search.first_guess(), passes_after_news)
  Shift { outlook, desk, campus, plan, past }
}

pub fn Shift.is_over(self) -> Bool { @campus.hour() >= end_hour }

// What the plant is doing now.
pub fn Shift.order(self) -> Order { @plan.orders[0] }

// What has happened up to now, and what's forecast after that.
pub fn Shift.campus_at(self, time: Int) -> read Campus {
  claim result.time == time
  claim if time == @campus.time { result == @campus }
  claim if time > @campus.time { result == @plan.forecast[time - @plan.brief.start.time] }

  if time < @campus.time { return @past[time] }
  if time == @campus.time { return @campus }
  @plan.forecast[time - @plan.brief.start.time]
}

pub fn Shift.conditions_at(self, hour: Size) -> Conditions {
  if hour <= @campus.hour() { @outlook.actual(hour) } else { @outlook.expected(hour) }
}

pub fn Shift.is_below_stop_price(self, hour: Size) -> Bool {
  is_below_stop_price(@outlook, @desk, hour)
}

// The stop price ends with the shift, so the plan doesn't count on it for any later hour.
fn is_below_stop_price(outlook: Outlook, desk: Desk, hour: Size) -> Bool {
  hour < end_hour and desk.stop_price is some(limit) and outlook.expected(hour).price < limit
}

// Moves on by five minutes.
pub fn Shift.advance(edit self) {
  // The plant carries out the plan's order, which obeys the operator.
  claim @campus == (old @campus).after(old @plan.orders[0], old @outlook.actual(@campus.hour()))
  claim if (old @desk.hold_at(@campus.hour())).load is some(load) { @campus.load == load }
  claim if old @desk.is_tripped {
    @campus.ledger.from_generator() == old @campus.ledger.from_generator()
  }

  // An override of the tank, the boiler or the water acts on the real campus, and lasts until it's
  // changed.
  spec held = old @desk.override_at(@campus.hour())
  claim laws.carries_out(old @plan.orders[0], old @campus, @campus)
  claim if held.tank is some(valve) { laws.obeys_valve(valve, old @campus, @campus) }
  claim if held.boiler is some(burner) { laws.obeys_burner(burner, old @campus, @campus) }
  claim if held.supply is some(supply) {
    laws.sends_as_ordered(Order { ..old @plan.orders[0], supply }, old @campus, @campus)
  }

  claim identical(@desk, old @desk) and identical(@outlook, old @outlook)
  claim @past == old @past + [old @campus]

  // Each hour's plan starts from the campus as it really is.
  claim if @campus.hour() != old @campus.hour() { @plan.brief.start == @campus }

  campus = @campus.after(@order(), @outlook.actual(@campus.hour()))
  if campus.hour() != @campus.hour() {
    @plan = plan_for(campus, @outlook, @desk, an_hour_later(@plan), @hourly_passes())
  }

  @past.push(replace(edit @campus, campus))
}

// In a trip that calls for the boiler, the search has only the water to choose, and the lighting
// chooses that again. So it sits the hour out, and the animation doesn't stall for both.
fn Shift.hourly_passes(self) -> Int {
  is_on_standby = @desk.is_tripped and last_boiler_hour(@plan.brief, @plan.orders) is not none
  if is_on_standby { 0 } else { passes_on_the_hour }
}

// A command takes effect at once, even in the middle of an hour. It changes nothing on the campus
// until time moves on.
pub fn Shift.obey(edit self, command: Command) {
  claim @campus == old @campus and @plan.brief.start == @campus
  claim has_taken_effect(command, old self, self)

  // Each command changes only what it's about.
  claim if command is :stop_below(_) {
    @desk.is_tripped == old @desk.is_tripped
  } else {
    @desk.stop_price == old @desk.stop_price
  }

  claim if command is :trip | :reset | :stop_below(_) {
    every hour: Int { @desk.override_at(hour) == (old @desk).override_at(hour) }
  }

  claim command is :announce(_) or identical(@outlook, old @outlook)

  match command {
    :set(span, setting) => @desk.set(@rest_of(span), setting)
    :stop_below(price) => @desk.stop_price = price
    :trip => @desk.is_tripped = true
    :reset => @desk.is_tripped = false
    :announce(surprise) => @outlook.announce(surprise, @campus.hour())
  }

  @plan = plan_for(@campus, @outlook, @desk, without_holds(@plan), passes_after_news)
}

// An override counts only for those of its hours that are left in the shift.
pub spec fn has_taken_effect(command: Command, before: Shift, after: Shift) -> Bool {
  match command {
    :set(span, setting) => is_set(
      setting,
      max(span.from, after.campus.time / 12),
      min(span.until, wednesday_at_six),
      before.desk,
      after.desk,
    )
    :stop_below(price) => after.desk.stop_price == price
    :trip => after.desk.is_tripped
    :reset => not after.desk.is_tripped
    :announce(surprise) => after.outlook.has(surprise) and identical(after.desk, before.desk)
  }
}

// Ends every override and the stop price, and resets a trip, so that the plan is on its own.
pub fn Shift.hand_over(edit self) {
  claim @desk.is_untouched()
  claim @campus == old @campus and identical(@outlook, old @outlook)

  // A plan that had them all anyway just carries on, since a fresh search could beat it by luck.
  spec had_no_holds = every hold in old @plan.brief.holds { hold == Hold {} }
  claim if had_no_holds and not old @plan.brief.below_stop_price.has(true) {
    identical(@plan, old @plan)
  }

  // At the end of a shift, a trip is all that the plan can have counted on in vain.
  claim if @campus.hour() >= wednesday_at_six and not old @desk.is_tripped {
    identical(@plan, old @plan)
  }

  @desk = Desk()
  if @plan.brief.holds.any(hold => hold != Hold {}) or @plan.brief.below_stop_price.has(true) {
    @plan = plan_for(@campus, @outlook, @desk, without_holds(@plan), passes_after_news)
  }
}

// Whether things are already as the command asks.
pub fn Shift.has_obeyed(self, command: Command) -> Bool {
  match command {
    :set(span, setting) => @desk.is_already_set(@rest_of(span), setting)
    :stop_below(price) => @desk.stop_price == price
    :trip => @desk.is_tripped
    :reset => not @desk.is_tripped
    :announce(surprise) => @outlook.has(surprise)
  }
}

// The hours of `span` that are left in the shift.
fn Shift.rest_of(self, span: Span) -> Span {
  Span { from: max(span.from, @campus.hour()), until: min(span.until, end_hour) }
}

fn an_hour_later(plan: Plan) -> List<Order> {
  plan.orders[1..] + [Order { load: :full, supply: plan.orders[horizon - 1].supply }]
}

// What was held, or stopped for the stop price, mustn't linger once the operator no longer asks it.
fn without_holds(plan: Plan) -> List<Order> {
  var guess = copy plan.orders
  for hour, hold in plan.brief.holds {
    was_asked = plan.brief.asks_to_stop(hour)
    guess[hour].tank = :open
    if hold.load is not none or was_asked { guess[hour].load = :full }
    if hold != Hold {} or was_asked { guess[hour].supply = search.usual_supply }
  }

  guess
}

// Briefs the planner on the campus, the news and the operator's controls as they are now.
fn plan_for(campus: Campus, outlook: Outlook, desk: Desk, guess: [Order], passes: Int) -> Plan {
  claim result.brief.start == campus and is_current(result.brief, campus, outlook, desk)
  claim is_warm_if_flat_out_is(result)
    and has_no_needless_oil(result)
    and has_no_needless_run(result)
  claim desk.is_tripped or is_cold_no_longer_than_flat_out(result)

  brief = Brief {
    start: campus,
    conditions: List.filled_by(horizon, later => outlook.expected(campus.hour() + later)),
    holds: List.filled_by(horizon, later => desk.hold_at(campus.hour() + later)),
    below_stop_price: List.filled_by(
      horizon,
      later => is_below_stop_price(outlook, desk, campus.hour() + later),
    ),
  }

  make_plan(brief, guess, passes, desk.is_tripped)
}
