// Looks for the hours in which to burn oil. Money has no say in that: less cold comes first, and
// then less oil, lit later. Orders are judged in the worst weather that the forecast allows.
import ./brief { Brief, horizon, last_boiler_hour, without_boiler }
import ./flat_out { flat_out }
import ./plan { Plan }
import ./plant { Order, Supply }
import ./trial { Trial }

// Lighting sooner isn't worth putting cold off by a quarter of an hour, since the operator may
// reset first, and the weather decides more than that.
const negligible_steps = 3

// Half of the steady temperatures. Each takes some milliseconds on every hour of a trip, and finer
// steps gain little.
const coarse_supplies: List<Supply> = [55, 65, 75, 85, 95]

// `unlit` are the best orders that were found without the boiler, and lead to cold. This tries the
// boiler with their water, and with the water at steady temperatures.
pub fn propose(brief: Brief, unlit: [Order]) -> List<Order> {
  worst = brief.in_worst_weather()
  var trials: List<Trial> = [lit_sparingly(worst, hour => unlit[hour].supply)]
  for supply in coarse_supplies { trials.push(lit_sparingly(worst, _ => supply)) }

  best = best_of(worst, trials)
  generator_alone = without_boiler(brief, best.orders)
  if Trial(brief, generator_alone).first_cold() is none { return generator_alone }
  eased(worst, best, unlit).orders
}

// Starts with the generator flat out and the boiler always On, and gives up each boiler hour that
// can be done without. The earliest go first, so what's left is as late as it can be.
fn lit_sparingly(brief: Brief, water: fn(Int) -> Supply) -> Trial {
  var trial = Trial(brief, flat_out(brief, water, _ => :on))
  for hour in 0..horizon {
    if without_boiler_in(brief, trial, hour) is some(leaner) { trial = leaner }
  }

  trial
}

// `warm` are plans that keep everyone warm, with oil to spare. This gives up each boiler hour that
// they can do without, both in the forecast's weather and in the worst, and picks the best.
pub fn trim(brief: Brief, warm: [Plan]) -> List<Order> {
  require not warm.is_empty()

  worst = brief.in_worst_weather()
  best_of(worst, warm.map(plan => trimmed(brief, worst, plan.orders))).orders
}

fn trimmed(brief: Brief, worst: Brief, orders: [Order]) -> Trial {
  var expected = Trial(brief, orders), feared = Trial(worst, orders)
  for hour in 0..horizon {
    leaner = without_boiler_in(brief, expected, hour) else continue
    feared = without_boiler_in(worst, feared, hour) else continue
    expected = leaner
  }

  feared
}

fn without_boiler_in(brief: Brief, trial: Trial, hour: Int) -> Trial? {
  if not brief.chooses_boiler(trial.orders, hour) { return none }
  trial.with_order(brief, hour, Order { ..trial.orders[hour], boiler: :off })
}

fn best_of(brief: Brief, trials: [Trial]) -> Trial {
  best = trials.min_by(trial => by_cold_then_oil(brief, trial)) else panic("there are no trials")
  cold_at = best.first_cold() else return best
  if best.stages[brief.hour_of(cold_at)].boiler.oil > 0 { return best }

  // The cold comes for want of oil, and many ways of burning it last about as long.
  trials
      .filter(trial => (trial.first_cold() else cold_at) >= cold_at - negligible_steps)
      .min_by(trial => (-first_lit(brief, trial), trial.shortfalls))
    else best
}

fn by_cold_then_oil(brief: Brief, trial: Trial) -> (List<Int>, Int, Int, Int) {
  end = trial.stages[horizon]
  (trial.shortfalls, end.ledger.from_boiler, -first_lit(brief, trial), end.bill.net())
}

fn first_lit(brief: Brief, trial: Trial) -> Int {
  for hour in 0..horizon {
    if brief.chooses_boiler(trial.orders, hour) { return hour }
  }

  horizon
}

// Where the search saw no use in running flat out, goes back to its load if that's no colder.
fn eased(brief: Brief, take trial: Trial, unlit: [Order]) -> Trial {
  last_lit = last_boiler_hour(brief, trial.orders) else -1
  for hour, order in unlit {
    if order.load == trial.orders[hour].load or (order.load == :off and hour <= last_lit) {
      continue
    }

    easier = Order { ..trial.orders[hour], load: order.load }
    if trial.with_order(brief, hour, easier) is some(cheaper) { trial = cheaper }
  }

  trial
}
