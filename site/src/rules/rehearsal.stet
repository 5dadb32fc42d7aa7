// Plays a list of orders through the forecast, and boils the outcome down to one score, in which
// cold has a price. A Trial plays orders too, but keeps the cold of each moment, and has no score.
import ./brief { Brief, horizon }
import ./building { Site, cold_limit }
import ./campus { Campus, Conditions }
import ./pipe { temperature_of }
import ./plan { may_shut_down }
import ./plant { Order, value_of }
import ./units { Money, Temperature, degree, dollar, steps_an_hour }

// The planner aims a degree above the limit, since the weather never quite matches its forecast.
const comfortable: Temperature = 20_000

// The campus at the start of an hour, with how badly the hours before it went.
data Stage { campus: Campus, penalty: Money = 0, last_cold: Int? = none }

// There's a stage for each hour, and one for the end. A lower score is better.
pub type Rehearsal {
  pub readonly orders: List<Order>,
  stages: List<Stage>,
  pub readonly score: Money,
}

pub fn Rehearsal.new(brief: Brief, take orders: List<Order>) -> Rehearsal {
  claim result.orders == orders

  var stages: List<Stage> = [Stage { campus: brief.start }]
  for hour, order in orders {
    var stage = copy stages[hour]
    stage.play(brief, hour, order)
    stages.push(stage)
  }

  Rehearsal { score: stages[horizon].score(brief, orders), orders, stages }
}

// The score that `orders` would get. Only the hours from the first change on are played again.
pub fn Rehearsal.score_of(self, brief: Brief, orders: [Order]) -> Money {
  var first_change = 0
  while first_change < horizon and orders[first_change] == @orders[first_change] {
    first_change += 1
  }

  var stage = copy @stages[first_change]
  for hour in first_change..horizon { stage.play(brief, hour, orders[hour]) }
  stage.score(brief, orders)
}

fn Stage.play(edit self, brief: Brief, hour: Int, order: Order) {
  conditions = brief.conditions[hour]
  cold_before = @campus.cold_steps()

  // Rooms are coldest when people first walk in, or just before they leave, so both ends count.
  var discomfort = discomfort_of(@campus, conditions)
  for _ in @campus.time % steps_an_hour..steps_an_hour { @campus.advance(order, conditions) }
  cold_steps = @campus.cold_steps() - cold_before
  discomfort += discomfort_of(@campus, conditions) + cold_steps * 100 * dollar
  if cold_steps > 0 { @last_cold = hour }

  // Discomfort counts for less the later it is, since there's more time to do something about it.
  @penalty += discomfort * (2 * horizon - hour) / horizon

  // An order for hotter water than the plant has heat for would mislead whoever reads it.
  @penalty += max(order.supply * degree - temperature_of(@campus.water[0]) - 5 * degree, 0)
}

// A degree below comfort counts as $40, and each degree below the limit as $1,000 more.
fn discomfort_of(campus: Campus, conditions: Conditions) -> Money {
  var discomfort = 0
  for site in Site.all {
    if conditions.usage[Int(site)] != :occupied { continue }
    room = campus.temperature(site)
    discomfort += 40 * max(comfortable - room, 0) + 1000 * max(cold_limit - room, 0)
  }

  discomfort
}

fn Stage.score(self, brief: Brief, orders: [Order]) -> Money {
  leftover = @campus.stored() + @campus.buildings.sum(building => building.heat)
  var score = @campus.bill.net() + @penalty - value_of(leftover)
  for hour, order in orders {
    // Plan would withdraw such a shutdown, so there's no use in proposing it.
    if order.load == :off and brief.is_free(hour) and not may_shut_down(hour, @last_cold) {
      score += 10_000 * dollar
    }

    // The stop price outranks money and comfort. But no stop counts if anyone is cold at any time,
    // or the search would let earlier cold get worse to save heat for it.
    if brief.asks_to_stop(hour) and (order.load != :off or @last_cold is not none) {
      score += 100_000 * dollar
    }

    // Swings in temperature wear the main, and make the plan hard to read.
    if hour > 0 {
      score += (order.supply - orders[hour - 1].supply).abs() * dollar / 4
    }
  }

  score
}
