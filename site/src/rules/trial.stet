// Plays a list of orders through some weather, to see when people would be cold.
import ./brief { Brief, horizon }
import ./building { Site, cold_limit }
import ./campus { Campus, Conditions }
import ./plant { Order }
import ./units { degree, steps_an_hour }

// `stages` has the campus at the start of each hour, and at the end. `cold` has how cold people
// are at each moment. Lists compare by their first difference, so of two trials, the one
// with the lesser `cold` is the one whose cold comes later, or else is less.
pub type Trial {
  pub readonly orders: List<Order>,
  pub readonly stages: List<Campus>,
  pub readonly cold: List<Int>,
}

pub fn Trial.new(brief: Brief, take orders: List<Order>) -> Trial {
  var trial = Trial { orders, stages: [brief.start], cold: [] }
  for _ in 0..horizon { trial.play_an_hour(brief) }
  trial
}

// The trial with one hour's order changed, or none if that's colder. Only the hours from that one
// on are played again.
pub fn Trial.with_order(self, brief: Brief, hour: Int, order: Order) -> Trial? {
  var trial = Trial {
    orders: copy @orders,
    stages: @stages[..hour + 1],
    cold: @cold[..@stages[hour].time - brief.start.time],
  }

  trial.orders[hour] = order
  for _ in hour..horizon {
    trial.play_an_hour(brief)
    if trial.cold[..] > @cold[..trial.cold.size] { return none }
  }

  trial
}

fn Trial.play_an_hour(edit self, brief: Brief) {
  hour = @stages.size - 1
  var campus = copy @stages[hour]
  for _ in campus.time % steps_an_hour..steps_an_hour {
    @cold.push(degrees_short(campus, brief.conditions[hour]))
    campus.advance(@orders[hour], brief.conditions[hour])
  }

  @stages.push(campus)
}

// How far the occupied buildings are below the limit, each rounded up to a whole degree. Depth
// counts even in cold that outlasts the forecast, since warmer rooms recover sooner after a reset.
fn degrees_short(campus: Campus, conditions: Conditions) -> Int {
  var short = 0
  for site in Site.all {
    if campus.is_too_cold(site, conditions) {
      short += (cold_limit - campus.temperature(site)).ceil_div(degree)
    }
  }

  short
}

// The first moment at which someone is too cold.
pub fn Trial.first_cold(self) -> Int? { @cold.find_where(degrees => degrees > 0) }
