// Plays a list of orders through some weather, to see when people would be cold.
import ./brief { Brief, horizon }
import ./campus { Campus }
import ./plant { Order }
import ./units { steps_an_hour }

// `stages` has the campus at the start of each hour, and at the end. `cold` has the running total
// of cold time after each step. Lists compare by their first difference, so of two trials, the one
// with the lesser `cold` is the one whose cold comes later, or else is less.
pub type Trial {
  pub readonly orders: List<Order>,
  pub readonly stages: List<Campus>,
  pub readonly cold: List<Int>,
}

pub fn Trial.new(brief: Brief, take orders: List<Order>) -> Trial {
  var trial = Trial { orders, stages: [brief.start], cold: [] }
  for _ in 0..horizon { trial.play_an_hour(brief) }
  trial
}

// The trial with one hour's order changed, or none if that's colder. Only the hours from that one
// on are played again.
pub fn Trial.with_order(self, brief: Brief, hour: Int, order: Order) -> Trial? {
  var trial = Trial {
    orders: copy @orders,
    stages: @stages[..hour + 1],
    cold: @cold[..@stages[hour].time - brief.start.time],
  }

  trial.orders[hour] = order
  for _ in hour..horizon {
    trial.play_an_hour(brief)
    if trial.cold[..] > @cold[..trial.cold.size] { return none }
  }

  trial
}

fn Trial.play_an_hour(edit self, brief: Brief) {
  hour = @stages.size - 1
  var campus = copy @stages[hour]
  for _ in campus.time % steps_an_hour..steps_an_hour {
    campus.advance(@orders[hour], brief.conditions[hour])
    @cold.push(campus.cold_steps())
  }

  @stages.push(campus)
}

// The first moment at which someone is too cold.
pub fn Trial.first_cold(self) -> Int? { @cold.find_where(total => total > @stages[0].cold_steps()) }
