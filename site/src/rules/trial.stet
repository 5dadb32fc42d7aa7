// Plays a list of orders through some weather, to see when people would be cold, and how cold. It's
// for choices in which no saving makes up for cold: the boiler's hours, and the stop price's stops.
// A Rehearsal plays orders too, but puts a price on cold, and gives the search one score.
import ./brief { Brief, horizon }
import ./campus { Campus }
import ./cold { shortfall }
import ./plant { Order }
import ./units { steps_an_hour }

// `stages` has the campus at the start of each hour, and at the end. `shortfalls` has an entry for
// each moment. Lists compare by their first difference, so the trial with the lesser `shortfalls`
// is the one whose cold comes later, or else is shallower.
pub type Trial {
  pub readonly orders: List<Order>,
  pub readonly stages: List<Campus>,
  pub readonly shortfalls: List<Int>,
}

pub fn Trial.new(brief: Brief, take orders: List<Order>) -> Trial {
  var trial = Trial { orders, stages: [brief.start], shortfalls: [] }
  for _ in 0..horizon { trial.play_an_hour(brief) }
  trial
}

// The trial with one hour's order changed, or none if that's colder. Only the hours from that one
// on are played again.
pub fn Trial.with_order(self, brief: Brief, hour: Int, order: Order) -> Trial? {
  var trial = Trial {
    orders: copy @orders,
    stages: @stages[..hour + 1],
    shortfalls: @shortfalls[..@stages[hour].time - brief.start.time],
  }

  trial.orders[hour] = order
  for _ in hour..horizon {
    trial.play_an_hour(brief)
    if trial.shortfalls[..] > @shortfalls[..trial.shortfalls.size] { return none }
  }

  trial
}

fn Trial.play_an_hour(edit self, brief: Brief) {
  hour = @stages.size - 1
  var campus = copy @stages[hour]
  for _ in campus.time % steps_an_hour..steps_an_hour {
    @shortfalls.push(shortfall(campus, brief.conditions[hour]))
    campus.advance(@orders[hour], brief.conditions[hour])
  }

  @stages.push(campus)
}

// The first moment at which someone is too cold.
pub fn Trial.first_cold(self) -> Int? { @shortfalls.find_where(degrees => degrees > 0) }
