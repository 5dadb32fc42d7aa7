// An operator can end a shift in ways whose cost or cold only comes after it. This plays such
// endings, has a relief operator take over by hand, and judges the shift by Thursday morning.
import ./campus { Campus }
import ./contest { Contest }
import ./desk { Setting, Span }
import ./scenario { Scenario }
import ./shift { Command, Shift }

const wednesday = 54
const thursday = 78

fn from_hour(from: Size, hours: Size, setting: Setting) -> Command {
  :set(Span { from, until: from + hours }, setting)
}

// Each is given at Wed 02:00. There's one for every control, and some outlast the shift.
const endings: List<Command> = [
  from_hour(50, 4, :load(:off)), from_hour(53, 12, :load(:off)), from_hour(50, 12, :load(:full)),
  from_hour(50, 12, :supply(50)), from_hour(50, 12, :tank(:shut)), :trip,
]

fn relieved(take shift: Shift) -> Campus {
  while shift.campus.hour() < wednesday { shift.advance() }
  for command in [from_hour(wednesday, 48, :release_all), :reset] {
    if not shift.has_obeyed(command) { shift.obey(command) }
  }

  while shift.campus.hour() < thursday { shift.advance() }
  shift.campus
}

fn cost_of(campus: Campus) -> Int { campus.bill.net() - campus.stored() / 1000 * 30 }

test "however a shift ends, it's judged by what becomes of the campus that it hands over" {
  set_time_limit(300s)
  var night = Contest(each(Scenario.cold_snap, Scenario.winter, Scenario.thaw))
  while night.shift.campus.hour() < 50 { night.advance() }
  alone = relieved(night.shift)

  for ending in endings {
    var contest = copy night
    contest.obey(ending)
    while not contest.shift.is_over() { contest.advance() }
    own = relieved(contest.shift)
    extra_cold = own.cold_steps() - alone.cold_steps()
    extra_cost = cost_of(own) - cost_of(alone)
    expect contest.verdict()
      == if extra_cold > 0 {
        :colder(extra_cold)
      } else if extra_cost.abs() < 1000 {
        :level
      } else if extra_cost > 0 {
        :dearer(extra_cost)
      } else {
        :cheaper(-extra_cost)
      }
  }
}
