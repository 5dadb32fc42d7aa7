// What the operator is told about cold rooms: who is cold now, or else who will be first.
import ./building { Site }
import ./laws
import ./plan { Chill, first_chill, is_first_chill, stays_warm }
import ./plant { Order }
import ./shift { Shift }

pub type Alert = cold_now(List<Site>) | cold_coming(Chill) | all_warm

// The present is read from the real campus, and all that's after it from the plan's forecast.
pub fn alert_for(shift: Shift) -> Alert {
  claim every site: Site {
    is_cold_now(shift, site) == (result is :cold_now(sites) and sites.has(site))
  }

  claim match result {
    :cold_now(sites) => not sites.is_empty()
    :cold_coming(chill) =>
      is_first_chill(chill, shift.plan.brief, shift.plan.forecast, shift.campus.time + 1)
    :all_warm => stays_warm(shift.plan.brief, shift.plan.forecast, shift.campus.time + 1)
  }

  // Nobody is really cold five minutes after an all-clear, whatever the plant is told to do.
  claim if result == :all_warm {
    every order: Order { is_warm_after(shift, order) }
  }

  conditions = shift.conditions_at(shift.campus.hour())
  cold = Site.all.filter(site => shift.campus.is_too_cold(site, conditions))
  if not cold.is_empty() { return :cold_now(cold) }

  chill = first_chill(shift.plan.brief, shift.plan.forecast, from: shift.campus.time + 1)
    else return :all_warm
  :cold_coming(chill)
}

spec fn is_cold_now(shift: Shift, site: Site) -> Bool {
  conditions = shift.outlook.actual(shift.campus.hour())
  laws.is_cold(shift.campus.buildings[Int(site)], site, conditions)
}

spec fn is_warm_after(shift: Shift, order: Order) -> Bool {
  if shift.campus.after(order, shift.outlook.actual(shift.campus.hour())) returns next {
    every site: Site {
      not laws.is_cold(next.buildings[Int(site)], site, shift.outlook.actual(next.hour()))
    }
  }
}
