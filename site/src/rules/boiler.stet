// The standby boiler burns oil and makes no power. It's slow to light, and has only so much oil.
import ./units { Heat, megawatt_hour }

pub table Burner | label: Str {
  off            | "Off"
  on             | "On"
}

// It gives nothing for its first 30 minutes On, and then 6 MW.
pub const warm_up_steps = 6
pub const boiler_heat: Heat = 500_000

// Oil is measured by the heat that it gives, and priced in dollars a megawatt-hour of that.
pub const oil_capacity: Heat = 48 * megawatt_hour
pub const oil_price = 150
pub type Oil = Int where 0 <= it <= oil_capacity

// `steps_on` is how long it has been On without a break, and `heat` is what its last step gave.
pub data Boiler { oil: Oil = oil_capacity, steps_on: Size = 0, heat: Oil = 0 }

fn Boiler.is_warm(self) -> Bool { @steps_on >= warm_up_steps }

// The boiler one step later.
pub fn Boiler.after(self, burner: Burner) -> Boiler {
  if burner == :off { return Boiler { oil: @oil } }

  heat = if @is_warm() { min(boiler_heat, @oil) } else { 0 }
  Boiler { oil: @oil - heat, steps_on: @steps_on + 1, heat }
}

pub table Firing | label: Str {
  off            | "Off"
  warming_up     | "Warming up"
  burning        | "Burning"
  out_of_oil     | "Out of oil"
}

// What the boiler is doing, if that's its order.
pub fn Boiler.firing(self, burner: Burner) -> Firing {
  claim if @after(burner) returns later { (result == :burning) == (later.heat > 0) }

  if @oil == 0 { return :out_of_oil }
  if burner == :off { return :off }
  if @is_warm() { :burning } else { :warming_up }
}
