// The plant has a gas generator, a standby boiler and a hot water tank. The generator makes heat
// whenever it makes electricity, and all heat has to go somewhere: into the main, into the tank, or
// up the fans.
import ./boiler { Burner, Oil, oil_price }
import ./pipe { Slug, slug_at }
import ./units { Heat, Money, degree, dollar, megawatt_hour, steps_an_hour }

// What the generator makes and burns in one step. `power` and `gas` are in kilowatt-hours.
pub table Load | label: Str | heat: Heat | power: Int | gas: Int {
  off          | "Off"      | 0          | 0          | 0
  half         | "Half"     | 400_000    | 275        | 850
  full         | "Full"     | 750_000    | 600        | 1600
}

// An open tank takes spare heat, and makes up what the generator can't supply.
pub table TankValve | label: Str  | can_fill: Bool | can_draw: Bool {
  open              | "Open"      | true           | true
  fill_only         | "Fill only" | true           | false
  shut              | "Shut"      | false          | false
}

pub const lowest_supply = 50
pub const highest_supply = 95

// The temperature at which water should leave the plant, in whole degrees.
pub type Supply = Int where lowest_supply <= it <= highest_supply

// What the plant is told to do.
pub data Order { load: Load, supply: Supply, tank: TankValve = :open, boiler: Burner = :off }

pub const tank_capacity: Heat = 30 * megawatt_hour
pub type Tank = Int where 0 <= it <= tank_capacity

// Gas is priced in dollars a megawatt-hour, as electricity is.
pub const gas_price = 51
pub const start_cost: Money = 120 * dollar

// What heat in store is taken to be worth. It's free to make at a peak, and about $85 at night.
pub const stored_heat_price = 30

pub fn value_of(heat: Heat) -> Money { heat / 1000 * stored_heat_price }

// Where one step's heat goes. `to_tank` is negative while the tank is being drawn on.
pub data Dispatch { to_water: Heat, to_tank: Heat, dumped: Heat }

// Shares out the generator's heat and the boiler's. The main comes first, up to the temperature
// that was ordered.
pub fn dispatch(order: Order, from_boiler: Oil, returning: Slug, tank: Tank) -> Dispatch {
  claim result.to_water + result.to_tank + result.dumped == order.load.heat + from_boiler
  claim result.to_water >= 0 and result.dumped >= 0
  claim 0 <= tank + result.to_tank <= tank_capacity
  claim returning + result.to_water <= max(returning, slug_at(order.supply * degree))

  // Heat is never dumped while the main or the tank could take it.
  claim if result.dumped > 0 {
    returning + result.to_water >= slug_at(order.supply * degree)
      and (order.tank == :shut or tank + result.to_tank == tank_capacity)
  }

  produced = order.load.heat + from_boiler
  wanted = max(slug_at(order.supply * degree) - returning, 0)
  spare = produced - wanted
  room = if order.tank.can_fill { tank_capacity - tank } else { 0 }
  reserve = if order.tank.can_draw { tank } else { 0 }
  to_tank = spare.clamp(-reserve, room)
  to_water = min(wanted, produced - to_tank)
  Dispatch { to_water, to_tank, dumped: produced - to_tank - to_water }
}

// The tank loses about 7% of its heat in a day.
pub fn standing_loss(tank: Tank) -> Heat { tank / 4000 }

pub data Bill { gas: Money = 0, starts: Money = 0, oil: Money = 0, power_sold: Money = 0 }

pub fn Bill.spent(self) -> Money { @gas + @starts + @oil }

pub fn Bill.net(self) -> Money { @spent() - @power_sold }

// Adds one step at `load`, after one at `previous`. The price of power can be negative.
pub fn Bill.charge(edit self, previous: Load, load: Load, price: Int) {
  @gas += load.gas * gas_price
  @power_sold += load.power * price
  if previous == :off and load != :off { @starts += start_cost }
}

pub fn Bill.charge_oil(edit self, burned: Oil) { @oil += burned / 1000 * oil_price }

// What an hour's power earns, less its gas.
pub fn hourly_margin(load: Load, price: Int) -> Money {
  (load.power * price - load.gas * gas_price) * steps_an_hour
}

// The price of power at which running flat out pays for its gas, even if the heat is thrown away.
pub const break_even_price = Load.full.gas * gas_price / Load.full.power
