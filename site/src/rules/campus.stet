// The whole campus at one moment. The real campus and every forecast of it move by the same step.
import ./boiler { Boiler, oil_capacity }
import ./building { Building, Site, Usage, site_count }
import ./laws
import ./pipe { Slug, circulate, cooled, slug_at, slug_count }
import ./plant { Bill, Load, Order, Tank, dispatch, standing_loss }
import ./units { Heat, Temperature, degree, steps_an_hour }

// What the world is like in one hour. `price` is in dollars a megawatt-hour, and `usage` has an
// entry for each Site.
pub data Conditions { outside: Temperature, price: Int, usage: [Usage; site_count] }

// Where heat has come from and been lost, since the campus was made. `opening` is what the tank and
// the main held then, and `from_boiler` is the boiler's part of what's been produced.
pub data Ledger {
  opening: Heat,
  produced: Heat = 0,
  from_boiler: Heat = 0,
  dumped: Heat = 0,
  main_loss: Heat = 0,
  tank_loss: Heat = 0,
}

pub fn Ledger.from_generator(self) -> Heat { @produced - @from_boiler }

pub fn Ledger.lost(self) -> Heat { @dumped + @main_loss + @tank_loss }

// `time` counts steps from the first midnight. `water[0]` has just left the plant, and `load` is
// what the generator did in the last step.
pub type Campus {
  pub readonly time: Size,
  pub readonly water: List<Slug>,
  pub readonly buildings: List<Building>,
  pub readonly tank: Tank,
  pub readonly load: Load,
  pub readonly boiler: Boiler,
  pub readonly ledger: Ledger,
  pub readonly bill: Bill,
}
  claim @water.size == slug_count and @buildings.size == site_count
  // Heat produced equals heat delivered, stored or lost, to the watt-hour.
  claim @ledger.produced
    == @buildings.sum(building => building.received)
      + (@tank + @water.sum() - @ledger.opening)
      + (@ledger.dumped + @ledger.main_loss + @ledger.tank_loss)
  // No kind of loss can go negative to make up a shortfall.
  claim @ledger.dumped >= 0 and @ledger.main_loss >= 0 and @ledger.tank_loss >= 0
  // All the heat that the boiler has ever given came out of its one fill of oil.
  claim @ledger.from_boiler + @boiler.oil == oil_capacity

// A campus whose main is all at one temperature, and whose rooms are all at another.
pub fn Campus.new(time: Size, water: Slug, rooms: Temperature, tank: Tank) -> Campus {
  main = List.filled(slug_count, water)
  Campus {
    time,
    ledger: Ledger { opening: tank + main.sum() },
    water: main,
    buildings: Site.all.map(site => Building(site, rooms)),
    tank,
    load: :half,
    boiler: Boiler {},
    bill: Bill {},
  }
}

// The same campus, with its ledger, its bill and its count of cold steps starting again from
// nothing, and with a cold boiler that's full of oil.
pub fn Campus.with_fresh_books(take self) -> Campus {
  claim result.time == @time and result.water == @water and result.tank == @tank
  claim every site: Site {
    result.buildings[Int(site)].heat == @buildings[Int(site)].heat
  }

  Campus {
    ..self,
    buildings: @buildings.map(building => Building { ..building, received: 0, cold_steps: 0 }),
    boiler: Boiler {},
    ledger: Ledger { opening: @tank + @water.sum() },
    bill: Bill {},
  }
}

pub fn Campus.hour(self) -> Size {
  claim result * 12 <= @time < (result + 1) * 12

  @time / steps_an_hour
}

pub fn Campus.building(self, site: Site) -> Building { @buildings[Int(site)] }

pub fn Campus.temperature(self, site: Site) -> Temperature { @building(site).temperature(site) }

pub fn Campus.is_too_cold(self, site: Site, conditions: Conditions) -> Bool {
  claim result == laws.is_cold(@buildings[Int(site)], site, conditions)

  @building(site).is_too_cold(site, conditions.usage[Int(site)])
}

pub fn Campus.has_cold_building(self, conditions: Conditions) -> Bool {
  Site.all.any(site => @is_too_cold(site, conditions))
}

pub fn Campus.delivered(self) -> Heat { @buildings.sum(building => building.received) }

// How much more the tank and the main hold than they did at first. It may be negative.
pub fn Campus.stored(self) -> Heat {
  // These are the totals that the page is given, so they have to balance too.
  claim @ledger.produced == @delivered() + result + @ledger.lost()

  @tank + @water.sum() - @ledger.opening
}

// The steps that occupied buildings have spent too cold, added over the buildings.
pub fn Campus.cold_steps(self) -> Int { @buildings.sum(building => building.cold_steps) }

// Moves on by five minutes.
pub fn Campus.advance(edit self, order: Order, conditions: Conditions) {
  claim laws.carries_out(order, old self, self)
  claim laws.warms_rooms(conditions, old self, self)
  claim has_moved_one_place(old self, self) and has_been_served(conditions, old self, self)

  returning = @water[slug_count - 1]
  @boiler = @boiler.after(order.boiler)
  shares = dispatch(order, @boiler.heat, returning, @tank)
  tank_loss = standing_loss(@tank + shares.to_tank)
  @tank += shares.to_tank - tank_loss
  @ledger.produced += order.load.heat + @boiler.heat
  @ledger.from_boiler += @boiler.heat
  @ledger.dumped += shares.dumped
  @ledger.tank_loss += tank_loss
  @ledger.main_loss += circulate(edit @water, returning + shares.to_water)
  serve_buildings(edit @buildings, edit @water, conditions)
  @bill.charge(@load, order.load, conditions.price)
  @bill.charge_oil(@boiler.heat)
  @load = order.load
  @time += 1
}

// The campus five minutes later.
pub fn Campus.after(self, order: Order, conditions: Conditions) -> Campus {
  claim laws.carries_out(order, self, result)
  claim laws.warms_rooms(conditions, self, result)
  claim has_moved_one_place(self, result) and has_been_served(conditions, self, result)

  var later = copy self
  later.advance(order, conditions)
  later
}

fn served(building: Building, site: Site, slug: Slug, conditions: Conditions) -> Building {
  claim laws.feels(site, slug, conditions, building, result)

  building.after(site, slug, conditions.usage[Int(site)], conditions.outside)
}

// Each building has felt only the weather and the slug that was just upstream of it.
pub spec fn has_been_served(conditions: Conditions, before: Campus, after: Campus) -> Bool {
  every site: Site {
    (was, slug) = (before.buildings[Int(site)], cooled(before.water[site.delay - 1]))
    served(was, site, slug, conditions) returns _
      and after.buildings[Int(site)] == served(was, site, slug, conditions)
  }
}

// No order reaches a building in five minutes, so only the weather can make it colder by then.
pub proof fn milder_is_no_colder(
  start: Campus,
  mild: Conditions,
  warm: Campus,
  harsh: Conditions,
  cold: Campus,
) {
  require mild.usage == harsh.usage and mild.outside >= harsh.outside
  require has_been_served(mild, start, warm) and has_been_served(harsh, start, cold)
  claim every site: Site {
    warm.buildings[Int(site)].heat >= cold.buildings[Int(site)].heat
  }

  prove every site: Site {
    warm.buildings[Int(site)].drawn == cold.buildings[Int(site)].drawn
  }
}

// Each slug is the one from the place before, less what the ground and a building have taken.
spec fn has_moved_one_place(before: Campus, after: Campus) -> Bool {
  every place in 1..slug_count {
    after.water[place] == cooled(before.water[place - 1]) - drawn_at(place, after.buildings)
  }
}

spec fn drawn_at(place: Int, buildings: [Building]) -> Int {
  require buildings.size == site_count

  match Site.all.first_where(site => site.delay == place) {
    some(site) => buildings[Int(site)].drawn
    none => 0
  }
}

fn serve_buildings(edit buildings: List<Building>, edit water: List<Slug>, conditions: Conditions) {
  require buildings.size == site_count and water.size == slug_count
  claim buildings.size == site_count and water.size == slug_count
  claim every site: Site {
    buildings[Int(site)]
      == served((old buildings)[Int(site)], site, (old water)[site.delay], conditions)
  }

  claim every place in 0..slug_count {
    water[place] == (old water)[place] - drawn_at(place, buildings)
  }

  claim water.sum() + buildings.sum(building => building.received)
    == (old water).sum() + (old buildings).sum(building => building.received)

  for site in Site.all {
    building = served(buildings[Int(site)], site, water[site.delay], conditions)
    water[site.delay] -= building.drawn
    buildings[Int(site)] = building
  }
}
