// One year of running the company's works: the flows, the bills and the profit.
import ../power/dispatch { dispatch }
import ../power/flow { Flow }
import ../power/grid { Grid, Junction, Line, megawatt }
import ./billing { Bill, watt_hours_per_unit }
import ./calendar { Period, Year }
import ./catalog { Wire }
import ./valley { Place, Route }
import ./works { Works }

pub type Census = Map<Place, Size>

pub spec fn lists_the_towns(census: Census) -> Bool {
  every place: Place { census.has(place) == place.is_town() }
}

pub fn first_census() -> Census {
  claim lists_the_towns(result)
  claim every town in valley.towns { result.get(town) == town.people }

  Map.of(valley.towns, town => (town, town.people))
}

// A flow has a junction for each Place and a line for each Route, in their order.
pub type Day { pub readonly day: Flow, pub readonly evening: Flow, pub readonly night: Flow }
  claim @day.grid.junctions.size == Place.all.size
  claim @evening.grid.junctions.size == Place.all.size
  claim @night.grid.junctions.size == Place.all.size

pub fn Day.during(self, period: Period) -> read Flow {
  match period {
    :day => @day
    :evening => @evening
    :night => @night
  }
}

// The grid has just these works' lines and generators, and these people, at this time of this year.
pub spec fn is_grid_of(
  grid: Grid,
  works: Works,
  census: Census,
  year: Year,
  period: Period,
) -> Bool {
  grid.junctions.size == Place.all.size
    and grid.lines.size == Route.all.size
    and (every route: Route { is_line_of(grid.lines[Int(route)], route, works.wire(route)) })
    and (every place: Place {
      here = grid.junctions[Int(place)]
      here.demand == calendar.demand(place, census.get(place) else 0, year, period)
        and if place.plant is some(plant) {
          here.capacity == works.units(place) * calendar.output(plant, year, period)
            and here.cost == calendar.fuel_price(plant, year)
        } else {
          here.capacity == 0
        }
    })
}

pub spec fn is_line_of(line: Line, route: Route, wire: Wire?) -> Bool {
  line.from == Int(route.from)
    and line.to == Int(route.to)
    and if wire is some(kind) {
      line.limit == kind.megawatts * 1_000_000 and identical(line.ohms, route.ohms(kind))
    } else {
      line.limit == 0
    }
}

// No route carries more than its wire is rated for, and no place makes more than its generators
// are.
pub spec fn is_within_ratings(flow: Flow, works: Works) -> Bool {
  (every route: Route {
    flow.carried[Int(route)].abs() <= (works.wire(route)?.megawatts else 0) * 1_000_000
  })
    and (every place: Place {
      flow.generated[Int(place)] <= works.units(place) * (place.plant?.megawatts else 0) * 1_000_000
    })
}

// `lit` counts the people who have light, which goes by the share of the evening's demand that's
// met.
pub data Account { town: Place, people: Size, lit: Size, units_wanted: Int, bill: Bill }

pub spec fn is_lit_by(account: Account, evening: Flow) -> Bool {
  (got, wanted) =
    (evening.delivered[Int(account.town)], evening.grid.junctions[Int(account.town)].demand)
  account.lit <= account.people
    and account.lit == if got == 0 { 0 } else { account.people * got / wanted }
    and if account.people > 0 and wanted > 0 { account.is_fully_lit() == (got == wanted) }
}

pub type Report {
  pub readonly year: Year,
  pub readonly flows: Day,
  pub readonly accounts: List<Account>,
  pub readonly fuel: Int,
  pub readonly upkeep: Int,
}
  // Each town has one account, and no other place has any.
  claim @accounts.size == valley.towns.size
  claim every i, account in @accounts { account.town == valley.towns[i] }
  // A town is billed for each whole unit that reached it, and for nothing else.
  claim every account in @accounts { account.bill.units == units_received(@flows, account.town) }
  claim every account in @accounts { is_lit_by(account, @flows.evening) }
  // Fuel is paid for just what each generator made.
  claim @fuel == Place.all.sum(place => fuel_burned(@flows, place))

pub fn Report.new(works: Works, census: Census, year: Year) -> Report {
  proved require lists_the_towns(census)
  claim result.year == year and result.upkeep == works.upkeep()
  claim every period: Period {
    is_grid_of(result.flows.during(period).grid, works, census, year, period)
  }

  claim every period: Period { is_within_ratings(result.flows.during(period), works) }

  claim every account in result.accounts { census.get(account.town) == account.people }

  // No power goes to a place that has no bill.
  claim every place: Place {
    place.is_town() or watt_hours_received(result.flows, place) == 0
  }

  flows = Day {
    day: flow_for(works, census, year, :day),
    evening: flow_for(works, census, year, :evening),
    night: flow_for(works, census, year, :night),
  }

  accounts = valley.towns.map(town => flows.account(town, census[town]))
  Report { year, flows, accounts, fuel: flows.fuel(), upkeep: works.upkeep() }
}

pub spec fn watt_hours_received(flows: Day, town: Place) -> Int {
  at = Int(town)
  365 * (
    10 * flows.day.delivered[at] + 5 * flows.evening.delivered[at] + 9 * flows.night.delivered[at]
  )
}

pub spec fn units_received(flows: Day, town: Place) -> Int {
  watt_hours_received(flows, town) / 1_000_000
}

// In whole dollars.
pub spec fn fuel_burned(flows: Day, place: Place) -> Int {
  365
    * (
      10 * burning(flows.day, place) + 5 * burning(flows.evening, place)
        + 9 * burning(flows.night, place)
    ) / 1_000_000
}

pub spec fn burning(flow: Flow, place: Place) -> Int {
  flow.generated[Int(place)] * flow.grid.junctions[Int(place)].cost
}

pub fn Report.sales(self) -> Int {
  claim result == 70 * valley.towns.sum(town => units_received(@flows, town))

  @accounts.sum(account => account.bill.dollars)
}

pub fn Report.profit(self) -> Int {
  claim result == 70 * valley.towns.sum(town => units_received(@flows, town)) - @fuel - @upkeep

  @sales() - @fuel - @upkeep
}

pub fn Report.people(self) -> Int { @accounts.sum(account => account.people) }
pub fn Report.lit(self) -> Int { @accounts.sum(account => account.lit) }

pub fn Report.account(self, place: Place) -> Account? {
  claim if result is some(found) {
    found.town == place and @accounts.has(found)
  } else {
    not place.is_town()
  }

  @accounts.first_where(account => account.town == place)
}

pub fn Account.is_fully_lit(self) -> Bool { @lit == @people }

// Newcomers only move in beside people who have light.
pub fn Account.newcomers(self) -> Size {
  claim if @town.is_town() { @lit * 4 / 100 <= result <= @lit * 6 / 100 }

  @lit * @town.growth / 100
}

pub fn Report.next_census(self) -> Census {
  claim lists_the_towns(result)
  claim every account in @accounts {
    result.get(account.town) == account.people + account.lit * account.town.growth / 100
  }

  prove every account in @accounts { account.town.is_town() }

  // No town comes twice, so no entry replaces another.
  prove every i, one in @accounts {
    every j, other in @accounts { i == j or one.town != other.town }
  }

  Map.of(@accounts, account => (account.town, account.people + account.newcomers()))
}

fn flow_for(works: Works, census: Census, year: Year, period: Period) -> Flow {
  claim is_grid_of(result.grid, works, census, year, period)
  claim is_within_ratings(result, works)

  dispatch(grid_for(works, census, year, period))
}

fn grid_for(works: Works, census: Census, year: Year, period: Period) -> Grid {
  claim is_grid_of(result, works, census, year, period)

  junctions = Place.all.map(place => {
    demand = calendar.demand(place, census.get(place) else 0, year, period)
    plant = place.plant else return Junction { demand }
    capacity = works.units(place) * calendar.output(plant, year, period)
    Junction { capacity, cost: calendar.fuel_price(plant, year), demand }
  })

  lines = Route.all.map(route => {
    wire = works.wire(route)
    limit = (wire?.megawatts else 0) * megawatt
    ohms = wire.map(kind => route.ohms(kind)) else F64.infinity()
    Line { from: Int(route.from), to: Int(route.to), limit, ohms }
  })

  Grid { junctions, lines }
}

fn Day.account(self, town: Place, people: Size) -> Account {
  claim result.town == town and result.bill.units == units_received(self, town)
  claim result.people == people and is_lit_by(result, @evening)

  at = Int(town)
  peak = @evening.grid.junctions[at].demand
  Account {
    town,
    people,
    lit: if peak == 0 { 0 } else { people * @evening.delivered[at] / peak },
    units_wanted: @watt_hours(flow => flow.grid.junctions[at].demand) / watt_hours_per_unit,
    bill: Bill.for_energy(@watt_hours(flow => flow.delivered[at])),
  }
}

fn Day.fuel(self) -> Int {
  claim result == Place.all.sum(place => fuel_burned(self, place))

  Place.all.sum(place => @fuel_bill(place))
}

fn Day.fuel_bill(self, place: Place) -> Int {
  claim result == fuel_burned(self, place)

  at = Int(place)
  @watt_hours(flow => flow.generated[at] * flow.grid.junctions[at].cost) / watt_hours_per_unit
}

// Adds up some watts over all the hours of a year.
fn Day.watt_hours(self, watts: fn(Flow) -> Int) -> Int {
  365 * Period.all.sum(period => period.hours * watts(@during(period)))
}
