// One year of running the company's works: the flows, the bills and the profit.
import ../power/dispatch { dispatch }
import ../power/flow { Flow }
import ../power/grid { Grid, Junction, Line, megawatt }
import ./billing { Bill, watt_hours_per_unit }
import ./calendar { Period, Year }
import ./catalog { Wire }
import ./valley { Place, Route }
import ./works { Works }

pub type Census = Map<Place, Size>

pub fn first_census() -> Census { Map.of(valley.towns, town => (town, town.people)) }

// A flow has a junction for each Place and a line for each Route, in their order.
pub data Day { day: Flow, evening: Flow, night: Flow }

pub fn Day.during(self, period: Period) -> read Flow {
  match period {
    :day => @day
    :evening => @evening
    :night => @night
  }
}

// The grid has just these works' lines and generators, and these people, at this time of this year.
pub spec fn is_grid_of(
  grid: Grid,
  works: Works,
  census: Census,
  year: Year,
  period: Period,
) -> Bool {
  grid.junctions.size == Place.all.size
    and grid.lines.size == Route.all.size
    and (every route: Route { is_line_of(grid.lines[Int(route)], route, works.wire(route)) })
    and (every place: Place {
      here = grid.junctions[Int(place)]
      here.demand == calendar.demand(place, census.get(place) else 0, year, period)
        and if place.plant is some(plant) {
          here.capacity == works.units(place) * calendar.output(plant, year, period)
            and here.cost == calendar.fuel_price(plant, year)
        } else {
          here.capacity == 0
        }
    })
}

pub spec fn is_line_of(line: Line, route: Route, wire: Wire?) -> Bool {
  line.from == Int(route.from)
    and line.to == Int(route.to)
    and if wire is some(kind) {
      line.limit == kind.megawatts * 1_000_000 and identical(line.ohms, route.ohms(kind))
    } else {
      line.limit == 0
    }
}

// No route carries more than its wire is rated for, and no place makes more than its generators
// are.
pub spec fn is_within_ratings(flow: Flow, works: Works) -> Bool {
  (every route: Route {
    flow.carried[Int(route)].abs() <= (works.wire(route)?.megawatts else 0) * 1_000_000
  })
    and (every place: Place {
      flow.generated[Int(place)] <= works.units(place) * (place.plant?.megawatts else 0) * 1_000_000
    })
}

// `lit` counts the people who have light, which goes by the share of the evening's demand that's
// met.
pub data Account { town: Place, people: Size, lit: Size, units_wanted: Int, bill: Bill }

pub data Report { year: Year, flows: Day, accounts: List<Account>, fuel: Int, upkeep: Int }

pub fn Report.new(works: Works, census: Census, year: Year) -> Report {
  claim result.year == year
  claim every period: Period {
    is_grid_of(result.flows.during(period).grid, works, census, year, period)
  }

  claim every period: Period { is_within_ratings(result.flows.during(period), works) }

  // A town is billed for each whole unit that reached it, and for nothing else.
  claim every account in result.accounts {
    account.bill.units == watt_hours_received(result.flows, account.town) / 1_000_000
  }

  flows = Day {
    day: dispatch(grid_for(works, census, year, :day)),
    evening: dispatch(grid_for(works, census, year, :evening)),
    night: dispatch(grid_for(works, census, year, :night)),
  }

  accounts = census.map((town, people) => flows.account(town, people))
  fuel = Place.all.sum(place => flows.fuel_bill(place))
  Report { year, flows, accounts, fuel, upkeep: works.upkeep() }
}

pub spec fn watt_hours_received(flows: Day, town: Place) -> Int {
  at = Int(town)
  365 * (
    10 * flows.day.delivered[at] + 5 * flows.evening.delivered[at] + 9 * flows.night.delivered[at]
  )
}

pub fn Report.sales(self) -> Int { @accounts.sum(account => account.bill.dollars) }
pub fn Report.profit(self) -> Int { @sales() - @fuel - @upkeep }
pub fn Report.people(self) -> Int { @accounts.sum(account => account.people) }
pub fn Report.lit(self) -> Int { @accounts.sum(account => account.lit) }

pub fn Report.account(self, place: Place) -> Account? {
  @accounts.first_where(account => account.town == place)
}

pub fn Account.is_fully_lit(self) -> Bool { @lit == @people }

// Newcomers only move in beside people who have light.
pub fn Account.newcomers(self) -> Size { @lit * @town.growth / 100 }

pub fn Report.next_census(self) -> Census {
  Map.of(@accounts, account => (account.town, account.people + account.newcomers()))
}

fn grid_for(works: Works, census: Census, year: Year, period: Period) -> Grid {
  claim is_grid_of(result, works, census, year, period)

  junctions = Place.all.map(place => {
    demand = calendar.demand(place, census.get(place) else 0, year, period)
    plant = place.plant else return Junction { demand }
    capacity = works.units(place) * calendar.output(plant, year, period)
    Junction { capacity, cost: calendar.fuel_price(plant, year), demand }
  })

  lines = Route.all.map(route => {
    wire = works.wire(route)
    limit = (wire?.megawatts else 0) * megawatt
    ohms = wire.map(kind => route.ohms(kind)) else F64.infinity()
    Line { from: Int(route.from), to: Int(route.to), limit, ohms }
  })

  Grid { junctions, lines }
}

fn Day.account(self, town: Place, people: Size) -> Account {
  claim result.town == town and result.bill.units == watt_hours_received(self, town) / 1_000_000

  at = Int(town)
  peak = @evening.grid.junctions[at].demand
  Account {
    town,
    people,
    lit: if peak == 0 { 0 } else { people * @evening.delivered[at] / peak },
    units_wanted: @watt_hours(flow => flow.grid.junctions[at].demand) / watt_hours_per_unit,
    bill: Bill.for_energy(@watt_hours(flow => flow.delivered[at])),
  }
}

fn Day.fuel_bill(self, place: Place) -> Int {
  at = Int(place)
  @watt_hours(flow => flow.generated[at] * flow.grid.junctions[at].cost) / watt_hours_per_unit
}

// Adds up some watts over all the hours of a year.
fn Day.watt_hours(self, watts: fn(Flow) -> Int) -> Int {
  365 * Period.all.sum(period => period.hours * watts(@during(period)))
}
