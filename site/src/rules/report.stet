// One year of running the company's works: the flows, the bills and the profit.
import ../power/flow { Flow }
import ../power/grid { Grid }
import ./billing { Bill, watt_hours_per_unit }
import ./calendar { Period, Year }
import ./census { Census, lists_the_towns }
import ./day { Day, is_grid_of, is_within_ratings, lacks_only }
import ./storm { Outage, is_storm_of, outage_in }
import ./valley { Place, Route }
import ./works { Works }

// `lit` counts the people who have light, which goes by the share of the ordinary evening's demand
// that's met. `lit_in_storm` goes by the storm's evening, and is the same if no line falls.
pub data Account {
  town: Place,
  people: Size,
  lit: Size,
  lit_in_storm: Size,
  units_wanted: Int,
  bill: Bill,
  units_lost: Size,
}

pub spec fn is_lit_by(account: Account, lit: Int, evening: Flow) -> Bool {
  (got, wanted) =
    (evening.delivered[Int(account.town)], evening.grid.junctions[Int(account.town)].demand)
  lit <= account.people
    and lit == if got == 0 { 0 } else { account.people * got / wanted }
    and if account.people > 0 and wanted > 0 { (lit == account.people) == (got == wanted) }
}

pub spec fn storm_evening(flows: Day, outage: Outage?) -> Flow {
  if outage is some(down) { down.flows.evening } else { flows.evening }
}

// `flows` are for the ordinary days.
pub type Report {
  pub readonly year: Year,
  pub readonly flows: Day,
  pub readonly outage: Outage?,
  pub readonly accounts: List<Account>,
  pub readonly fuel: Int,
  pub readonly upkeep: Int,
}
  // Each town has one account, and no other place has any.
  claim @accounts.size == valley.towns.size
  claim every i, account in @accounts { account.town == valley.towns[i] }
  // A town is billed for each whole unit that reached it, and for nothing else.
  claim every account in @accounts {
    account.bill.units == units_received(@flows, @outage, account.town)
  }
  // It's compensated for each whole unit that a storm cost it, whatever other towns gained.
  claim every account in @accounts {
    account.units_lost == units_missed(@flows, @outage, account.town)
  }
  claim every account in @accounts {
    is_lit_by(account, account.lit, @flows.evening)
      and account.is_fully_lit() == (account.lit == account.people)
  }
  claim every account in @accounts {
    is_lit_by(account, account.lit_in_storm, storm_evening(@flows, @outage))
  }
  // Fuel is paid for just what each generator made.
  claim @fuel == Place.all.sum(place => fuel_burned(@flows, @outage, place))

pub fn Report.new(works: Works, census: Census, year: Year) -> Report {
  proved require lists_the_towns(census)
  claim result.year == year and result.upkeep == works.upkeep()
  claim every period: Period {
    is_grid_of(result.flows.during(period).grid, works, census, year, period)
  }

  claim every period: Period { is_within_ratings(result.flows.during(period), works) }

  claim is_storm_of(result.outage, result.flows, works, year)
  claim if result.outage is some(down) {
    every period: Period { is_within_ratings(down.flows.during(period), works) }
  }

  claim every account in result.accounts { census.get(account.town) == account.people }

  // No power goes to a place that has no bill.
  claim every place: Place {
    place.is_town() or watt_hours_received(result.flows, result.outage, place) == 0
  }

  flows = Day(works, census, year)
  outage = outage_in(year, works, flows)
  proof if outage is some(down) {
    storm_keeps_the_rules(down.flows.day, flows.day.grid, down.route, works, census, year, :day)
    storm_keeps_the_rules(
      down.flows.evening, flows.evening.grid, down.route, works, census, year, :evening,
    )
    storm_keeps_the_rules(
      down.flows.night, flows.night.grid, down.route, works, census, year, :night,
    )
  }

  Report {
    year,
    flows,
    outage,
    accounts: valley.towns.map(town => account_for(flows, outage, town, census[town])),
    fuel: fuel_for(flows, outage),
    upkeep: works.upkeep(),
  }
}

// Taking a line out of a grid raises no limit, and adds no demand.
proof fn storm_keeps_the_rules(
  flow: Flow,
  ordinary: Grid,
  fallen: Route,
  works: Works,
  census: Census,
  year: Year,
  period: Period,
) {
  require lists_the_towns(census) and is_grid_of(ordinary, works, census, year, period)
  require lacks_only(flow.grid, ordinary, fallen)
  claim is_within_ratings(flow, works)
  claim every place: Place { place.is_town() or flow.delivered[Int(place)] == 0 }
}

pub spec fn received_daily(flows: Day, town: Place) -> Int {
  at = Int(town)
  10 * flows.day.delivered[at] + 5 * flows.evening.delivered[at] + 9 * flows.night.delivered[at]
}

pub spec fn watt_hours_received(flows: Day, outage: Outage?, town: Place) -> Int {
  down = outage else return 365 * received_daily(flows, town)
  (365 - down.days) * received_daily(flows, town) + down.days * received_daily(down.flows, town)
}

pub spec fn units_received(flows: Day, outage: Outage?, town: Place) -> Int {
  watt_hours_received(flows, outage, town) / 1_000_000
}

// The whole units by which a town's year falls short of one with no storm.
pub spec fn units_missed(flows: Day, outage: Outage?, town: Place) -> Int {
  max(0, 365 * received_daily(flows, town) - watt_hours_received(flows, outage, town)) / 1_000_000
}

// In whole dollars.
pub spec fn fuel_burned(flows: Day, outage: Outage?, place: Place) -> Int {
  down = outage else return 365 * burned_daily(flows, place) / 1_000_000
  ((365 - down.days) * burned_daily(flows, place) + down.days * burned_daily(down.flows, place))
    / 1_000_000
}

pub spec fn burned_daily(flows: Day, place: Place) -> Int {
  10 * burning(flows.day, place)
    + 5 * burning(flows.evening, place)
    + 9 * burning(flows.night, place)
}

pub spec fn burning(flow: Flow, place: Place) -> Int {
  flow.generated[Int(place)] * flow.grid.junctions[Int(place)].cost
}

pub fn Report.sales(self) -> Int {
  claim result == 70 * valley.towns.sum(town => units_received(@flows, @outage, town))

  @accounts.sum(account => account.bill.dollars)
}

pub fn Report.repair(self) -> Int { @outage?.repair else 0 }

pub fn Report.compensation(self) -> Int {
  claim result == 200 * valley.towns.sum(town => units_missed(@flows, @outage, town))

  @accounts.sum(account => account.compensation())
}

// No unit is both billed and compensated, and none is paid for that the town wouldn't have had.
pub proof fn compensation_is_for_real_losses(report: Report) {
  claim every account in report.accounts {
    account.units_lost == 0
      or (report.outage is not none
        and account.bill.units + account.units_lost
          <= units_received(report.flows, none, account.town))
  }
}

pub fn Report.storm_cost(self) -> Int { @repair() + @compensation() }

// What towns would be billed for if every day were an ordinary one.
pub fn Report.units_without_storm(self) -> Int {
  valley.towns.sum(
    town => over_the_year(@flows, none, flow => flow.delivered[Int(town)]) / watt_hours_per_unit
  )
}

pub fn Report.profit(self) -> Int {
  claim result
    == 70 * valley.towns.sum(town => units_received(@flows, @outage, town))
      - @fuel
      - @upkeep
      - (@outage?.repair else 0)
      - 200 * valley.towns.sum(town => units_missed(@flows, @outage, town))

  @sales() - @fuel - @upkeep - @repair() - @compensation()
}

// With `in_storm`, this is for the days while a line is down, if the year has any.
pub fn Report.flow(self, period: Period, in_storm: Bool) -> read Flow {
  if in_storm and @outage is some(down) { down.flows.during(period) } else { @flows.during(period) }
}

pub fn Report.people(self) -> Int { @accounts.sum(account => account.people) }
pub fn Report.lit(self) -> Int { @accounts.sum(account => account.lit) }

pub fn Report.account(self, place: Place) -> Account? {
  claim if result is some(found) {
    found.town == place and @accounts.has(found)
  } else {
    not place.is_town()
  }

  @accounts.first_where(account => account.town == place)
}

pub fn Account.is_fully_lit(self) -> Bool { @lit == @people }

pub fn Account.compensation(self) -> Size { @units_lost * billing.compensation_per_unit }

// Newcomers only move in beside people who have light, and keep it through any storm.
pub fn Account.newcomers(self) -> Size {
  spec fewer = min(@lit, @lit_in_storm)
  claim if @town.is_town() { fewer * 4 / 100 <= result <= fewer * 6 / 100 }

  min(@lit, @lit_in_storm) * @town.growth / 100
}

pub fn Report.next_census(self) -> Census {
  claim lists_the_towns(result)
  claim every account in @accounts {
    result.get(account.town)
      == account.people + min(account.lit, account.lit_in_storm) * account.town.growth / 100
  }

  prove every account in @accounts { account.town.is_town() }
  prove every town in valley.towns {
    any account in @accounts { account.town == town }
  }

  prove every place: Place { valley.towns.has(place) == place.is_town() }

  // No town comes twice, so no entry replaces another.
  prove every i, one in @accounts {
    every j, other in @accounts { i == j or one.town != other.town }
  }

  Map.of(@accounts, account => (account.town, account.people + account.newcomers()))
}

fn account_for(flows: Day, outage: Outage?, town: Place, people: Size) -> Account {
  claim result.town == town and result.bill.units == units_received(flows, outage, town)
  claim result.units_lost == units_missed(flows, outage, town)
  claim result.people == people and is_lit_by(result, result.lit, flows.evening)
  claim is_lit_by(result, result.lit_in_storm, storm_evening(flows, outage))

  at = Int(town)
  lit = people_lit(flows.evening, town, people)
  wanted = over_the_year(flows, outage, flow => flow.grid.junctions[at].demand)
  received = over_the_year(flows, outage, flow => flow.delivered[at])
  without_storm = over_the_year(flows, none, flow => flow.delivered[at])
  Account {
    town,
    people,
    lit,
    lit_in_storm: if outage is some(down) {
      people_lit(down.flows.evening, town, people)
    } else {
      lit
    },
    units_wanted: wanted / watt_hours_per_unit,
    bill: Bill.for_energy(received),
    units_lost: max(0, without_storm - received) / watt_hours_per_unit,
  }
}

fn people_lit(evening: Flow, town: Place, people: Size) -> Size {
  peak = evening.grid.junctions[Int(town)].demand
  if peak == 0 { 0 } else { people * evening.delivered[Int(town)] / peak }
}

fn fuel_for(flows: Day, outage: Outage?) -> Int {
  claim result == Place.all.sum(place => fuel_burned(flows, outage, place))

  Place.all.sum(place => fuel_bill(flows, outage, place))
}

fn fuel_bill(flows: Day, outage: Outage?, place: Place) -> Int {
  claim result == fuel_burned(flows, outage, place)

  at = Int(place)
  over_the_year(flows, outage, flow => flow.generated[at] * flow.grid.junctions[at].cost)
    / watt_hours_per_unit
}

// Adds up some watts over all the hours of a year, on both kinds of day.
fn over_the_year(flows: Day, outage: Outage?, watts: fn(Flow) -> Int) -> Int {
  down = outage else return 365 * flows.watt_hours(watts)
  (365 - down.days) * flows.watt_hours(watts) + down.days * down.flows.watt_hours(watts)
}
