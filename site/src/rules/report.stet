// One year of running the company's works: the flows, the bills and the profit.
import ../power/flow { Flow }
import ./billing { Bill, watt_hours_per_unit }
import ./calendar { Year }
import ./census { Census, lists_the_towns }
import ./day { Day }
import ./valley { Place }
import ./works { Works }
import ./year_flows { YearFlows, received_daily, storm_evening, watt_hours_received }

// `lit` counts the people who have light, which goes by the share of the ordinary evening's demand
// that's met. `lit_in_storm` goes by the storm's evening, and is the same if no line falls.
pub data Account {
  town: Place,
  people: Size,
  lit: Size,
  lit_in_storm: Size,
  units_wanted: Int,
  bill: Bill,
  units_lost: Size,
}

pub spec fn is_lit_by(account: Account, lit: Int, evening: Flow) -> Bool {
  (got, wanted) =
    (evening.delivered[Int(account.town)], evening.grid.junctions[Int(account.town)].demand)
  lit <= account.people
    and lit == if got == 0 { 0 } else { account.people * got / wanted }
    and if account.people > 0 and wanted > 0 { (lit == account.people) == (got == wanted) }
}

pub type Report {
  pub readonly year: Year,
  pub readonly flows: YearFlows,
  pub readonly accounts: List<Account>,
  pub readonly fuel: Int,
  pub readonly upkeep: Int,
}
  // Each town has one account, and no other place has any.
  claim @accounts.size == valley.towns.size
  claim every i, account in @accounts { account.town == valley.towns[i] }
  // A town is billed for each whole unit that reached it, and for nothing else.
  claim every account in @accounts { account.bill.units == units_received(@flows, account.town) }
  // It's compensated for each whole unit that a storm cost it, whatever other towns gained.
  claim every account in @accounts { account.units_lost == units_missed(@flows, account.town) }
  claim every account in @accounts {
    is_lit_by(account, account.lit, @flows.ordinary.evening)
      and account.is_fully_lit() == (account.lit == account.people)
  }
  claim every account in @accounts {
    is_lit_by(account, account.lit_in_storm, storm_evening(@flows))
  }
  // Fuel is paid for just what each generator made.
  claim @fuel == Place.all.sum(place => fuel_burned(@flows, place))

pub fn Report.new(works: Works, census: Census, year: Year) -> Report {
  proved require lists_the_towns(census)
  claim result.year == year and result.upkeep == works.upkeep()
  claim identical(result.flows, YearFlows(works, census, year))
  claim every account in result.accounts { census.get(account.town) == account.people }

  flows = YearFlows(works, census, year)
  accounts = valley.towns.map(town => account_for(flows, town, census[town]))
  fuel = fuel_for(flows)
  Report { year, flows, accounts, fuel, upkeep: works.upkeep() }
}

pub spec fn units_received(flows: YearFlows, town: Place) -> Int {
  watt_hours_received(flows, town) / 1_000_000
}

// The whole units by which a town's year falls short of one with no storm.
pub spec fn units_missed(flows: YearFlows, town: Place) -> Int {
  max(0, 365 * received_daily(flows.ordinary, town) - watt_hours_received(flows, town)) / 1_000_000
}

// In whole dollars.
pub spec fn fuel_burned(flows: YearFlows, place: Place) -> Int {
  down = flows.outage else return 365 * burned_daily(flows.ordinary, place) / 1_000_000
  (
    (365 - down.days) * burned_daily(flows.ordinary, place)
      + down.days * burned_daily(down.flows, place)
  ) / 1_000_000
}

pub spec fn burned_daily(flows: Day, place: Place) -> Int {
  10 * burning(flows.day, place)
    + 5 * burning(flows.evening, place)
    + 9 * burning(flows.night, place)
}

pub spec fn burning(flow: Flow, place: Place) -> Int {
  flow.generated[Int(place)] * flow.grid.junctions[Int(place)].cost
}

pub fn Report.sales(self) -> Int {
  claim result == 70 * valley.towns.sum(town => units_received(@flows, town))

  @accounts.sum(account => account.bill.dollars)
}

pub fn Report.repair(self) -> Int { @flows.outage?.repair else 0 }

pub fn Report.compensation(self) -> Int {
  claim result == 200 * valley.towns.sum(town => units_missed(@flows, town))

  @accounts.sum(account => account.compensation())
}

// No unit is both billed and compensated, and none is paid for that the town wouldn't have had.
pub proof fn compensation_is_for_real_losses(report: Report) {
  claim every account in report.accounts {
    account.units_lost == 0
      or (report.flows.outage is not none
        and account.bill.units + account.units_lost
          <= 365 * received_daily(report.flows.ordinary, account.town) / 1_000_000)
  }
}

pub fn Report.storm_cost(self) -> Int { @repair() + @compensation() }

// What towns would be billed for if every day were an ordinary one.
pub fn Report.units_without_storm(self) -> Int {
  valley.towns.sum(
    town => @flows.watt_hours_without_storm(flow => flow.delivered[Int(town)]) / watt_hours_per_unit
  )
}

pub fn Report.profit(self) -> Int {
  claim result
    == 70 * valley.towns.sum(town => units_received(@flows, town))
      - @fuel
      - @upkeep
      - (@flows.outage?.repair else 0)
      - 200 * valley.towns.sum(town => units_missed(@flows, town))

  @sales() - @fuel - @upkeep - @repair() - @compensation()
}

pub fn Report.lit(self) -> Int { @accounts.sum(account => account.lit) }

pub fn Report.account(self, place: Place) -> Account? {
  claim if result is some(found) {
    found.town == place and @accounts.has(found)
  } else {
    not place.is_town()
  }

  @accounts.first_where(account => account.town == place)
}

pub fn Account.is_fully_lit(self) -> Bool { @lit == @people }

pub fn Account.compensation(self) -> Size { @units_lost * billing.compensation_per_unit }

// Newcomers only move in beside people who have light, and keep it through any storm.
pub fn Account.newcomers(self) -> Size {
  spec fewer = min(@lit, @lit_in_storm)
  claim if @town.is_town() { fewer * 4 / 100 <= result <= fewer * 6 / 100 }

  min(@lit, @lit_in_storm) * @town.growth / 100
}

pub fn Report.next_census(self) -> Census {
  claim lists_the_towns(result)
  claim every account in @accounts {
    result.get(account.town)
      == account.people + min(account.lit, account.lit_in_storm) * account.town.growth / 100
  }

  prove every account in @accounts { account.town.is_town() }
  prove every town in valley.towns {
    any account in @accounts { account.town == town }
  }

  prove every place: Place { valley.towns.has(place) == place.is_town() }

  // No town comes twice, so no entry replaces another.
  prove every i, one in @accounts {
    every j, other in @accounts { i == j or one.town != other.town }
  }

  Map.of(@accounts, account => (account.town, account.people + account.newcomers()))
}

fn account_for(flows: YearFlows, town: Place, people: Size) -> Account {
  claim result.town == town and result.bill.units == units_received(flows, town)
  claim result.units_lost == units_missed(flows, town)
  claim result.people == people and is_lit_by(result, result.lit, flows.ordinary.evening)
  claim is_lit_by(result, result.lit_in_storm, storm_evening(flows))

  at = Int(town)
  wanted = flows.watt_hours(flow => flow.grid.junctions[at].demand)
  received = flows.watt_hours(flow => flow.delivered[at])
  without_storm = flows.watt_hours_without_storm(flow => flow.delivered[at])
  Account {
    town,
    people,
    lit: people_lit(flows.ordinary.evening, town, people),
    lit_in_storm: people_lit(flows.during(:evening, true), town, people),
    units_wanted: wanted / watt_hours_per_unit,
    bill: Bill.for_energy(received),
    units_lost: max(0, without_storm - received) / watt_hours_per_unit,
  }
}

fn people_lit(evening: Flow, town: Place, people: Size) -> Size {
  peak = evening.grid.junctions[Int(town)].demand
  if peak == 0 { 0 } else { people * evening.delivered[Int(town)] / peak }
}

fn fuel_for(flows: YearFlows) -> Int {
  claim result == Place.all.sum(place => fuel_burned(flows, place))

  Place.all.sum(place => fuel_bill(flows, place))
}

fn fuel_bill(flows: YearFlows, place: Place) -> Int {
  claim result == fuel_burned(flows, place)

  at = Int(place)
  flows.watt_hours(flow => flow.generated[at] * flow.grid.junctions[at].cost) / watt_hours_per_unit
}
