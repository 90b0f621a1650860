// One year's books: the towns' accounts, the costs and the profit.
import ../power/flow { Flow }
import ./account { Account, is_lit_by, units_missed, units_received }
import ./billing { watt_hours_per_unit }
import ./calendar { Year }
import ./census { Census, lists_the_towns }
import ./day { Day }
import ./valley { Place }
import ./works { Works }
import ./year_flows { YearFlows, received_daily, storm_evening }

pub type Report {
  pub readonly year: Year,
  pub readonly flows: YearFlows,
  pub readonly accounts: List<Account>,
  pub readonly fuel: Int,
  pub readonly upkeep: Int,
}
  // Each town has one account, and no other place has any.
  claim @accounts.size == valley.towns.size
  claim every i, account in @accounts { account.town == valley.towns[i] }
  // A town is billed for each whole unit that reached it, and for nothing else.
  claim every account in @accounts { account.bill.units == units_received(@flows, account.town) }
  // It's compensated for each whole unit that a storm cost it, whatever other towns gained.
  claim every account in @accounts { account.units_lost == units_missed(@flows, account.town) }
  claim every account in @accounts {
    is_lit_by(account, account.lit, @flows.ordinary.evening)
      and account.is_fully_lit() == (account.lit == account.people)
  }
  claim every account in @accounts {
    is_lit_by(account, account.lit_in_storm, storm_evening(@flows))
  }
  // Fuel is paid for just what each generator made.
  claim @fuel == Place.all.sum(place => fuel_burned(@flows, place))

pub fn Report.new(works: Works, census: Census, year: Year) -> Report {
  proved require lists_the_towns(census)
  claim result.year == year and result.upkeep == works.upkeep()
  claim identical(result.flows, YearFlows(works, census, year))
  claim every account in result.accounts { census.get(account.town) == account.people }

  flows = YearFlows(works, census, year)
  accounts = valley.towns.map(town => Account(flows, town, census[town]))
  fuel = fuel_for(flows)
  Report { year, flows, accounts, fuel, upkeep: works.upkeep() }
}

fn fuel_for(flows: YearFlows) -> Int {
  claim result == Place.all.sum(place => fuel_burned(flows, place))

  Place.all.sum(place => fuel_bill(flows, place))
}

fn fuel_bill(flows: YearFlows, place: Place) -> Int {
  claim result == fuel_burned(flows, place)

  at = Int(place)
  flows.watt_hours(flow => flow.generated[at] * flow.grid.junctions[at].cost) / watt_hours_per_unit
}

pub fn Report.sales(self) -> Int {
  claim result == 70 * valley.towns.sum(town => units_received(@flows, town))

  @accounts.sum(account => account.bill.dollars)
}

pub fn Report.repair(self) -> Int { @flows.outage?.repair else 0 }

pub fn Report.compensation(self) -> Int {
  claim result == 200 * valley.towns.sum(town => units_missed(@flows, town))

  @accounts.sum(account => account.compensation())
}

pub fn Report.storm_cost(self) -> Int { @repair() + @compensation() }

pub fn Report.profit(self) -> Int {
  claim result
    == 70 * valley.towns.sum(town => units_received(@flows, town))
      - @fuel
      - @upkeep
      - (@flows.outage?.repair else 0)
      - 200 * valley.towns.sum(town => units_missed(@flows, town))

  @sales() - @fuel - @upkeep - @repair() - @compensation()
}

// What towns would be billed for if every day were an ordinary one.
pub fn Report.units_without_storm(self) -> Int {
  valley.towns.sum(
    town => @flows.watt_hours_without_storm(flow => flow.delivered[Int(town)]) / watt_hours_per_unit
  )
}

pub fn Report.lit(self) -> Int { @accounts.sum(account => account.lit) }

pub fn Report.account(self, place: Place) -> Account? {
  claim if result is some(found) {
    found.town == place and @accounts.has(found)
  } else {
    not place.is_town()
  }

  @accounts.first_where(account => account.town == place)
}

pub fn Report.next_census(self) -> Census {
  claim lists_the_towns(result)
  claim every account in @accounts {
    result.get(account.town)
      == account.people + min(account.lit, account.lit_in_storm) * account.town.growth / 100
  }

  prove every account in @accounts { account.town.is_town() }
  prove every town in valley.towns {
    any account in @accounts { account.town == town }
  }

  prove every place: Place { valley.towns.has(place) == place.is_town() }

  // No town comes twice, so no entry replaces another.
  prove every i, one in @accounts {
    every j, other in @accounts { i == j or one.town != other.town }
  }

  Map.of(@accounts, account => (account.town, account.people + account.newcomers()))
}

// The rest is for claims, and is kept apart from the code that it checks.

// No unit is both billed and compensated, and none is paid for that the town wouldn't have had.
pub proof fn compensation_is_for_real_losses(report: Report) {
  claim every account in report.accounts {
    account.units_lost == 0
      or (report.flows.outage is not none
        and account.bill.units + account.units_lost
          <= 365 * received_daily(report.flows.ordinary, account.town) / 1_000_000)
  }
}

// In whole dollars.
spec fn fuel_burned(flows: YearFlows, place: Place) -> Int {
  down = flows.outage else return 365 * burned_daily(flows.ordinary, place) / 1_000_000
  (
    (365 - down.days) * burned_daily(flows.ordinary, place)
      + down.days * burned_daily(down.flows, place)
  ) / 1_000_000
}

spec fn burned_daily(flows: Day, place: Place) -> Int {
  10 * burning(flows.day, place)
    + 5 * burning(flows.evening, place)
    + 9 * burning(flows.night, place)
}

spec fn burning(flow: Flow, place: Place) -> Int {
  flow.generated[Int(place)] * flow.grid.junctions[Int(place)].cost
}
