// One town's year: its light, its bill, its compensation and its growth.
import ../power/flow { Flow }
import ./billing { Bill, watt_hours_per_unit }
import ./valley { Place }
import ./year_flows { YearFlows, received_daily, storm_evening, watt_hours_received }

// `lit` counts the people who have light, which goes by the share of the ordinary evening's demand
// that's met. `lit_in_storm` goes by the storm's evening, and is the same if no line falls.
pub data Account {
  town: Place,
  people: Size,
  lit: Size,
  lit_in_storm: Size,
  units_wanted: Int,
  bill: Bill,
  units_lost: Size,
}

pub fn Account.new(flows: YearFlows, town: Place, people: Size) -> Account {
  claim result.town == town and result.bill.units == units_received(flows, town)
  claim result.units_lost == units_missed(flows, town)
  claim result.people == people and is_lit_by(result, result.lit, flows.ordinary.evening)
  claim is_lit_by(result, result.lit_in_storm, storm_evening(flows))

  at = Int(town)
  wanted = flows.watt_hours(flow => flow.grid.junctions[at].demand)
  received = flows.watt_hours(flow => flow.delivered[at])
  without_storm = flows.watt_hours_without_storm(flow => flow.delivered[at])
  Account {
    town,
    people,
    lit: people_lit(flows.ordinary.evening, town, people),
    lit_in_storm: people_lit(flows.during(:evening, true), town, people),
    units_wanted: wanted / watt_hours_per_unit,
    bill: Bill.for_energy(received),
    units_lost: max(0, without_storm - received) / watt_hours_per_unit,
  }
}

fn people_lit(evening: Flow, town: Place, people: Size) -> Size {
  peak = evening.grid.junctions[Int(town)].demand
  if peak == 0 { 0 } else { people * evening.delivered[Int(town)] / peak }
}

pub fn Account.is_fully_lit(self) -> Bool { @lit == @people }

pub fn Account.compensation(self) -> Size { @units_lost * billing.compensation_per_unit }

// Newcomers only move in beside people who have light, and keep it through any storm.
pub fn Account.newcomers(self) -> Size {
  spec fewer = min(@lit, @lit_in_storm)
  claim if @town.is_town() { fewer * 4 / 100 <= result <= fewer * 6 / 100 }

  min(@lit, @lit_in_storm) * @town.growth / 100
}

// The rest is for claims, and is kept apart from the code that it checks.

pub spec fn is_lit_by(account: Account, lit: Int, evening: Flow) -> Bool {
  (got, wanted) =
    (evening.delivered[Int(account.town)], evening.grid.junctions[Int(account.town)].demand)
  lit <= account.people
    and lit == if got == 0 { 0 } else { account.people * got / wanted }
    and if account.people > 0 and wanted > 0 { (lit == account.people) == (got == wanted) }
}

pub spec fn units_received(flows: YearFlows, town: Place) -> Int {
  watt_hours_received(flows, town) / 1_000_000
}

// The whole units by which a town's year falls short of one with no storm.
pub spec fn units_missed(flows: YearFlows, town: Place) -> Int {
  max(0, 365 * received_daily(flows.ordinary, town) - watt_hours_received(flows, town)) / 1_000_000
}
