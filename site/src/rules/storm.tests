import ./census { first_census }
import ./readings
import ./replay { Replay }
import ./report { Report }
import ./samples {
  account_of, in_first_storm, kilowatts, kilowatts_to, loop_by_high_fold, pylons, steel, timber,
  years,
}
import ./valley { Place }
import ./works { Order }

// The line that would fall in year 1, when each person wants just 1 kW.
fn felled(orders: [Order], people: [(Place, Size)] = []) -> Route? {
  var census = first_census()
  for (town, count) in people { census[town] = count }

  works = Works().after(orders)
  line_to_fall(works, Day(works, census, 1).evening)
}

test "great pylons never fall, however much depends on them" {
  expect felled([pylons(:heron_alderby)]) is none
  expect felled([:line(:heron_alderby, none)]) is none
  expect felled([pylons(:heron_alderby), timber(:gale_falls)]) == Route.gale_falls
  expect felled([steel(:heron_alderby)]) == Route.heron_alderby
}

test "a longer line falls if it's within 10 kW of the worst, and no further" {
  // Each town has a line of its own from the dam, and Alderby has 2,400 people.
  spur = [timber(:heron_fold)]
  expect felled(spur, people: [(:high_fold, 2_390)]) == Route.heron_fold
  expect felled(spur, people: [(:high_fold, 2_389)]) == Route.heron_alderby
}

test "a tie is measured from the worst line, and not from another that's tied" {
  // The lines to Alderby, High Fold and Thornby are 12, 20 and 22 km long.
  spurs = [timber(:heron_fold), timber(:heron_thornby)]
  expect felled(spurs, people: [(:high_fold, 2_392), (:thornby, 2_384)]) == Route.heron_fold
}

test "of tied lines that are as long as each other, the first by its name on the page falls" {
  // Each is 20 km. In the table of routes, Heron Dam's comes first and Barley End's last.
  idle = [
    Order.plant(:heron_dam, 0), timber(:heron_fold), timber(:gale_slatewell),
    timber(:barley_saltmouth),
  ]
  expect felled(idle[..3]) == Route.gale_slatewell
  expect felled(idle) == Route.barley_saltmouth
}

// The reports for years 9 and 10, after these purchases in year 9.
fn first_storm(orders: List<Order>) -> (Report, Report) {
  replay = Replay(in_first_storm(orders))
  expect replay.refusals.is_empty()
  var company = copy replay.company
  (company.run_year(), company.run_year())
}

fn outage_of(year: Report) -> Outage { year.flows.outage else panic("nothing fell") }

fn gained(reports: (Report, Report), town: Place) -> Int {
  account_of(reports.1, town).people - account_of(reports.0, town).people
}

test "the only line falls, and Alderby is dark for 60 days and doesn't grow" {
  expect Replay(years(8)).company.cash == 12_635_204
  (year, next) = first_storm([])
  (down, alderby) = (outage_of(year), account_of(year, :alderby))
  expect (down.route, down.days) == (:heron_alderby, 60)
  expect Period.all.all(period => down.flows.during(period).delivered.sum() == 0)
  expect (alderby.bill.units, alderby.units_lost) == (20_739, 4_079)
  expect (year.sales(), year.fuel, year.upkeep) == (1_451_730, 82_959, 648_000)
  expect (year.repair(), year.compensation(), year.profit()) == (120_000, 815_800, -215_029)
  expect (year.lit(), next.lit(), account_of(next, :alderby).people) == (3_542, 3_542, 3_542)
  expect next.flows.outage is none
}

test "a diesel set that's idle on ordinary days carries part of a town through the storm" {
  (year, next) = first_storm([:plant(:alderby, 1)])
  alderby = account_of(year, :alderby)
  expect Period.all.all(
    period => readings.generated(year.flows.ordinary.during(period), :alderby) == 0
  )
  expect readings.generated(outage_of(year).flows.evening, :alderby) == 2_000_000
  expect (alderby.bill.units, alderby.compensation()) == (23_538, 256_200)
  expect (gained((year, next), :alderby), year.profit()) == (86, 264_644)
}

test "steel is back in 30 days, and great pylons cost nothing" {
  (on_steel, _) = first_storm([steel(:heron_alderby)])
  expect (outage_of(on_steel).days, on_steel.repair(), on_steel.compensation())
    == (30, 456_000, 407_800)

  (on_pylons, next) = first_storm([pylons(:heron_alderby)])
  expect on_pylons.flows.outage is none and (on_pylons.repair(), on_pylons.compensation()) == (0, 0)
  expect gained((on_pylons, next), :alderby) == 177
}

test "a loop loses its longest line, and no power" {
  (year, _) = first_storm(loop_by_high_fold)
  down = outage_of(year)
  expect down.route == :heron_fold
  expect kilowatts(readings.carried(down.flows.evening, :heron_alderby)) == 5_269
  expect kilowatts(readings.arriving(down.flows.evening, :fold_alderby, :high_fold)) == 1_160
  expect (year.repair(), year.compensation(), year.profit()) == (200_000, 0, 1_116_512)
}

test "the worst line to lose isn't the busiest, and a town that gains offsets no other's loss" {
  (year, next) = first_storm(loop_by_high_fold + [timber(:alderby_kingsmead)])
  (down, evening) = (outage_of(year), year.flows.ordinary.evening)
  expect down.route == :alderby_kingsmead
  expect readings.carried(evening, :heron_alderby) > readings.carried(evening, down.route)
  expect account_of(year, :kingsmead).compensation() == 1_490_800
  expect [evening, down.flows.evening].map(flow => kilowatts(readings.delivered(flow, :alderby)))
    == [4_051, 4_109]
  expect account_of(year, :alderby).compensation() == 0 and year.compensation() == 1_490_800
  expect (gained((year, next), :kingsmead), gained((year, next), :alderby)) == (0, 174)
}

test "the longer of the dam's two lines falls, and the towns share what the other can carry" {
  (year, _) =
    first_storm([timber(:heron_thornby), timber(:thornby_kingsmead), timber(:alderby_kingsmead)])
  down = outage_of(year)
  expect [Route.heron_alderby, :heron_thornby].map(
    route => kilowatts(loss_without(year.flows.ordinary.evening, route))
  ) == [4_000, 4_000]
  expect down.route == :heron_thornby and readings.is_full(down.flows.evening, :heron_alderby)

  towns = [Place.alderby, :thornby, :kingsmead]
  expect kilowatts_to(down.flows.evening, towns) == [2_896, 1_044, 4_060]
  expect towns.map(town => account_of(year, town).units_lost) == [826, 462, 1_554]
  expect year.compensation() == 568_400
}

test "a storm can overdraw the company" {
  // This leaves $35,204, and the sets are too far from Alderby to help it.
  replay = Replay(in_first_storm([:plant(:gale_moor, 1), :plant(:thornby, 1)]) + years(1))
  expect replay.refusals.is_empty() and replay.company.cash < 0
}
