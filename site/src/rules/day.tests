// How power is shared out in the valley. power/dispatch.tests tries the same rules on small grids.
import random
import ../power/best { expect_best, expect_fair }
import ./census { first_census }
import ./company { Move }
import ./readings
import ./replay { Replay }
import ./samples { kilowatts, kilowatts_to, timber, winning_game, years }
import ./works { Order }
import ./year_flows { YearFlows }

fn first_day(orders: [Order]) -> Day { Day(Works().after(orders), first_census(), 1) }

// Three towns in a row, whose only power is the diesel at the far end.
fn on_barley_end_diesel(sets: works.Units) -> Day {
  first_day([
    :plant(:heron_dam, 0),
    timber(:alderby_kingsmead),
    timber(:kingsmead_barley),
    :plant(:barley_end, sets),
  ])
}

test "a town's diesel lights that town before any other" {
  expect kilowatts_to(on_barley_end_diesel(1).evening, [:barley_end, :alderby, :kingsmead])
    == [2000, 0, 0]
  expect kilowatts_to(on_barley_end_diesel(1).day, [:barley_end]) == [1650]
  expect kilowatts_to(on_barley_end_diesel(2).evening, [:barley_end]) == [2200]
}

test "a town's diesel stays idle while cheaper power can get through" {
  flows = first_day([:plant(:alderby, 1)])
  for period in Period.all {
    flow = flows.during(period)
    expect readings.generated(flow, :alderby) == 0 and not readings.is_short(flow, :alderby)
  }
}

test "the other towns get equal fractions of whatever a town's diesel has to spare" {
  expect kilowatts_to(on_barley_end_diesel(1).day, [:alderby, :kingsmead]) == [89, 261]
  expect kilowatts_to(on_barley_end_diesel(2).evening, [:alderby, :kingsmead]) == [460, 1340]
}

fn evening_after(moves: [Move]) -> Flow {
  var company = Replay(moves).company
  company.run_year().flows.ordinary.evening
}

test "a town that power passes through gets its quarter, though less is delivered in all" {
  flow = evening_after(winning_game(5))
  expect kilowatts_to(flow, [:alderby]) == [724]
  expect kilowatts(readings.demand(flow, :alderby)) == 2894
  expect kilowatts(readings.generated(flow, :heron_dam)) == 21_589
}

test "when a line can't bring each town a quarter, all get the same fraction, smelter included" {
  lines = [timber(:alderby_kingsmead), timber(:alderby_millbeck), timber(:millbeck_slatewell)]
  flow = evening_after(years(14) + [Move.build(lines)])
  expect readings.carried(flow, :heron_alderby) == 8 * megawatt

  // After two storms, Alderby wants 5.51 MW. The others want 3.84, 19.096 and 8.96.
  expect kilowatts_to(flow, [:alderby, :millbeck, :slatewell, :kingsmead])
    == [1178, 821, 4084, 1916]
}

test "beyond what they're owed, towns take each quarter in the order of their bills" {
  flow = first_day([timber(:alderby_kingsmead)]).evening
  expect kilowatts_to(flow, [:alderby, :kingsmead]) == [2400, 5600]
}

// Walks out from the first junction of each island, and drops the voltage along every line by Ohm's
// law.
fn voltages(flow: Flow) -> Map<Int, F64> {
  var volts = Map<Int, F64>()
  for start in 0..Place.all.size {
    if not volts.has(start) { volts[start] = 0.0 }
    for _ in Place.all {
      for i, line in flow.grid.lines {
        if line.limit == 0 { continue }
        fall = F64(flow.carried[i]) * line.ohms
        match (volts.get(line.from), volts.get(line.to)) {
          (some(known), none) => volts[line.to] = known - fall
          (none, some(known)) => volts[line.from] = known + fall
          else => {}
        }
      }
    }
  }

  volts
}

test "any network in the valley obeys Ohm's law, and strands power only when a line is full" (
  wires: [Wire?; 31],
  units: [works.Units; 16],
  year: Year,
) {
  lines = Route.all.map(route => Order.line(route, wires[Int(route)]))
  plants = Place.all.map(place => Order.plant(place, units[Int(place)]))
  census: Census = Map.of(valley.towns, town => (town, town.people * (year + 9) / 10))
  flow = Day(Works().after(lines + plants), census, year).evening

  volts = voltages(flow)
  for i, line in flow.grid.lines {
    expect ((volts[line.from] - volts[line.to]) / line.ohms - F64(flow.carried[i])).abs() < 500.0
  }

  if Place.all.any(place => readings.stranded(flow, place) > 0) {
    expect Route.all.any(route => readings.is_full(flow, route))
  }
}

// Anything from a few poles to a full mesh.
fn drawn_works(edit rng: random.Rng) -> Works {
  (wired, strong, built) = (0.3 + 0.7 * rng.float(), rng.float(), 0.2 + 0.8 * rng.float())
  var orders = List<Order>()
  for route in Route.all {
    wire = if rng.chance(strong) { rng.choice(Wire.all) } else { some(Wire.timber) }
    if rng.chance(wired) { orders.push(:line(route, wire)) }
  }

  for place in Place.all {
    plant = place.plant else continue
    if rng.chance(built) { orders.push(:plant(place, 1 + rng.below(plant.most))) }
  }

  Works().after(orders)
}

// Towns of any size that they could have by then.
fn drawn_census(edit rng: random.Rng, year: Year) -> Census {
  var census = first_census()
  for town in valley.towns {
    for _ in 0..rng.below(year) { census[town] += census[town] * town.growth / 100 }
  }

  census
}

fn drawn_valley(edit rng: random.Rng) -> Grid {
  works = drawn_works(edit rng)
  year: Year = 1 + rng.below(30)
  census = drawn_census(edit rng, year)
  grid_for(works, census, year, Period.all[rng.below(3)])
}

test "every town in the valley gets its network's fraction" (seed: u64) {
  var rng = random.new(seed)
  for _ in 0..10 { expect_fair(dispatch(drawn_valley(edit rng))) }
}

test "a town is only dark if its network has no power but what other towns need themselves" (
  seed: u64,
) {
  var rng = random.new(seed)
  for _ in 0..10 {
    flow = dispatch(drawn_valley(edit rng))
    for town in valley.towns {
      if readings.delivered(flow, town) > 0 { continue }
      spare = readings.network_of(flow, town)
        .sum(place => max(0, readings.capacity(flow, place) - readings.demand(flow, place)))
      expect spare < 1000
    }
  }
}

test "no way of running a network in the valley beats its dispatch" (seed: u64) {
  var rng = random.new(seed)
  for _ in 0..10 { expect_best(dispatch(drawn_valley(edit rng))) }
}

test "a storm's days go as if the route had no line, and every town gets what it's owed" (
  seed: u64,
) {
  var rng = random.new(seed)
  works = drawn_works(edit rng)
  year: Year = [9, 13, 20, 29][rng.below(4)]
  census = drawn_census(edit rng, year)
  down = YearFlows(works, census, year).outage else return
  for period in Period.all {
    flow = down.flows.during(period)
    unstrung = flow_for(works.after([:line(down.route, none)]), census, year, period)
    expect (flow.generated, flow.delivered, flow.carried)
      == (unstrung.generated, unstrung.delivered, unstrung.carried)
    expect_fair(flow)
  }
}
