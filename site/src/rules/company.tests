import json
import random
import ./catalog { Wire }
import ./model { Model }
import ./replay { Replay }
import ./samples { years }

test "cash pays for purchases, and takes in each year's profit" {
  company = Replay([:run_year, :build([:plant(:thornby, 2)])]).company
  expect company.cash == 8_000_000 + 308_799 - 1_200_000
  expect company.year() == 2
}

test "a plan that's too dear, or impossible in any part, is refused whole" {
  var company = Company()
  expect not company.build([:plant(:thornby, 1), :plant(:heron_dam, 2)])
  expect not company.build([:plant(:thornby, 1), :plant(:crossways, 1)])
  expect company == Company()
  expect company.build([:plant(:sunny_bank, 1)])
  expect company.cash == 0
}

test "there's no thirty-first year" {
  var company = Replay(years(30)).company
  expect company.is_finished() and company.year() == 30
  expect Replay(years(31)).company == company
  expect not company.build([:plant(:thornby, 1)])
}

fn dam_line(wire: Wire?) -> Order { :line(:heron_alderby, wire) }

test "steel costs less for the old timber, but its upkeep goes by the full price" {
  var company = Company()
  expect company.build([dam_line(:steel)]) and company.cash == 3_740_000
  outcome = company.run_year()
  expect outcome.upkeep == 782_400 and outcome.profit() == 174_399
}

test "a wire is traded in at its full price, whatever was paid for it" {
  expect Replay([:build([dam_line(:steel)]), :build([dam_line(:timber)])]).company.cash == 3_680_000
}

test "only the wire that's built counts, and taking the line down first changes nothing" {
  var company = Company()
  expect company.build([dam_line(:pylons), dam_line(none), dam_line(:steel)])
  expect company.spent == 4_260_000
}

test "a line that was taken down in an earlier purchase brings nothing, then or later" {
  var company = Company()
  expect company.build([dam_line(none)]) and company.cash == 8_000_000
  expect company.build([dam_line(:steel)]) and company.spent == 4_560_000
}

test "an old wire brings as much as a new one, and a storm's repair goes by the full price" {
  var company = Replay(years(8)).company
  expect company.build([dam_line(:steel)]) and company.cash == 8_375_204
  outcome = company.run_year()
  expect outcome.flows.outage?.route == some(:heron_alderby)
  expect outcome.repair() == 456_000 and outcome.profit() == -142_789
}

test "timber in place of great pylons is free but pays nothing, even when overdrawn" {
  var company = Company().supposing([dam_line(:pylons)])
  expect company.cash == -2_500_000
  expect not company.build([dam_line(:steel)])
  expect company.build([dam_line(:timber)]) and company.cash == -2_500_000
}

test "no year's flows, bills or profit depend on whether a wire was traded in" {
  (owned, wanted) = (each(Wire.all), each(Wire.all))
  before = Company().supposing(model.opening + [dam_line(owned)])
  var traded = before.supposing([dam_line(wanted)])
  var rebuilt = before.supposing([dam_line(none)]).supposing([dam_line(wanted)])
  saved = traded.cash - rebuilt.cash
  for _ in 0..30 { expect traded.run_year() == rebuilt.run_year() }

  expect saved > 0 and traded.cash - rebuilt.cash == saved
}

fn as_model(company: Company) -> Model {
  Model {
    wires: valley.Route.all.map(route => company.works.wire(route)),
    units: valley.Place.all.map(place => Int(company.works.units(place))),
    people: valley.Place.all.map(place => Int(company.census.get(place) else 0)),
    cash: company.cash,
    years_run: company.records.size,
  }
}

test "a whole drawn game agrees with a plain model, and so does any part of its save" (seed: u64) {
  var rng = random.new(seed)
  var moves: List<Move> = [:build(model.opening)]
  var company = Replay(moves).company, plain = Model().having(model.opening)
  var history: List<Model> = [Model(), plain]
  for _ in 0..90 {
    if rng.chance(0.4) {
      moves.push(:run_year)
      _ = company.run_year()
      plain = plain.after_years(1)
    } else {
      var orders = List<Order>()
      for _ in 0..rng.below(4) { orders.push(plain.having(orders).drawn_order(edit rng)) }

      // A save that was edited by hand could ask for anything.
      if rng.chance(0.1) {
        orders.push(:plant(valley.Place.all[rng.below(16)], rng.below(6)))
      }

      moves.push(:build(orders))
      expect company.build(orders) == plain.may_buy(orders)
      if plain.may_buy(orders) { plain = plain.having(orders) }
    }

    expect as_model(company) == plain
    history.push(plain)
  }

  // This is what Undo and a reload do.
  kept = rng.below(moves.size + 1)
  reloaded = json.decode<List<Move>>(json.encode(moves[..kept]))
  expect as_model(Replay(reloaded).company) == history[kept]
}

test "a company that's overdrawn can take things down, but can't buy" {
  var company = Replay([Move.build([:line(:heron_alderby, none)])] + years(14)).company
  expect company.cash == 8_000_000 - 14 * 600_000
  expect not company.build([:plant(:heron_dam, 0), :plant(:alderby, 1)])
  expect company.build([:plant(:heron_dam, 0)])
  expect company.cash == -400_000
}
