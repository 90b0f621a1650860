// A slow model of the best dispatch, which shares no code with the real one. That works from each
// line's share of each bid. Here every junction's voltage is an unknown, Ohm's and Kirchhoff's laws
// are written out as rows, and the textbook simplex method solves the lot.
import random
import ./flow { Flow }
import ./grid { Grid }

// The rule in README.md: a unit is delivered unless it would add more than this to the fuel bill.
const most_for_a_unit = 100_000.0

// The gain of an aim that isn't in dollars. It's large so that slow progress isn't taken for noise.
const priority = 1000.0

// Expects every town to get what it's owed, but for rounding to whole watts.
pub fn expect_fair(flow: Flow) {
  for i, watts in owed_in(flow.grid) { expect flow.delivered[i] >= watts - 1 }
}

// A town is owed what it could make itself, or its network's fraction of its demand if that's more.
// The fraction is the largest that all the network's towns can get at once, up to a quarter.
pub fn owed_in(grid: Grid) -> List<Int> {
  width = unknowns_each * grid.junctions.size
  own = grid.junctions.map(here => Int(min(here.capacity, here.demand)))
  var rows = laws_of(grid, own), gains = List.filled(width, 0.0)
  for i, here in grid.junctions {
    var shortfall = List.filled(width, 0.0)
    shortfall[fraction(i)] = F64(here.demand) / 1e6
    shortfall[due(i)] = -1.0
    shortfall[extra(i)] = -1.0
    rows += [Row { weights: shortfall, most: 0.0 }, at_most(width, fraction(i), 0.25)]
    gains[fraction(i)] = priority
  }

  // The two ends of a line are on one network, so they have the same fraction.
  for line in grid.lines {
    if line.limit == 0 { continue }
    var difference = List.filled(width, 0.0)
    difference[fraction(line.from)] += 1.0
    difference[fraction(line.to)] -= 1.0
    rows += either_way(difference, 0.0)
  }

  amounts = solve(rows, [paying_dues(grid), gains])
  List.filled_by(own.size, i => {
    watts = amounts[fraction(i)] * F64(grid.junctions[i].demand)
    max(own[i], watts.round().to_int() else panic("the model has lost its numbers"))
  })
}

// Expects that no other way of giving the towns what they're owed is worth more, in dollars an
// hour.
pub fn expect_best(flow: Flow) {
  var worth = 0.0, allowed = 0.002
  for i, here in flow.grid.junctions {
    (generated, delivered) = (F64(flow.generated[i]) / 1e6, F64(flow.delivered[i]) / 1e6)
    worth += most_for_a_unit * delivered - F64(here.cost) * generated

    // A town that's partly supplied is rounded down to a whole watt. Sharing out a shortage may
    // cost 3 cents for each unit that's missing, and settling ties 0.3 cents for each that's not.
    if 0 < flow.delivered[i] < here.demand { allowed += most_for_a_unit / 1e6 }
    allowed += 0.03 * (F64(here.demand) / 1e6 - delivered) + 0.003 * delivered
  }

  // Behind a full line, the watt that rounding takes off what a town is owed can be worth a lot.
  var owed = owed_in(flow.grid)
  for i, watts in flow.delivered {
    if watts == owed[i] - 1 { owed[i] = watts }
  }

  expect (best_worth(flow.grid, owed) - worth).abs() < allowed
}

pub fn best_worth(grid: Grid, owed: [Int]) -> F64 {
  var gains = List.filled(unknowns_each * grid.junctions.size, 0.0)
  for i, here in grid.junctions {
    gains[made(i)] = -F64(here.cost)
    gains[due(i)] = most_for_a_unit
    gains[extra(i)] = most_for_a_unit
  }

  var worth = 0.0
  for unknown, amount in solve(laws_of(grid, owed), [paying_dues(grid), gains]) {
    worth += gains[unknown] * amount
  }

  worth
}

fn paying_dues(grid: Grid) -> List<F64> {
  var gains = List.filled(unknowns_each * grid.junctions.size, 0.0)
  for i in 0..grid.junctions.size { gains[due(i)] = priority }

  gains
}

// A town uses what's due to it, and some extra. No unknown is negative, which is no hardship for
// the voltages, since only their differences matter.
const unknowns_each = 5

fn made(junction: Int) -> Int { unknowns_each * junction }
fn due(junction: Int) -> Int { unknowns_each * junction + 1 }
fn extra(junction: Int) -> Int { unknowns_each * junction + 2 }
fn volts(junction: Int) -> Int { unknowns_each * junction + 3 }
fn fraction(junction: Int) -> Int { unknowns_each * junction + 4 }

// The weighted sum of the unknowns is at most `most`.
type Row { weights: List<F64>, most: F64 }

fn laws_of(grid: Grid, owed: [Int]) -> List<Row> {
  width = unknowns_each * grid.junctions.size
  var rows = List<Row>()
  var surpluses = List.filled(grid.junctions.size, List.filled(width, 0.0))
  highest_volts =
    grid.lines.filter(line => line.limit > 0).sum(line => line.ohms * F64(line.limit) / 1e6)
  for i, here in grid.junctions {
    rows.push(at_most(width, made(i), F64(here.capacity) / 1e6))
    rows.push(at_most(width, due(i), F64(owed[i]) / 1e6))
    rows.push(at_most(width, extra(i), F64(here.demand - owed[i]) / 1e6))
    rows.push(at_most(width, volts(i), highest_volts))
    surpluses[i][made(i)] = 1.0
    surpluses[i][due(i)] = -1.0
    surpluses[i][extra(i)] = -1.0
  }

  for line in grid.lines {
    if line.limit == 0 { continue }
    var current = List.filled(width, 0.0)
    current[volts(line.from)] += 1.0 / line.ohms
    current[volts(line.to)] -= 1.0 / line.ohms
    rows += either_way(current, F64(line.limit) / 1e6)
    for unknown, weight in current {
      surpluses[line.from][unknown] -= weight
      surpluses[line.to][unknown] += weight
    }
  }

  rows + surpluses.flat_map(surplus => either_way(surplus, 0.0))
}

fn at_most(width: Size, unknown: Int, most: F64) -> Row {
  Row { weights: List.filled_by(width, i => if i == unknown { 1.0 } else { 0.0 }), most }
}

fn either_way(weights: [F64], most: F64) -> List<Row> {
  [Row { weights, most }, Row { weights: weights.map(weight => -weight), most }]
}

// The unknowns that gain the most by the first aim, and among those, by the next. Each row also has
// an unknown for its slack, and each step swaps one that's idle at zero for one that's active.
fn solve(take rows: List<Row>, aims: [List<F64>]) -> List<F64> {
  width = aims[0].size
  var goals = aims.map(gains => Row { weights: gains, most: 0.0 })
  var rng = random.new(0)
  var idle: List<Int> = List.filled_by(width, i => i)
  var active: List<Int> = List.filled_by(rows.size, i => width + i)
  for step in 0..10_000 {
    var column = 0
    for i, gain in goals[0].weights {
      if gain > goals[0].weights[column] { column = i }
    }

    if goals[0].weights[column] < 1e-6 {
      met = goals.remove(0)
      if goals.is_empty() {
        return List.filled_by(width, i => active.find(i).map(at => rows[at].most) else 0.0)
      }

      // From now on, no step may undo the goal that's been met.
      active.push(width + rows.size)
      rows.push(Row { weights: met.weights.map(gain => -gain / priority), most: 0.0 })
      continue
    }

    // Always taking the best column can go round in a circle, which a random one breaks.
    other = rng.below(width)
    if step > 1000 and goals[0].weights[other] >= 1e-6 { column = other }

    at = tightest(rows, column)
    scale = replace(edit rows[at].weights[column], 1.0)
    solved = Row {
      weights: rows[at].weights.map(each => each / scale),
      most: rows[at].most / scale,
    }

    for edit row in rows { row.eliminate(column, solved) }
    for edit goal in goals { goal.eliminate(column, solved) }
    rows[at] = solved
    (idle[column], active[at]) = (active[at], idle[column])
  }

  panic("the model is going round in circles")
}

// The row that first stops a column from growing. Each gets a hair more room, so that a tie goes to
// the largest weight, which loses the fewest digits.
fn tightest(rows: [Row], column: Int) -> Int {
  var found: Int? = none, least = F64.infinity()
  for i, row in rows {
    if row.weights[column] < 1e-7 { continue }
    room = (max(row.most, 0.0) + 1e-10) / row.weights[column]
    if room < least { (found, least) = (i, room) }
  }

  found else panic("the model has no limit")
}

fn Row.eliminate(edit self, column: Int, solved: Row) {
  factor = replace(edit @weights[column], 0.0)
  if factor == 0.0 { return }
  for i, weight in solved.weights { @weights[i] -= factor * weight }
  @most -= factor * solved.most
}
