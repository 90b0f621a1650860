// Decides how hard each generator runs. Once every town has what it's owed, it gets the most from
// the worth of what's delivered, less the fuel. So cheaper generators run first, and are cut back
// when a line would overload.
import ./circuit { Circuit }
import ./flow { Flow, Target }
import ./grid { Grid, Line, to_megawatts }
import ./simplex { Choice, Constraint }

// Every town is owed this much of its demand, where the lines and generators can manage it.
const largest_fraction = 0.25

// In dollars for each MWh. This is so far above the price of any fuel that light comes before
// savings, unless a full line means swapping megawatts of cheap power for dear to gain a kilowatt.
const worth_of_light = 100_000.0

// Each town's demand is cut into slices, and its earlier ones are worth a shade more. That shares a
// shortage out, as long as no less gets through for it.
const slices = 4
const slice_preference = 0.01

// Any other tie goes to the earlier junction. Otherwise a purchase that makes no difference could
// move a shortage from one town to another.
const junction_preference = 0.0001

// Power that can be put in at a junction, with a `sign` of 1, or taken out, with -1.
type Bid { junction: Int, sign: F64, choice: Choice }

pub fn dispatch(grid: Grid) -> Flow {
  claim identical(result.grid, grid)

  Flow.toward(grid, cheapest_target(grid))
}

export fn cheapest_target(grid: Grid) -> Target {
  circuit = Circuit(grid)
  bids = bids_of(grid, fair_shares(grid, circuit))
  amounts = simplex.maximize(bids.map(bid => bid.choice), laws(grid, circuit, bids))
  Target {
    generated: totals(grid, bids, amounts, 1.0),
    delivered: totals(grid, bids, amounts, -1.0),
    carried: grid.lines.map(line => if line.is_strung() {
      limit_of(line, circuit, bids).sum(amounts)
    } else {
      0.0
    }),
  }
}

// For each junction, the watts that it's owed, and the megawatts that it makes and gets in one way
// of giving every town at least that much.
type Shares { owed: List<Int>, generated: List<F64>, delivered: List<F64> }

// A town is owed what its own generator can make, or its island's fraction of its demand if that's
// more. The fraction is the largest that all the island's towns can get at once, whatever it costs.
fn fair_shares(grid: Grid, circuit: Circuit) -> Shares {
  var bids = List<Bid>()
  for junction, here in grid.junctions {
    own = to_megawatts(here.own_supply())
    output = Choice { start: own, most: to_megawatts(here.capacity), gain: 0.0 }
    intake = Choice { least: own, start: own, most: to_megawatts(here.demand), gain: 0.0 }
    if here.capacity > 0 { bids.push(Bid { junction, sign: 1.0, choice: output }) }
    if here.demand > 0 { bids.push(Bid { junction, sign: -1.0, choice: intake }) }
  }

  // After the bids comes a choice of fraction for each island that has a town.
  var choices = bids.map(bid => bid.choice)
  var constraints = laws(grid, circuit, bids)
  var fraction_at = Map<Int, Int>()
  for i, bid in bids {
    if bid.sign > 0.0 { continue }
    at = copy fraction_at.get_or_insert(circuit.islands[bid.junction], choices.size)
    if at == choices.size {
      choices.push(Choice { most: largest_fraction, gain: worth_of_light })
    }

    // The town gets at least that fraction of its demand.
    var weights = List.filled(choices.size, 0.0)
    (weights[i], weights[at]) = (1.0, -bid.choice.most)
    constraints.push(Constraint { weights, low: 0.0, high: F64.infinity() })
  }

  amounts = simplex.maximize(choices, constraints)
  owed = List.filled_by(grid.junctions.size, junction => {
    here = grid.junctions[junction]
    at = fraction_at.get(circuit.islands[junction]) else return 0
    max(here.own_supply(), flow.watts_below(amounts[at] * to_megawatts(here.demand), here.demand))
  })

  Shares {
    owed,
    generated: totals(grid, bids, amounts, 1.0),
    delivered: totals(grid, bids, amounts, -1.0),
  }
}

fn bids_of(grid: Grid, shares: Shares) -> List<Bid> {
  var bids = List<Bid>()
  for junction, here in grid.junctions {
    handicap = junction_preference * F64(junction)
    output = Choice {
      start: shares.generated[junction],
      most: to_megawatts(here.capacity),
      gain: -F64(here.cost) - handicap,
    }

    bids.push(Bid { junction, sign: 1.0, choice: output })
    for slice in 0..slices {
      most = to_megawatts(here.demand) / F64(slices)
      least = (to_megawatts(shares.owed[junction]) - most * F64(slice)).clamp(0.0, most)
      start = (shares.delivered[junction] - most * F64(slice)).clamp(0.0, most)
      gain = worth_of_light - slice_preference * F64(slice) - handicap
      bids.push(Bid { junction, sign: -1.0, choice: Choice { least, start, most, gain } })
    }
  }

  // The solver tries bids in order, so putting the best first saves it many steps.
  bids.retain(bid => bid.choice.most > 0.0)
  bids.sort_with((one, other) => one.choice.gain > other.choice.gain)
  bids
}

// What each junction puts in, or takes out, by the bids that have this sign.
fn totals(grid: Grid, bids: [Bid], amounts: [F64], sign: F64) -> List<F64> {
  var megawatts = List.filled(grid.junctions.size, 0.0)
  for i, bid in bids {
    if bid.sign == sign { megawatts[bid.junction] += amounts[i] }
  }

  megawatts
}

fn laws(grid: Grid, circuit: Circuit, bids: [Bid]) -> List<Constraint> {
  strung = grid.lines.filter(line => line.is_strung())
  balances(circuit, bids) + strung.map(line => limit_of(line, circuit, bids))
}

fn limit_of(line: Line, circuit: Circuit, bids: [Bid]) -> Constraint {
  Constraint {
    weights: bids.map(bid => bid.sign * circuit.share(line, bid.junction)),
    low: -to_megawatts(line.limit),
    high: to_megawatts(line.limit),
  }
}

// Each island has to use just what it makes.
fn balances(circuit: Circuit, bids: [Bid]) -> List<Constraint> {
  var constraints = List<Constraint>()
  for junction, island in circuit.islands {
    if junction != island { continue }
    weights = bids.map(bid => if circuit.islands[bid.junction] == island { bid.sign } else { 0.0 })
    constraints.push(Constraint { weights, low: 0.0, high: 0.0 })
  }

  constraints
}
