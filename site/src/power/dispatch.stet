// Decides how hard each generator runs. Once every town has what it's owed, it gets the most from
// the worth of what's delivered, less the fuel. So cheaper generators run first, and are cut back
// when a line would overload.
import ./circuit { Circuit }
import ./flow { Flow, Target }
import ./grid { Grid, to_megawatts }
import ./simplex { Choice, Constraint }

// In dollars for each MWh. This is so far above the price of any fuel that light comes before
// savings, unless a full line means swapping megawatts of cheap power for dear to gain a kilowatt.
const worth_of_light = 100_000.0

// Each town's demand is cut into slices, and its earlier ones are worth a shade more. That shares a
// shortage out, as long as no less gets through for it.
const slices = 4
const slice_preference = 0.01

// Any other tie goes to the earlier junction. Otherwise a purchase that makes no difference could
// move a shortage from one town to another.
const junction_preference = 0.0001

// Power that can be put in at a junction, with a `sign` of 1, or taken out, with -1.
type Bid { junction: Int, sign: F64, choice: Choice }

pub fn dispatch(grid: Grid) -> Flow {
  claim identical(result.grid, grid)

  Flow.toward(grid, cheapest_target(grid))
}

fn cheapest_target(grid: Grid) -> Target {
  circuit = Circuit(grid)
  bids = bids_of(grid)
  limits = grid.lines.map(line => Constraint {
    weights: bids.map(bid => bid.sign * circuit.share(line, bid.junction)),
    limit: to_megawatts(line.limit),
  })

  amounts = simplex.maximize(bids.map(bid => bid.choice), balances(circuit, bids) + limits)

  var generated = List.filled(grid.junctions.size, 0.0)
  var delivered = List.filled(grid.junctions.size, 0.0)
  for i, bid in bids {
    edit totals = if bid.sign > 0.0 { generated } else { delivered }
    totals[bid.junction] += amounts[i]
  }

  Target { generated, delivered, carried: limits.map(limit => limit.sum(amounts)) }
}

fn bids_of(grid: Grid) -> List<Bid> {
  var bids = List<Bid>()
  for junction, here in grid.junctions {
    handicap = junction_preference * F64(junction)
    own = to_megawatts(here.own_supply())
    output = Choice {
      start: own,
      most: to_megawatts(here.capacity),
      gain: -F64(here.cost) - handicap,
    }

    bids.push(Bid { junction, sign: 1.0, choice: output })
    for slice in 0..slices {
      most = to_megawatts(here.demand) / F64(slices)
      gain = worth_of_light - slice_preference * F64(slice) - handicap
      least = (own - most * F64(slice)).clamp(0.0, most)
      bids.push(Bid { junction, sign: -1.0, choice: Choice { least, start: least, most, gain } })
    }
  }

  // The solver tries bids in order, so putting the best first saves it many steps.
  bids.retain(bid => bid.choice.most > 0.0)
  bids.sort_with((one, other) => one.choice.gain > other.choice.gain)
  bids
}

// Each island has to use just what it makes.
fn balances(circuit: Circuit, bids: [Bid]) -> List<Constraint> {
  var constraints = List<Constraint>()
  for junction, island in circuit.islands {
    if junction != island { continue }
    weights = bids.map(bid => if circuit.islands[bid.junction] == island { bid.sign } else { 0.0 })
    constraints.push(Constraint { weights, limit: 0.0 })
  }

  constraints
}
