import ./best { best_worth, expect_best, expect_fair }
import ./grid { Junction, Line, megawatt }

fn plant(megawatts: Size, cost: Size) -> Junction {
  Junction { capacity: megawatts * megawatt, cost }
}

fn town(megawatts: Size) -> Junction { Junction { demand: megawatts * megawatt } }

fn wire(from: Size, to: Size, megawatts: Size, ohms: F64 = 1.0) -> Line {
  Line { from, to, limit: megawatts * megawatt, ohms }
}

fn in_megawatts(watts: [Int]) -> List<F64> { watts.map(each => to_megawatts(each).round_to(4)) }

test "the cheapest generator runs first, wherever it is" {
  flow = dispatch(Grid {
    junctions: [plant(9, 90), town(10), plant(9, 40), plant(6, 5)],
    lines: [wire(0, 1, 20), wire(1, 2, 20), wire(2, 3, 20)],
  })

  expect in_megawatts(flow.generated) == [0.0, 0.0, 4.0, 6.0]
  expect in_megawatts(flow.carried) == [0.0, -10.0, -6.0]
}

test "cheap power is stranded behind one weak span" {
  flow = dispatch(Grid {
    junctions: [plant(50, 5), Junction {}, town(10), plant(50, 90)],
    lines: [wire(0, 1, 50), wire(1, 2, 3), wire(3, 2, 50)],
  })

  expect in_megawatts(flow.generated) == [3.0, 0.0, 0.0, 7.0]
}

test "a strong new line can overload an old one, so that less gets through" {
  junctions: List<Junction> = [plant(50, 5), Junction {}, town(20)]
  lines: List<Line> = [wire(0, 2, 25, ohms: 4.0), wire(1, 2, 5, ohms: 3.0)]
  expect dispatch(Grid { junctions, lines }).delivered[2] == 20 * megawatt

  // Both ways round now have 4 ohms, so the 5 MW line gets half of whatever is sent.
  after = dispatch(Grid { junctions, lines: lines + [wire(0, 1, 80, ohms: 1.0)] })
  expect in_megawatts(after.carried) == [5.0, 5.0, 5.0]
  expect after.delivered[2] == 10 * megawatt
}

test "a dear generator pushes back on a full line, and the cheap one is cut to match" {
  // The line from 0 to 2 gets two thirds of the cheap output, and one third of the dear.
  flow = dispatch(Grid {
    junctions: [plant(50, 5), plant(50, 90), town(15)],
    lines: [wire(0, 2, 8), wire(0, 1, 50), wire(1, 2, 50)],
  })

  expect in_megawatts(flow.generated) == [9.0, 6.0, 0.0]
  expect in_megawatts(flow.carried) == [8.0, 1.0, 7.0]
}

test "a shortage is shared, and an island with no generator stays dark" {
  flow = dispatch(Grid {
    junctions: [plant(6, 5), town(8), town(4), town(1)],
    lines: [wire(0, 1, 20), wire(1, 2, 20), wire(2, 3, 0)],
  })

  expect in_megawatts(flow.delivered) == [0.0, 4.0, 2.0, 0.0]
}

// The town's 5 MW line takes slightly less of the diesel's output than of the free power, by the
// `ohms` between the two. So swapping a unit for diesel delivers `ohms` of a unit more.
fn squeezed(ohms: F64, wanted: Size = 20) -> Flow {
  dispatch(Grid {
    junctions: [plant(50, 0), plant(50, 90), town(wanted)],
    lines: [wire(0, 2, 5), wire(1, 2, 50), wire(0, 1, 50, ohms: ohms)],
  })
}

test "a unit is delivered unless it would add over $100,000 to the fuel bill" {
  // Each extra unit costs 90 × 1.00091 / 0.00091 = $98,991, and then 90 × 1.0009 / 0.0009 =
  // $100,090.
  expect squeezed(0.00091).generated == [0, 10_004_550, 0]
  expect squeezed(0.0009).generated == [9_995_504, 0, 0]
}

test "a unit that's owed is delivered whatever it adds to the fuel bill" {
  expect squeezed(0.0009, wanted: 80).generated == [0, 10_004_500, 0]
}

test "behind a full line, one town is held to its quarter if more then reaches another" {
  // The 2 MW line gets two thirds of what the first town takes, and one third of the second's.
  flow = dispatch(Grid {
    junctions: [plant(50, 5), town(8), town(8)],
    lines: [wire(0, 1, 2), wire(0, 2, 50), wire(1, 2, 50)],
  })

  expect flow.delivered == [0, 2 * megawatt, 2 * megawatt]
}

test "each network has its own fraction" {
  flow = dispatch(Grid {
    junctions: [plant(1, 5), town(2), town(8), plant(2, 5), town(2), town(8), town(4)],
    lines: [wire(0, 1, 20), wire(1, 2, 20), wire(3, 4, 20), wire(4, 5, 20), wire(5, 6, 0)],
  })

  expect in_megawatts(flow.delivered) == [0.0, 0.2, 0.8, 0.0, 0.4, 1.6, 0.0]
}

test "what a town is owed for its diesel counts toward its fraction" {
  // The first town's own 1 MW is part of its fifth, and doesn't come on top.
  flow = dispatch(Grid {
    junctions: [plant(3, 5), Junction { ..plant(1, 90), demand: 10 * megawatt }, town(10)],
    lines: [wire(0, 1, 20), wire(1, 2, 20)],
  })

  expect in_megawatts(flow.delivered) == [0.0, 2.0, 2.0]
}

test "a town gets more than the fraction if that makes room for another's" {
  // The 1 MW line carries a third of the difference between what the two towns take. So the second
  // can get 3 MW more than all that the first wants.
  flow = dispatch(Grid {
    junctions: [plant(50, 5), town(4), town(40)],
    lines: [wire(0, 1, 50), wire(0, 2, 50), wire(1, 2, 1)],
  })

  expect in_megawatts(flow.delivered) == [0.0, 4.0, 7.0]
}

const count = 5

type Small = Int where 0 <= it <= 12
type Spot { capacity: Small, cost: Small, demand: Small }
type Link { limit: Small, resistance: Small }

// Five junctions, with a possible line between each of the ten pairs.
fn grid_of(spots: [Spot; 5], links: [Link; 10]) -> Grid {
  var lines = List<Line>()
  for to in 0..count {
    for from in 0..to {
      link = links[lines.size]
      lines.push(wire(from, to, link.limit / 2, ohms: F64(link.resistance + 1)))
    }
  }

  junctions = spots.map(spot => Junction {
    ..plant(spot.capacity, spot.cost),
    demand: spot.demand * megawatt,
  })

  Grid { junctions, lines }
}

// A slow model of the physics, which shares nothing with circuit.stet. It lets each junction's
// voltage settle in turn, and returns what each line then carries.
fn settled(grid: Grid, injected: [Int]) -> List<F64> {
  var volts = List.filled(count, 0.0)
  for sweep in 0..3000 {
    here = sweep % count
    var pull = F64(injected[here]), total = 0.0
    for line in grid.lines {
      if line.limit == 0 or (line.from != here and line.to != here) { continue }
      pull += volts[line.from + line.to - here] / line.ohms
      total += 1.0 / line.ohms
    }

    if total > 0.0 { volts[here] = pull / total }
  }

  grid.lines.map(line => if line.limit == 0 {
    0.0
  } else {
    (volts[line.from] - volts[line.to]) / line.ohms
  })
}

test "every line carries what its resistance gives it, to within 20 watts" (
  spots: [Spot; 5],
  links: [Link; 10],
) {
  grid = grid_of(spots, links)
  flow = dispatch(grid)
  expected = settled(grid, List.filled_by(count, i => flow.generated[i] - flow.delivered[i]))
  for i, watts in flow.carried { expect (F64(watts) - expected[i]).abs() < 20.0 }
}

// Whether 10 kW more could go from one junction to another, with no line overloaded.
fn has_room(flow: Flow, from: Int, to: Int) -> Bool {
  islands = circuit.find_islands(flow.grid)
  if islands[from] != islands[to] { return false }

  var injected = List.filled(count, 0)
  injected[from] += 10_000
  injected[to] -= 10_000
  for i, extra in settled(flow.grid, injected) {
    if (F64(flow.carried[i]) + extra).abs() > F64(flow.grid.lines[i].limit) + 0.001 { return false }
  }

  true
}

test "only a full line keeps a generator from a short town, or from relieving a dearer one" (
  spots: [Spot; 5],
  links: [Link; 10],
) {
  grid = grid_of(spots, links)
  flow = dispatch(grid)
  for from, idle in grid.junctions {
    if idle.capacity - flow.generated[from] < 10_000 { continue }
    for to, other in grid.junctions {
      is_short = other.demand - flow.delivered[to] >= 10_000
      is_dearer = other.cost > idle.cost and flow.generated[to] >= 10_000
      if is_short or is_dearer { expect not has_room(flow, from, to) }
    }
  }
}

test "where no line is full, the wiring doesn't decide who goes short" (
  spots: [Spot; 5],
  links: [Link; 10],
) {
  grid = grid_of(spots, links)
  mesh = grid.lines.map(line => Line { ..line, limit: 100 * megawatt })
  star = mesh.filter(line => line.from == 0)
  expect dispatch(Grid { ..grid, lines: mesh }).delivered
    == dispatch(Grid { ..grid, lines: star }).delivered
}

test "where no line is full, every watt is used, and a shortage is shared by quarters" (
  spots: [Spot; 5],
  links: [Link; 10],
) {
  grid = grid_of(spots, links)
  mesh = grid.lines.map(line => Line { ..line, limit: 100 * megawatt })
  delivered = dispatch(Grid { ..grid, lines: mesh }).delivered
  expect delivered.sum()
    == min(spots.sum(spot => spot.capacity), spots.sum(spot => spot.demand)) * megawatt

  // Beyond what it could make itself, no town starts on a quarter of its demand until every town
  // has all the earlier ones.
  for i, one in grid.junctions {
    if delivered[i] == min(one.capacity, one.demand) { continue }
    for quarters in 1..4 {
      if 4 * delivered[i] <= quarters * one.demand { continue }
      for j, other in grid.junctions { expect 4 * delivered[j] >= quarters * other.demand }
    }
  }
}

test "every town gets its network's fraction" (spots: [Spot; 5], links: [Link; 10]) {
  expect_fair(dispatch(grid_of(spots, links)))
}

test "no way of running a network beats its dispatch" (spots: [Spot; 5], links: [Link; 10]) {
  expect_best(dispatch(grid_of(spots, links)))
}

test "behind a full line, three generators may have to move at once" {
  // The line from 0 to 3 gets 3/4, 1/2 and 1/4 of the three outputs. The middle one alone would
  // fill it, for $720 an hour, and moving power between any two would overload it or cost more.
  grid = Grid {
    junctions: [plant(50, 5), plant(50, 60), plant(50, 90), town(12)],
    lines: [wire(0, 3, 6), wire(0, 1, 50), wire(1, 2, 50), wire(2, 3, 50)],
  }

  expect in_megawatts(dispatch(grid).generated) == [6.0, 0.0, 6.0, 0.0]
  expect best_worth(grid, best.owed_in(grid)).round_to(3) == F64(12 * 100_000 - 6 * 5 - 6 * 90)
}
