// Where the power goes, in whole watts. A Flow starts with each town on its own generator, and only
// ever changes by carrying some watts all the way from a generator to a town. So it balances at
// every junction and keeps every limit, whatever the floating-point solver asked for.
import ./grid { Grid, Line, megawatt }

// What a solver would like, in megawatts: for each junction, for each junction and for each line.
pub data Target { generated: List<F64>, delivered: List<F64>, carried: List<F64> }

// What `line` brings to a junction when it carries `watts`. It's negative for power that leaves.
pub spec fn brought(line: Line, watts: Int, junction: Int) -> Int {
  (if line.to == junction { watts } else { 0 }) - (if line.from == junction { watts } else { 0 })
}

pub spec fn net_import(lines: [Line], carried: [Int], junction: Int) -> Int {
  range_list(0, lines.size).sum(i => brought(lines[i], carried[i], junction))
}

pub spec fn is_within_limits(grid: Grid, generated: [Int], carried: [Int]) -> Bool {
  generated.size == grid.junctions.size
    and carried.size == grid.lines.size
    and (every i in 0..generated.size { 0 <= generated[i] <= grid.junctions[i].capacity })
    and (every i in 0..carried.size { -grid.lines[i].limit <= carried[i] <= grid.lines[i].limit })
}

pub type Flow {
  pub readonly grid: Grid,
  pub readonly generated: List<Int>,
  pub readonly delivered: List<Int>,
  pub readonly carried: List<Int>,
}
  // No line is overloaded, and no generator makes more than it can.
  claim is_within_limits(@grid, @generated, @carried)
  // No town gets more than it asked for.
  claim @delivered.size == @grid.junctions.size
  claim every i in 0..@delivered.size { 0 <= @delivered[i] <= @grid.junctions[i].demand }
  // A town gets at least what its own generator can make, or its whole demand if that's less.
  claim every i, here in @grid.junctions { @delivered[i] >= min(here.capacity, here.demand) }
  // The power entering every junction equals the power leaving it.
  claim every i in 0..@delivered.size {
    @generated[i] + net_import(@grid.lines, @carried, i) == @delivered[i]
  }
  // No town is short while more power leaves it than arrives.
  claim every i, here in @grid.junctions {
    @delivered[i] == here.demand or net_import(@grid.lines, @carried, i) >= 0
  }

// The Flow that follows `target`. If the target keeps a Flow's rules, this is within a few watts of
// it, and a town that it supplies in full isn't a single watt short.
pub fn Flow.toward(grid: Grid, target: Target) -> Flow {
  claim identical(result.grid, grid)

  count = grid.junctions.size
  var delivered = grid.junctions.map(here => Int(here.own_supply()))
  var supply = Supply { generated: delivered, carried: List.filled(grid.lines.size, 0) }
  for town in 0..count {
    wanted = watts_below(target.delivered[town], grid.junctions[town].demand)
    output = watts_above(target.generated[town], grid.junctions[town].capacity)
    while delivered[town] < wanted or supply.generated[town] > output {
      missing = max(0, wanted - delivered[town])
      excess = max(0, supply.generated[town] - output)
      var visited = List.filled(count, false)
      watts = supply.fetch(grid, target, town, missing + excess, edit visited)
      if watts == 0 { break }

      // Once the town has what it should, any more takes over from its own generator.
      delivered[town] += min(watts, missing)
      supply.generated[town] -= max(0, watts - missing)
    }
  }

  Flow { grid, generated: supply.generated, delivered, carried: supply.carried }
}

type Supply { generated: List<Int>, carried: List<Int> }

// Brings up to `wanted` watts to the junction `here`, from one generator along one path that avoids
// the junctions already visited. Returns how many it brought.
fn Supply.fetch(
  edit self,
  grid: Grid,
  target: Target,
  here: Size,
  wanted: Int,
  edit visited: List<Bool>,
) -> Int {
  proved require is_within_limits(grid, @generated, @carried)
  proved require here < visited.size == grid.junctions.size and not visited[here] and wanted > 0
  claim 0 <= result <= wanted
  claim if result == 0 { identical(self, old self) }
  claim is_within_limits(grid, @generated, @carried)
  claim every i in 0..grid.junctions.size { @generated[i] >= (old @generated)[i] }
  claim every i in 0..grid.junctions.size {
    @generated[i] + net_import(grid.lines, @carried, i)
      == (old @generated)[i]
        + net_import(grid.lines, old @carried, i)
        + (if i == here { result } else { 0 })
  }

  claim visited.size == old visited.size
  claim every i in 0..visited.size {
    if (old visited)[i] { visited[i] }
  }

  claim every i, line in grid.lines {
    if (old visited)[line.from] or (old visited)[line.to] { @carried[i] == (old @carried)[i] }
  }

  visited[here] = true
  spare = watts_above(target.generated[here], grid.junctions[here].capacity) - @generated[here]
  if spare > 0 {
    @generated[here] += min(spare, wanted)
    return min(spare, wanted)
  }

  for i, line in grid.lines {
    invariant identical(self, old self) and visited.size == old visited.size and visited[here]
    invariant every j in 0..visited.size {
      if (old visited)[j] { visited[j] }
    }

    if line.to != here and line.from != here { continue }
    (there, sign) = if line.to == here { (line.from, 1) } else { (line.to, -1) }
    if visited[there] { continue }
    room = watts_above(target.carried[i] * F64(sign), line.limit) - @carried[i] * sign
    if room <= 0 { continue }

    watts = @fetch(grid, target, there, min(room, wanted), edit visited)
    if watts > 0 {
      carry(grid.lines, edit @carried, i, watts * sign)
      return watts
    }
  }

  0
}

fn carry(lines: [Line], edit carried: List<Int>, at: Size, watts: Int) {
  proved require at < carried.size == lines.size
  claim carried.size == old carried.size
  claim every i in 0..carried.size {
    carried[i] == (old carried)[i] + (if i == at { watts } else { 0 })
  }

  claim every junction: Int {
    net_import(lines, carried, junction)
      == net_import(lines, old carried, junction) + brought(lines[at], watts, junction)
  }

  carried[at] += watts
}

// Towns are rounded down, and generators and lines up, so that there's always room to supply the
// towns. Both allow for this much error in the solver's arithmetic.
const noise_in_watts = 0.01

pub fn watts_below(megawatts: F64, most: Size) -> Int {
  (megawatts * F64(megawatt) + noise_in_watts).floor().to_int_clamped(0, most)
}

fn watts_above(megawatts: F64, most: Size) -> Int {
  (megawatts * F64(megawatt) - noise_in_watts).ceil().to_int_clamped(0, most)
}
