// How current divides among the lines of a grid. Each line carries the difference in voltage
// between its ends, divided by its resistance.
import ./grid { Grid, Line }

// `voltages[i][j]` is the voltage at junction i when one unit of current goes in at junction j, and
// comes out at the first junction of the same island.
pub type Circuit { pub readonly islands: List<Int>, voltages: List<List<F64>> }

pub fn Circuit.new(grid: Grid) -> Circuit {
  islands = find_islands(grid)
  Circuit { islands, voltages: inverse(conductances(grid, islands)) }
}

// The share of the power put in at a junction that flows along `line`. In an island that balances,
// a line's flow is the sum of its shares of what goes in and out everywhere.
pub fn Circuit.share(self, line: Line, junction: Int) -> F64 {
  if not line.is_strung() { return 0.0 }
  (@voltages[line.from][junction] - @voltages[line.to][junction]) / line.ohms
}

// For each junction, the first junction that it's connected to, which may be itself.
pub fn find_islands(grid: Grid) -> List<Int> {
  var islands: List<Int> = List.filled_by(grid.junctions.size, i => i)
  for line in grid.lines {
    if not line.is_strung() { continue }
    (one, other) = (islands[line.from], islands[line.to])
    for edit island in islands {
      if island == max(one, other) { island = min(one, other) }
    }
  }

  islands
}

// Each island's first junction is tied to the ground, without which there would be no inverse.
fn conductances(grid: Grid, islands: [Int]) -> List<List<F64>> {
  var matrix = diagonal(islands.size, i => if islands[i] == i { 1.0 } else { 0.0 })
  for line in grid.lines {
    if not line.is_strung() { continue }
    conductance = 1.0 / line.ohms
    matrix[line.from][line.from] += conductance
    matrix[line.to][line.to] += conductance
    matrix[line.from][line.to] -= conductance
    matrix[line.to][line.from] -= conductance
  }

  matrix
}

fn diagonal(size: Size, entry: fn(Int) -> F64) -> List<List<F64>> {
  List.filled_by(size, i => List.filled_by(size, j => if i == j { entry(i) } else { 0.0 }))
}

// This is Gauss-Jordan elimination. The matrix is positive definite, so no rows need swapping.
fn inverse(take matrix: List<List<F64>>) -> List<List<F64>> {
  size = matrix.size
  var answer = diagonal(size, _ => 1.0)
  for pivot in 0..size {
    scale = matrix[pivot][pivot]
    for column in 0..size {
      matrix[pivot][column] /= scale
      answer[pivot][column] /= scale
    }

    for row in 0..size {
      factor = matrix[row][pivot]
      if row == pivot or factor == 0.0 { continue }
      for column in 0..size {
        matrix[row][column] -= factor * matrix[pivot][column]
        answer[row][column] -= factor * answer[pivot][column]
      }
    }
  }

  answer
}
