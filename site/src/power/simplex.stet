// A small linear-program solver: the simplex method, with bounds on every variable.

// An amount to choose, from `least` to `most`, of which each unit is worth `gain`.
pub data Choice { least: F64 = 0.0, start: F64 = 0.0, most: F64, gain: F64 }

// The weighted sum of the choices has to stay from `low` to `high`. Choices past the end of
// `weights` don't count.
pub data Constraint { weights: List<F64>, low: F64, high: F64 }

pub fn Constraint.sum(self, amounts: [F64]) -> F64 {
  var sum = 0.0
  for i, weight in @weights { sum += weight * amounts[i] }

  sum
}

const least_gain = 1e-6
const least_weight = 1e-9
const tie = 1e-11

// Taking the lowest id at every step is Bland's rule, which can't cycle in exact arithmetic. This
// limit is in case rounding makes it, and the answer then still meets every constraint.
const most_steps = 5000

// Returns the amounts that gain the most. The search begins with each choice at its `start`, and
// those have to meet the constraints.
pub fn maximize(choices: [Choice], constraints: [Constraint]) -> List<F64> {
  var tableau = Tableau(choices, constraints)
  for _ in 0..most_steps {
    column = tableau.improving_column() else break
    tableau.advance(column)
  }

  var amounts = List.filled(choices.size, 0.0)
  for variable in tableau.columns + tableau.rows {
    if variable.id < choices.size { amounts[variable.id] = variable.value }
  }

  amounts
}

// A choice, or the sum of a constraint.
type Variable { id: Int, low: F64, high: F64, value: F64 }

fn Variable.room(self, direction: F64) -> F64 {
  max(0.0, if direction > 0.0 { @high - @value } else { @value - @low })
}

// The variables in `columns` rest on a bound, or at their start. When one of them moves, those in
// `rows` follow it by their `weights`, and the total changes by its entry in `gains`.
type Tableau {
  columns: List<Variable>,
  rows: List<Variable>,
  weights: List<List<F64>>,
  gains: List<F64>,
}

fn Tableau.new(choices: [Choice], constraints: [Constraint]) -> Tableau {
  start = choices.map(choice => choice.start)
  Tableau {
    columns: List.filled_by(choices.size, id => {
      Variable { id, low: choices[id].least, high: choices[id].most, value: start[id] }
    }),
    rows: List.filled_by(constraints.size, i => {
      row = constraints[i]
      Variable { id: choices.size + i, low: row.low, high: row.high, value: row.sum(start) }
    }),
    weights: constraints.map(
      row => row.weights + List.filled(choices.size - row.weights.size, 0.0)
    ),
    gains: choices.map(choice => choice.gain),
  }
}

fn Tableau.improving_column(self) -> Int? {
  var best: Int? = none
  for column, variable in @columns {
    gain = @gains[column]
    if gain.abs() < least_gain or variable.room(gain) < least_weight { continue }
    if best is some(other) and @columns[other].id < variable.id { continue }
    best = column
  }

  best
}

// Moves a column's variable until it, or one that follows it, reaches a bound.
fn Tableau.advance(edit self, column: Int) {
  direction = @gains[column].sign()
  (distance, blocker) = @reach(column, direction)
  @columns[column].value += direction * distance
  for row in 0..@rows.size {
    @rows[row].value += @weights[row][column] * direction * distance
  }

  if blocker is some(row) { @pivot(row, column) }
}

// How far a column's variable can move, and the row that stops it, unless its own bound does.
fn Tableau.reach(self, column: Int, direction: F64) -> (F64, Int?) {
  var distance = @columns[column].room(direction), lowest_id = @columns[column].id
  var blocker: Int? = none
  for row, variable in @rows {
    rate = @weights[row][column] * direction
    if rate.abs() < least_weight { continue }
    allowed = variable.room(rate) / rate.abs()
    if allowed < distance - tie or (allowed < distance + tie and variable.id < lowest_id) {
      distance = min(distance, allowed)
      lowest_id = variable.id
      blocker = row
    }
  }

  (distance, blocker)
}

// Swaps a row's variable with a column's, and rewrites the others in terms of the new columns.
fn Tableau.pivot(edit self, row: Int, column: Int) {
  weight = @weights[row][column]
  var solved = @weights[row].map(other => -other / weight)
  solved[column] = 1.0 / weight

  for edit weights in @weights { substitute(edit weights, column, solved) }
  substitute(edit @gains, column, solved)
  @weights[row] = solved
  (@rows[row], @columns[column]) = (@columns[column], @rows[row])
}

fn substitute(edit weights: List<F64>, column: Int, solved: [F64]) {
  factor = replace(edit weights[column], 0.0)
  if factor == 0.0 { return }
  for i, weight in solved { weights[i] += factor * weight }
}
