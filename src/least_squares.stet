// Finds the values that come closest to meeting some linear equations, by Givens rotations.
//
// It computes with Wide numbers. When heavy equations conflict and only light ones tell some
// unknowns apart, rounding errors grow with the square of their ratio, and would swamp a float's
// digits.
import ./wide { Wide }

// Its miss is the sum of each coefficient times its unknown, less `target`.
pub data Equation { coefficients: List<Wide>, target: Wide }

pub data Overflow {}

// Returns the values with the least sum of squared misses. There has to be just one such answer.
pub fn solve(equations: [Equation], count: Size) -> List<F64> {
  require every equation in equations { equation.coefficients.size == count }

  search = Search { rows: triangle(equations, count), free: List.filled_by(count, i => i) }
  search.best_moves()
}

// A coefficient for each unknown, and then the residual: how far the row is short of its target.
type Row = List<Wide>

// The column of unknown `free[i]` is 0 below row i.
type Search { rows: List<Row>, free: List<Int> }

// Reduces the equations to one for each unknown, with the same best values.
fn triangle(equations: [Equation], count: Size) -> List<Row> {
  var rows = List.filled(count, List.filled(count + 1, Wide(0.0)))
  for equation in equations {
    var extra = equation.coefficients + [equation.target]
    for i in 0..count { rotate(edit rows[i][i..], edit extra[i..], 0) }
    _ = finite(extra[count])
  }

  rows
}

// Mixes two rows so that `lower[column]` is 0. That never changes the sum of their squared misses.
simd fn rotate(edit upper: [Wide], edit lower: [Wide], column: Int) {
  require upper.size == lower.size

  if lower[column].float() == 0.0 { return }
  (cosine, sine) = direction(upper[column], lower[column])
  for i in 0..upper.size {
    (a, b) = (upper[i], lower[i])
    upper[i] = cosine.times(a).plus(sine.times(b))
    lower[i] = cosine.times(b).minus(sine.times(a))
  }

  lower[column] = Wide(0.0)
}

// Scales a vector to a length of 1.
fn direction(a: Wide, b: Wide) -> (Wide, Wide) {
  larger = Wide(max(a.float().abs(), b.float().abs()))
  (x, y) = (a.over(larger), b.over(larger))  // These can be squared without overflow.
  length = x.times(x).plus(y.times(y)).sqrt()
  (x.over(length), y.over(length))
}

// Returns how far each free unknown is from its best value.
fn Search.best_moves(self) -> List<F64> {
  var moves = List.filled(@free.size, Wide(0.0))
  for i in reverse 0..@free.size {
    row = @rows[i]
    var rest = row[@rows.size]
    for later in i + 1..@free.size { rest = rest.minus(row[@free[later]].times(moves[later])) }
    moves[i] = rest.over(row[@free[i]])
  }

  moves.map(move => finite(move))
}

fn finite(number: Wide) -> F64 {
  if number.float().is_finite() { number.float() } else { fail Overflow {} }
}
