// Finds the values that come closest to meeting some linear equations, by Givens rotations.
//
// It computes with Wide numbers. When heavy equations conflict and only light ones tell some
// unknowns apart, rounding errors grow with the square of their ratio, and would swamp a float's
// digits.
import ./wide { Wide }

// Its miss is the sum of each coefficient times its unknown, less `target`.
pub data Equation { coefficients: List<Wide>, target: Wide }

// The values that an unknown may have. Either end may be infinite.
pub data Bounds { low: F64, high: F64 } where low <= high

pub data Overflow {}

// Returns the values within `bounds` that have the least sum of squared misses. The equations by
// themselves have to have just one best answer.
//
// This is an active-set method. An unknown is pinned when it runs into a bound, and released when
// moving it back would lower the sum. The sum is convex, so it's least once none would.
pub fn solve(equations: [Equation], bounds: [Bounds]) -> List<F64> {
  require every equation in equations { equation.coefficients.size == bounds.size }

  var search = Search(equations, bounds)

  // Only rounding can bring the search back to the same pins. It then doesn't repeat its choice, so
  // that it can't go around forever.
  var tried = Map<List<Int>, Set<Int>>()
  loop {
    search.descend()
    edit released = tried.get_or_insert(search.pins(), Set())
    unknown = search.steepest_pinned(released) else return search.values
    released.add(unknown)
    search.release(unknown)
  }
}

// A coefficient for each unknown, and then the residual: how far the row is short of its target.
type Row = List<Wide>

// The residuals are those at `values`. The column of unknown `free[i]` is 0 below row i, and the
// unknowns that aren't in `free` are pinned.
type Search { rows: List<Row>, bounds: List<Bounds>, values: List<F64>, free: List<Int> }

fn Search.new(equations: [Equation], bounds: [Bounds]) -> Search {
  count = bounds.size
  values = bounds.map(range => 0.0.clamp(range.low, range.high))
  var rows = triangle(equations, count)
  for edit row in rows {
    for i, value in values { row[count] = row[count].minus(row[i].times(Wide(value))) }
  }

  Search { rows, bounds, values, free: List.filled_by(count, i => i) }
}

// Moves the free unknowns to their best values, pinning each that runs into a bound on the way.
fn Search.descend(edit self) {
  loop {
    moves = @best_moves()
    obstacle = @first_obstacle(moves) else return @advance(moves, 1.0)
    @advance(moves, obstacle.fraction)
    @pin(obstacle.row, obstacle.bound)
  }
}

// Returns how far each free unknown is from its best value.
fn Search.best_moves(self) -> List<F64> {
  var moves = List.filled(@free.size, Wide(0.0))
  for i in reverse 0..@free.size {
    row = @rows[i]
    var rest = row[@rows.size]
    for later in i + 1..@free.size { rest = rest.minus(row[@free[later]].times(moves[later])) }
    moves[i] = rest.over(row[@free[i]])
  }

  moves.map(move => finite(move))
}

// The unknown `free[row]` reaches `bound` after this fraction of its move.
data Obstacle { row: Int, bound: F64, fraction: F64 }

fn Search.first_obstacle(self, moves: [F64]) -> Obstacle? {
  var obstacles = List<Obstacle>()
  for row, unknown in @free {
    bound = if moves[row] > 0.0 { @bounds[unknown].high } else { @bounds[unknown].low }
    room = bound - @values[unknown]
    if room.abs() < moves[row].abs() {
      obstacles.push(Obstacle { row, bound, fraction: room / moves[row] })
    }
  }

  obstacles.min_by(obstacle => obstacle.fraction)
}

fn Search.advance(edit self, moves: [F64], fraction: F64) {
  remaining = Wide(1.0).minus(Wide(fraction))
  for row, unknown in @free {
    Bounds { low, high } = @bounds[unknown]  // Rounding can carry a value just past these.
    @values[unknown] = (@values[unknown] + fraction * moves[row]).clamp(low, high)
    edit residual = @rows[row][@values.size]
    residual = residual.times(remaining)
  }
}

fn Search.pin(edit self, row: Int, bound: F64) {
  unknown = @free.remove(row)
  @values[unknown] = bound
  for i in row..@free.size { rotate(edit @rows[i], edit @rows[i + 1], @free[i]) }
}

fn Search.release(edit self, unknown: Int) {
  @free.push(unknown)
  for i in reverse @free.size..@rows.size { rotate(edit @rows[i - 1], edit @rows[i], unknown) }
}

// Returns -1 for each unknown that's pinned at its low bound, 1 at its high one, and 0 if it's
// free.
fn Search.pins(self) -> List<Int> {
  var sides = List.filled_by(@values.size, i => if @values[i] == @bounds[i].low { -1 } else { 1 })
  for unknown in @free { sides[unknown] = 0 }
  sides
}

// Returns the pinned unknown that would lower the sum fastest by leaving its bound, if any would.
fn Search.steepest_pinned(self, except: Set<Int>) -> Int? {
  // The free unknowns have met their own rows, so only the rest pull, and only on pinned ones.
  var pulls = List.filled(@values.size, Wide(0.0))
  for row in @rows[@free.size..] {
    residual = row[@values.size]
    for i in 0..pulls.size { pulls[i] = pulls[i].plus(row[i].times(residual)) }
  }

  var steepest: Int? = none, strongest = 0.0
  for unknown, value in @values {
    pull = finite(pulls[unknown])
    has_room = if pull > 0.0 { value < @bounds[unknown].high } else { value > @bounds[unknown].low }
    if has_room and pull.abs() > strongest and not except.has(unknown) {
      (steepest, strongest) = (unknown, pull.abs())
    }
  }

  steepest
}

// Reduces the equations to one for each unknown, with the same best values.
fn triangle(equations: [Equation], count: Size) -> List<Row> {
  var rows = List.filled(count, List.filled(count + 1, Wide(0.0)))
  for equation in equations {
    var extra = equation.coefficients + [equation.target]
    for i in 0..count { rotate(edit rows[i][i..], edit extra[i..], 0) }
    _ = finite(extra[count])
  }

  rows
}

// The share of a number that may be rounding error after one rotation's few operations. It's much
// less than `line_error` in wide_optics.stet, which has to allow for millions of products in a row.
const rotation_error = 1e-30

// Mixes two rows so that `lower[column]` is 0. That never changes the sum of their squared misses.
//
// Any column that's in proportion to that one has to get exactly 0 too. In a huge row, even a
// Wide's rounding would outweigh the smaller rows, and send the search wandering.
simd fn rotate(edit upper: [Wide], edit lower: [Wide], column: Int) {
  require upper.size == lower.size

  if lower[column].float() == 0.0 { return }
  (cosine, sine) = direction(upper[column], lower[column])
  for i in 0..upper.size {
    (a, b) = (upper[i], lower[i])
    upper[i] = cosine.times(a).plus(sine.times(b))
    lower[i] = cosine.times(b).plus_or_cancel(sine.times(a).negated(), rotation_error)
  }

  lower[column] = Wide(0.0)
}

// Scales a vector to a length of 1.
fn direction(a: Wide, b: Wide) -> (Wide, Wide) {
  larger = Wide(max(a.float().abs(), b.float().abs()))
  (x, y) = (a.over(larger), b.over(larger))  // These can be squared without overflow.
  length = x.times(x).plus(y.times(y)).sqrt()
  (x.over(length), y.over(length))
}

fn finite(number: Wide) -> F64 {
  if number.float().is_finite() { number.float() } else { fail Overflow {} }
}
