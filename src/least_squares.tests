import math

const unbounded = Bounds { low: -F64.infinity(), high: F64.infinity() }

fn equation(coefficients: [F64], target: F64, weight: F64 = 1.0) -> Equation {
  Equation {
    coefficients: coefficients.map(number => Wide(number).times(Wide(weight))),
    target: Wide(target).times(Wide(weight)),
  }
}

test "equations that can be met are, however large or small their numbers" {
  weight = each(1.0, 1e-200, 1e200)
  equations = [equation([0.0, 2.0], -4.0, weight), equation([3.0, 1.0], 1.0, weight)]
  expect solve(equations, [unbounded; 2]) == [1.0, -2.0]
}

test "light equations decide what heavy ones leave open, even if those conflict" {
  // The heavy ones are best at x + 3y = 10.
  heavy = [equation([1.0, 3.0], 13.0, 1e9), equation([3.0, 9.0], 29.0, 1e9)]
  light = [equation([1.0, 0.0], 0.0), equation([0.0, 1.0], 0.0)]
  values = solve(each(heavy[..] + light, light[..] + heavy), [unbounded; 2])
  expect values[0].is_near(1.0, 1e-10) and values[1].is_near(3.0, 1e-10)
}

test "when one unknown is at its bound, the other makes up what it can" {
  equations = [equation([2.0, 1.0], 2.0), equation([4.0, 3.0], 0.0)]
  values = solve(equations, [Bounds { low: -1.0, high: 0.7 }, Bounds { low: -0.99, high: 1.0 }])
  expect values[0] == 0.7 and values[1].is_near(-0.78, 1e-14)
}

// With so few numbers, ties, equal columns and bounds that touch the answer are all common.
type Small = Int where -3 <= it <= 3
type Drawn = List<([Small; 6], Small)> where it.size <= 9

test "at the answer, no move within the bounds lowers the sum" (
  drawn: Drawn,
  ends: [(Small, Small)?; 6],
) {
  var rows = drawn.map(((numbers, target)) => (numbers.map(n => F64(n)), F64(target)))
  for i in 0..6 {
    rows.push((List.filled_by(6, j => if i == j { 0.001 } else { 0.0 }), 0.0))
  }

  bounds = ends.map(pair => {
    (a, b) = pair else return unbounded
    Bounds { low: F64(min(a, b)), high: F64(max(a, b)) }
  })

  values = solve(rows.map(((numbers, target)) => equation(numbers, target)), bounds)
  expect values.size == 6
  for i, value in values {
    slope =
      math.sum_of(rows, ((numbers, target)) => numbers[i] * (math.dot(numbers, values) - target))
    expect bounds[i].low <= value <= bounds[i].high
    expect slope <= 1e-10 or value == bounds[i].low
    expect slope >= -1e-10 or value == bounds[i].high
  }
}

test "an overflow is refused" {
  expect solve([equation([1e-200], 1e200)], [unbounded]) fails Overflow {}
  expect solve([equation([1e200], 1.0, 1e200)], [unbounded]) fails Overflow {}
  expect solve([equation([1.0], 1.0), equation([0.0], 1e200, 1e200)], [unbounded]) fails Overflow {}
}
