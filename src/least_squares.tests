fn equation(coefficients: [F64], target: F64, weight: F64 = 1.0) -> Equation {
  Equation {
    coefficients: coefficients.map(number => Wide(number).times(Wide(weight))),
    target: Wide(target).times(Wide(weight)),
  }
}

test "equations that can be met are, however large or small their numbers" {
  weight = each(1.0, 1e-200, 1e200)
  equations = [equation([0.0, 2.0], -4.0, weight), equation([3.0, 1.0], 1.0, weight)]
  expect solve(equations, 2) == [1.0, -2.0]
}

test "light equations decide what heavy ones leave open, even if those conflict" {
  // The heavy ones are best at x + 3y = 10.
  heavy = [equation([1.0, 3.0], 13.0, 1e9), equation([3.0, 9.0], 29.0, 1e9)]
  light = [equation([1.0, 0.0], 0.0), equation([0.0, 1.0], 0.0)]
  values = solve(each(heavy[..] + light, light[..] + heavy), 2)
  expect values[0].is_near(1.0, 1e-10) and values[1].is_near(3.0, 1e-10)
}

test "an overflow is refused" {
  expect solve([equation([1e-200], 1e200)], 1) fails Overflow {}
  expect solve([equation([1e200], 1.0, 1e200)], 1) fails Overflow {}
  expect solve([equation([1.0], 1.0), equation([0.0], 1e200, 1e200)], 1) fails Overflow {}
}
