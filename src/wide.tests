fn whole(number: Wide) -> Int? { (try number.high.to_int()) + (try number.low.to_int()) }

type Large = Int where 1_000_000_007 <= it <= 2_000_000_011

test "sums and products of integers are exact, where a float's would round" (
  a: Large,
  b: Large,
  c: Large,
) {
  (first, second) = (Wide(F64(a)).times(Wide(F64(b))), Wide(F64(b)).times(Wide(F64(c))))
  expect whole(first) == a * b
  expect whole(first.plus(second)) == a * b + b * c
  expect whole(first.minus(second)) == a * b - b * c
}

fn agree(a: Wide, b: Wide) -> Bool { a.minus(b).float().abs() <= 1e-30 * b.float().abs() }

test "multiplying undoes a division or a square root, to 30 digits" (a: u32, b: u32) {
  (top, bottom) = (Wide(F64(a) + 1.0).sqrt(), Wide(F64(b) + 2.0).sqrt())
  expect agree(top.times(top), Wide(F64(a) + 1.0))
  expect agree(top.over(bottom).times(bottom), top)
}

test "an overflow isn't lost by dividing by it" {
  large = Wide(1e308)
  overflowed = each(large.plus(large), large.times(large), large.over(Wide(0.1)))
  expect Wide(1.0).over(overflowed).float().is_nan()
}

test "an Int is held exactly" (value: Int) { expect whole(Wide.from_int(value / 2)) == value / 2 }

type Digits = Int where -999_999_999_999_999 <= it <= 999_999_999_999_999
type Places = Int where 0 <= it <= 18

test "a number of up to 15 digits is taken as it's written" (digits: Digits, places: Places) {
  (number, scale) = (Wide.from_int(digits), Wide.from_int(10.pow(places)))
  expect agree(Wide.as_written(F64.from_decimal(digits, -places)), number.over(scale))
  expect agree(Wide.as_written(F64.from_decimal(digits, places)), number.times(scale))
}

test "only a sum that's within rounding of 0 cancels" {
  size = Wide(each(1e-200, -1.0, 1e200))
  other = size.times(Wide(-1.0).plus(Wide(1e-25)))
  expect size.plus_or_cancel(other, 1e-24) == Wide(0.0)
  expect size.plus_or_cancel(other, 1e-26).over(size).float().is_near(1e-25, 1e-30)
  expect Wide(1e308).plus_or_cancel(Wide(1e308), 1e-24).float().is_nan()
}
