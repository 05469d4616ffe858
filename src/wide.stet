// Numbers with about 32 digits, each kept as the sum of two floats ("double-double" arithmetic).
// An overflow gives NaN, and so does everything that's computed from it.

// `low` is what was lost by rounding the number to the float `high`.
pub type Wide { high: F64, low: F64 }

pub fn Wide.new(value: F64) -> Wide { Wide { high: value, low: 0.0 } }

pub const pi = Wide { high: 3.141592653589793, low: 1.2246467991473532e-16 }

pub inline fn Wide.from_int(value: Int) -> Wide {
  rest = value % 1024  // Without these ten bits, a float holds any Int.
  corrected(F64(value - rest), F64(rest))
}

// Returns the shortest decimal that reads as this finite float. That's the number that it was read
// from, if that had at most 15 digits.
pub fn Wide.as_written(value: F64) -> Wide {
  (digits, exponent) = value.decimal_digits() else panic("a number that was read is finite")
  var number = Wide.from_int(digits)
  for _ in 0..exponent.abs() {
    number = if exponent > 0 { number.times(Wide(10.0)) } else { number.over(Wide(10.0)) }
  }

  number
}

// Returns the nearest float.
pub fn Wide.float(self) -> F64 { @high }

pub inline fn Wide.plus(self, other: Wide) -> Wide {
  sum = @high + other.high
  added = sum - @high
  lost = (@high - (sum - added)) + (other.high - added)
  corrected(sum, lost + (@low + other.low))
}

// Returns the sum, or 0 if the numbers cancel to within `rounding` times their size. What's left is
// then only error, which later arithmetic could magnify. An underflow gives 0 too, since subnormal
// floats are very slow.
pub inline fn Wide.plus_or_cancel(self, other: Wide, rounding: F64) -> Wide {
  sum = @plus(other)
  if sum.high.abs() < rounding * @high.abs() + F64.smallest_normal() { Wide(0.0) } else { sum }
}

pub inline fn Wide.negated(self) -> Wide { Wide { high: -@high, low: -@low } }

pub inline fn Wide.minus(self, other: Wide) -> Wide { @plus(other.negated()) }

pub inline fn Wide.times(self, other: Wide) -> Wide {
  product = @high * other.high
  lost = @high.mul_add(other.high, -product)
  corrected(product, lost + (@high * other.low + @low * other.high))
}

pub fn Wide.over(self, divisor: Wide) -> Wide {
  quotient = @high / divisor.high
  corrected(quotient, @minus(divisor.times(Wide(quotient))).high / divisor.high)
}

// The number has to be more than 0, or the result is NaN.
pub fn Wide.sqrt(self) -> Wide {
  root = Wide(@high.sqrt())
  corrected(root.high, @minus(root.times(root)).high / (2.0 * root.high))
}

inline fn corrected(estimate: F64, correction: F64) -> Wide {
  high = estimate + correction
  Wide { high, low: correction - (high - estimate) }
}
