// Numbers with about 32 digits, each kept as the sum of two floats ("double-double" arithmetic).
// An overflow gives NaN, and so does everything that's computed from it.

// `low` is what was lost by rounding the number to the float `high`.
pub type Wide { high: F64, low: F64 }

pub fn Wide.new(value: F64) -> Wide { Wide { high: value, low: 0.0 } }

// Returns the nearest float.
pub fn Wide.float(self) -> F64 { @high }

pub inline fn Wide.plus(self, other: Wide) -> Wide {
  sum = @high + other.high
  added = sum - @high
  lost = (@high - (sum - added)) + (other.high - added)
  corrected(sum, lost + (@low + other.low))
}

pub inline fn Wide.minus(self, other: Wide) -> Wide {
  @plus(Wide { high: -other.high, low: -other.low })
}

pub inline fn Wide.times(self, other: Wide) -> Wide {
  product = @high * other.high
  lost = @high.mul_add(other.high, -product)
  corrected(product, lost + (@high * other.low + @low * other.high))
}

pub fn Wide.over(self, divisor: Wide) -> Wide {
  quotient = @high / divisor.high
  corrected(quotient, @minus(divisor.times(Wide(quotient))).high / divisor.high)
}

// The number has to be more than 0, or the result is NaN.
pub fn Wide.sqrt(self) -> Wide {
  root = Wide(@high.sqrt())
  corrected(root.high, @minus(root.times(root)).high / (2.0 * root.high))
}

inline fn corrected(estimate: F64, correction: F64) -> Wide {
  high = estimate + correction
  Wide { high, low: correction - (high - estimate) }
}
