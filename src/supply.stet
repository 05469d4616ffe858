// The steps that a kicker's power supply moves in. Floats would lose ties, so angles here are exact
// numbers of nanoradians.
import big { Integer }
import decimal
import ./rounding { PrintedKick }
import ./units { AngleUnit, Quantity }

// A step is `numerator / denominator` nanoradians. `radians` is only for showing it.
pub type StepSize { pub readonly radians: F64, numerator: Integer, denominator: Integer }
  claim 0 < @denominator.value() <= @numerator.value()

// These are enough to get the sixth place right in any setting that fits in a float.
const pi_digits =
  "3141592653589793238462643383279502884197169399375105820974944592307816406286208998628"
    + "0348253421170679821480865132823066470938446095505822317253594081284811174502841027019"
    + "3852110555964462294895493038196442881097566593344612847564823378678316527120190914564"
    + "8566923460348610454326648213393607260249141273724587006606315588174881520920962829254"

// Returns none unless it's an angle of at least 0.000001 mrad.
pub fn read_step(text: Str) -> StepSize? {
  radians = try Quantity.angle.read(text)
  if radians <= 0.0 { return none }  // So an exponent such as e-999999999 is never multiplied out.

  (number, unit) = try units.split_unit(text)
  (digits, exponent) = (try decimal.split(number)).significant()
  (unit_numerator, unit_denominator) = nanoradians_in(try AngleUnit.from_name(unit))
  numerator = integer(digits).mul(power_of_ten(max(exponent, 0))).mul(unit_numerator)
  denominator = power_of_ten(max(-exponent, 0)).mul(unit_denominator)
  if numerator.compare(denominator) < 0 { return none }
  StepSize { radians, numerator, denominator }
}

// Returns a numerator and a denominator.
fn nanoradians_in(unit: AngleUnit) -> (Integer, Integer) {
  (radians, divisor) = match unit.per {
    :radian => (Integer.from_int(1), Integer.from_int(1))
    :half_turn => (integer(pi_digits), power_of_ten(pi_digits.size - 1))
  }

  (radians.mul_int(1_000_000_000), divisor.mul_int(unit.count))
}

// How far `count` steps are from an angle, in nanoradians times the denominator.
spec fn StepSize.distance(self, count: Int, nanoradians: Int) -> Int {
  difference = count * @numerator.value() - nanoradians * @denominator.value()
  max(difference, -difference)
}

// The text is that of an angle within half a nanoradian of a whole number of steps.
pub spec fn StepSize.can_give(self, printed: Str) -> Bool {
  any count: Integer, angle: Integer {
    printed == rounding.print_nanoradians(angle)
      and 2 * @distance(count.value(), angle.value()) <= @denominator.value()
  }
}

// Returns the whole number of steps that's nearest to a setting. A tie goes away from zero.
pub fn StepSize.nearest_count(self, nanoradians: Integer) -> Integer {
  claim every other: Int {
    @distance(result.value(), nanoradians.value()) < @distance(other, nanoradians.value())
      or (@distance(result.value(), nanoradians.value()) == @distance(other, nanoradians.value())
        and max(other, -other) <= result.magnitude.value())
  }

  // Rounding never moves a setting by more than half a step, or turns a kick around.
  claim 2 * @distance(result.value(), nanoradians.value()) <= @numerator.value()
  claim result.value() == 0 or result.sign() == nanoradians.sign()

  nanoradians.mul(@denominator).div_rounded(@numerator, :half_up) else panic("a step isn't 0")
}

// Returns the angle of that many steps, to the nearest nanoradian.
fn StepSize.times(self, count: Integer) -> Integer {
  claim 2 * @distance(count.value(), result.value()) <= @denominator.value()

  count.mul(@numerator).div_rounded(@denominator, :half_up) else panic("a denominator isn't 0")
}

// Returns the kick of that many steps, or none for an overflow.
pub fn StepSize.kick(self, count: Integer) -> PrintedKick? {
  claim if result is some(kick) { @can_give(kick.text) }

  rounding.from_nanoradians(@times(count))
}

fn power_of_ten(exponent: Size) -> Integer { Integer.from_int(10).pow(exponent) }

fn integer(digits: Str) -> Integer {
  Integer.parse_decimal(digits, max_digits: digits.size) else panic("these aren't digits")
}
