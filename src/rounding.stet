// Rounds kicks to whole nanoradians, to compare them with limits and to print them. One nanoradian
// is 0.000001 mrad, the last place that's printed. A half goes away from zero, in any unit.
import big { Integer }
import ./units { Quantity }

// Converting a unit can leave a half short by this share of its size.
const conversion_error = 1e-15

// No more nanoradians than this are made up, or a huge kick could be rounded to the wrong one.
const max_shortfall = 0.01

// Returns what to add to a size in nanoradians, so that a half still rounds away from zero.
fn shortfall(nanoradians: F64) -> F64 { min(nanoradians * conversion_error, max_shortfall) }

// Returns the size of an angle in radians, rounded to whole nanoradians.
fn rounded_radians(radians: F64) -> F64 {
  nanoradians = radians.abs() * 1e9
  if nanoradians >= 1e16 { return radians.abs() }  // Floats are already coarser than that here.

  (nanoradians + shortfall(nanoradians)).round() / 1e9
}

// Compares a kick with its limit, both in radians, after rounding each.
pub fn is_within_limit(radians: F64, limit: F64?) -> Bool {
  largest = limit else return true
  rounded_radians(radians) <= rounded_radians(largest)
}

pub fn equals_limit(radians: F64, limit: F64?) -> Bool {
  largest = limit else return false
  rounded_radians(radians) == rounded_radians(largest)
}

// Rounding never lets a kick pass its limit by much more than 0.000001 mrad, or refuses one that's
// within it.
pub proof fn rounding_is_slight(kick: F64, limit: F64) {
  require kick.abs() <= 1000.0, 0.0 < limit <= 1000.0

  claim if is_within_limit(kick, limit) { kick.abs() <= limit + 1.1e-9 }
  claim if kick.abs() <= limit { is_within_limit(kick, limit) }

  if kick.abs() <= limit {
    // Each operation in `rounded_radians` keeps two sizes, in nanoradians, in their order.
    (smaller, larger) = (kick.abs() * 1e9, limit.abs() * 1e9)
    prove smaller <= larger
    prove smaller * conversion_error <= larger * conversion_error
    prove shortfall(smaller) <= shortfall(larger)
    (low, high) = (smaller + shortfall(smaller), larger + shortfall(larger))
    prove low <= high
    prove low.round() <= high.round()
    prove low.round() / 1e9 <= high.round() / 1e9
  }
}

// Takes a limit in radians, and returns the largest setting that's within it, in mrad.
pub fn reach_in_milliradians(limit: F64?) -> F64 {
  if limit is some(largest) { rounded_radians(largest) * 1000.0 } else { F64.infinity() }
}

// Prints a kick to six places, rounded as it is for comparing with a limit.
pub fn print_milliradians(milliradians: F64) -> Text {
  margin = milliradians.sign() * shortfall(milliradians.abs() * 1e6) / 1e6
  units.six_places(milliradians + margin)
}

// Prints an exact number of nanoradians in the same form: in mrad, to six places.
pub fn print_nanoradians(nanoradians: Integer) -> Text {
  sign = if nanoradians.negative { "-" } else { "" }
  digits = nanoradians.magnitude.decimal().pad_start(7, '0')
  "{sign}{digits[..digits.size - 6]}.{digits[digits.size - 6..]}"
}

// A kick as it's printed, in mrad to six places, and as `--set` would read that text.
pub type PrintedKick { pub readonly text: Text, pub readonly radians: F64 }
  claim identical(Quantity.angle.read("{@text}mrad"), some(@radians))

// Returns none if the kick is too large for a float, so that `--set` would refuse it.
fn read_back(text: Text) -> PrintedKick? {
  PrintedKick { text, radians: try Quantity.angle.read("{text}mrad") }
}

// Returns none for an overflow.
pub fn from_nanoradians(nanoradians: Integer) -> PrintedKick? {
  claim if result is some(kick) { kick.text == print_nanoradians(nanoradians) }

  read_back(print_nanoradians(nanoradians))
}

// Returns the nearest kick that's within a limit in radians, or none for an overflow.
pub fn from_milliradians(milliradians: F64, limit: F64?) -> PrintedKick? {
  claim if result is some(kick) { is_within_limit(kick.radians, limit) }

  reach = reach_in_milliradians(limit)
  var setting = milliradians.clamp(-reach, reach)
  loop {
    kick = try read_back(print_milliradians(setting))
    if is_within_limit(kick.radians, limit) { return kick }

    // Past a million radians, converting to mrad and back can gain more than the last place.
    setting = setting.nextafter(0.0)
  }
}

// The text has every digit of a huge kick, which `radians` doesn't.
pub fn PrintedKick.nanoradians(self) -> Integer {
  Integer.parse_decimal(@text.replace(".", ""), max_digits: @text.size)
    else panic("a printed kick is all digits")
}
