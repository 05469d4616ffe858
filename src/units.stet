// Reads and prints quantities. Lengths along the line are whole micrometers, so that they add up
// exactly. Everything else is a float, in meters and radians.
import math { pi }
import printf
import ./wide { Wide }

pub type Micrometers = Int where it >= 0

// An angle in radians that's less than 90 degrees either way.
pub type AcuteRadians = F64 where it.abs() < pi / 2.0

type Meters = Decimal(6)
type Centimeters = Decimal(4)
type Millimeters = Decimal(3)
type Whole = Decimal(0)

// Reads a length such as "1.5m" or "300mm". It's never rounded, so a fraction of a micrometer gives
// none.
pub fn read_length(text: Str) -> Micrometers? {
  if text.strip_suffix("um") is some(number) { return exactly<Whole>(number) }
  if text.strip_suffix("mm") is some(number) { return exactly<Millimeters>(number) }
  if text.strip_suffix("cm") is some(number) { return exactly<Centimeters>(number) }
  exactly<Meters>(try text.strip_suffix("m"))
}

// The last decimal place of `Unit` is a micrometer.
fn exactly<Unit: Decimal>(number: Str) -> Micrometers? {
  length = try Unit.read(number)
  Micrometers.of(length.units)
}

pub fn in_meters(length: Micrometers) -> F64 { F64(length) / 1e6 }

// Prints a length in meters, with all six decimal places and no unit.
pub fn meters_text(length: Micrometers) -> Text { Meters.units(length).text() }

// What a float can measure. An offset is a distance across the line.
pub table Quantity | description: Str {
  number           | "a plain number, such as -0.8"
  angle            | "an angle in rad, mrad, urad or deg, such as 0.5mrad"
  offset           | "a distance in m, cm, mm or um, such as 1.5mm"
}

// `count` of a unit make exactly one radian or half a turn, and `radians` is its size as a float.
pub table AngleUnit | count: Int | per: AngleBasis | radians: F64 | right_angle: F64 {
  rad               | 1          | :radian         | 1.0          | 1.57079632679489661923
  mrad              | 1000       | :radian         | 1e-3         | 1570.79632679489661923
  urad              | 1_000_000  | :radian         | 1e-6         | 1570796.32679489661923
  deg               | 180        | :half_turn      | pi / 180.0   | 90.0
}

pub type AngleBasis = radian | half_turn

// Returns how many meters or radians the unit is, or none if it doesn't suit the quantity.
table scale(quantity: Quantity, unit: Str) -> F64? {
  :number | ""   => 1.0
  :angle  | _    => AngleUnit.from_name(unit)?.radians
  :offset | "m"  => 1.0
  :offset | "cm" => 1e-2
  :offset | "mm" => 1e-3
  :offset | "um" => 1e-6
  _       | _    => none
}

// Splits a quantity such as "1.5mrad" into its number and its unit.
pub fn split_unit(text: Str) -> (Str, Str)? {
  unit_start = (try text.bytes.find_last_where(byte => not byte.is_letter())) + 1
  (text[..unit_start], text[unit_start..])
}

fn number_and_unit(text: Str) -> (F64, Str)? {
  (number, unit) = try split_unit(text)
  (try number.to_float(), unit)
}

pub fn Quantity.read(self, text: Str) -> F64? {
  (number, unit) = try number_and_unit(text)
  number * (try scale(self, unit))
}

// An angle as it's written, which can be converted to a float or to more digits.
pub data Angle { number: F64, unit: AngleUnit }

pub type AcuteAngle = Angle where it.is_acute()

pub fn read_angle(text: Str) -> Angle? {
  (number, unit) = try number_and_unit(text)
  Angle { number, unit: try AngleUnit.from_name(unit) }
}

pub fn Angle.radians(self) -> F64 { @number * @unit.radians }

// This has about 32 digits, so that 180deg is half a turn.
pub fn Angle.wide_radians(self) -> Wide {
  count = Wide(F64(@unit.count))
  per_radian = match @unit.per {
    :radian => count
    :half_turn => count.over(wide.pi)
  }

  Wide.as_written(@number).over(per_radian)
}

// It's compared as it's written too, since converting a right angle can round it to an acute one.
pub fn Angle.is_acute(self) -> Bool {
  @number.abs() < @unit.right_angle and @radians().abs() < pi / 2.0
}

// Prints a value in meters or radians to nine digits, in a form that `read` accepts.
pub fn Quantity.show(self, value: F64) -> Text {
  match self {
    :number => nine_digits(value)
    :angle => "{nine_digits(value)}rad"
    :offset => "{nine_digits(value)}m"
  }
}

fn nine_digits(value: F64) -> Text {
  if value == 0.0 { "0" } else { printf.format_double(value, 'g', 9) }  // Never print "-0".
}

pub fn six_places(value: F64) -> Text {
  text = value.to_fixed(6)
  if text == "-0.000000" { "0.000000" } else { text }
}
