test "a length is read exactly in each unit" {
  expect read_length(each("1.2345m", "123.45cm", "1234.5mm", "1234500um", "1.2345e3mm"))
    == 1_234_500
  expect read_length("0m") == 0
  expect read_length("9223372036854.775807m") == Int.max_value()
}

test "a length is never rounded" {
  expect read_length(each("0.0000001m", "0.00015cm", "1.0005mm", "0.5um")) is none
}

test "a length needs a unit, and can't be negative or too large" {
  expect read_length(each("", "1", "m", "1km", "1 m", "-1um", "9223372036854.775808m")) is none
}

test "a printed length reads back the same" (length: Micrometers) {
  expect read_length("{meters_text(length)}m") == length
}

fn reads_as(quantity: Quantity, text: Str, expected: F64) -> Bool {
  quantity.read(text) is some(value) and value.is_near(expected, 1e-15)
}

test "floats are converted to meters and radians" {
  expect reads_as(:number, "-8e-1", -0.8)
  expect reads_as(:angle, each("0.002rad", "2mrad", "2e3urad"), 0.002)
  expect reads_as(:angle, "180deg", pi)
  expect reads_as(:offset, each("-0.015m", "-1.5cm", "-15mm", "-15000um"), -0.015)
}

test "a float has to be finite, and have a unit that suits it" {
  expect Quantity.number.read(each("", "1m", "inf", "nan", "1e999", "é")) is none
  expect Quantity.angle.read(each("1", "1mm", "rad", "1µrad")) is none
  expect Quantity.offset.read(each("1", "1mrad")) is none
}

test "floats print to nine digits" {
  expect Quantity.number.show(2.0 / 3.0) == "0.666666667"
  expect Quantity.angle.show(0.0005) == "0.0005rad"
  expect Quantity.offset.show(-0.0) == "0m"
}

test "an angle as it's written gives the float's radians, and is refused where that is" {
  text = "{each("-0.3", "1.7e5", "0", "1e999", "x")}{each("rad", "mrad", "urad", "deg", "mm", "")}"
  expect match Quantity.angle.read(text) {
    some(radians) => read_angle(text) is some(angle)
      and angle.radians() == radians
      and angle.wide_radians().float().is_near(radians, radians.abs() * 1e-15)
    none => read_angle(text) is none
  }
}
