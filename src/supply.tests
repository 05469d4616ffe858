test "a step is at least 0.000001 mrad, exactly as it's written" {
  (enough, too_little) = each(
    ("1e-9rad", "0.99999999999999999999e-9rad"),
    ("0.000001mrad", "0.00000099999999999999999999mrad"),
    ("+.001urad", "0.00099999999999999999999urad"),
    ("5.7295779513082320877e-8deg", "5.7295779513082320876e-8deg"),
    ("1.E+0000000000000000000000308rad", "1e-99999999999999999999rad"),
    ("1.{"0".repeat(6000)}1e-9rad", "0.{"9".repeat(6000)}e-9rad"),
  )
  expect read_step(enough) is not none
  expect read_step(too_little) is none
}

// Returns `scale` times the arctangent of 1/n.
fn scaled_arctangent(n: Int, scale: Integer) -> Integer {
  var sum = Integer.from_int(0), power = Integer.from_int(n)
  for odd in 1..500 by 2 {
    sum = sum.add(scale.div_rounded(power.mul_int(odd), :down) else panic("n is 0"))
    power = power.mul_int(-n * n)
  }

  sum
}

test "the digits of pi agree with Machin's formula" {
  scale = power_of_ten(pi_digits.size + 10)
  scaled_pi = scaled_arctangent(5, scale).mul_int(16).sub(scaled_arctangent(239, scale).mul_int(4))
  expect scaled_pi.decimal().starts_with(pi_digits)
}
