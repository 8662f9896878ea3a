test is_rounded_from {
  "0.33", 0.33, 0.3349             => true
  "0.33", 0.33, 0.3351             => false
  "0.33", 0.33, -0.33              => false
  "12", 12.0, 11.5                 => true
  "12", 12.0, 11.49                => false
  "-1.2e-10", -1.2e-10, -1.249e-10 => true
  "-1.2e-10", -1.2e-10, -1.251e-10 => false
}

// In a Julian date, the allowance for floats is a small part of the last digit.
expect not is_rounded_from("2461234.567891", 2461234.567891, 2461234.56789155)

type Digits = Int where 1 <= it <= 13
type Power = Int where -340 <= it <= 280

// The page panics if this is ever false.
test "a number of any size is written to within half of its last digit" (
  digits: Int,
  power: Power,
  wanted: Digits,
  bulk_power: Power?,
) {
  value = F64.from_decimal(digits, power)
  bulk = bulk_power.map(it => F64.from_decimal(1, it)) else 0.0
  for precision in [Precision.figures(wanted), :places(wanted - 1)] {
    numeral = write(value, precision, bulk: bulk)
    expect is_rounded_from(numeral, numeral.to_float() else F64.nan(), value)
  }
}

type EightDigits = Int where 10_000_000 <= it <= 99_999_999
type Kept = Int where 3 <= it <= 8

test "a number keeps just the digits that were asked for, as whole numbers would round them" (
  start: EightDigits,
  figures: Kept,
  is_negative: Bool,
) {
  // The number has two digits before its point and seven after. The last keeps it from being a tie.
  digits = 10 * start + 3
  (dropped, places) = (10.pow(9 - figures), figures - 2)
  rounded = (digits + dropped / 2) / dropped
  (whole, fraction) = (rounded / 10.pow(places), rounded % 10.pow(places))
  expected = "{if is_negative { "-" } else { "" }}{whole}.{fraction.zero_pad(places)}"

  value = F64.from_decimal(if is_negative { -digits } else { digits }, -7)
  expect write(value, :places(places)) == expected
  expect write(value, :figures(figures)) == expected
}
