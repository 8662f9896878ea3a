// How numbers are rounded and written down.

pub type Precision = places(Int) | figures(Int)

// Floats keep nearly 16 figures. Past this many, two calculators could disagree.
const sound_figures = 13

// Writes a number in a form that `to_float` reads back, such as "-0.0125" or "1.25e-10". `bulk` is
// the size of the terms that it came from. Digits that were lost as those canceled aren't written.
pub fn write(value: F64, precision: Precision, bulk: F64 = 0.0) -> Text {
  if value == 0.0 and bulk == 0.0 and precision is :figures(_) { return "0" }

  // These are the powers of ten of the last and first digits.
  wanted = match precision {
    :places(places) => -places
    :figures(figures) => exponent_of(value) - figures + 1
  }

  last = max(wanted, exponent_of(max(bulk, value.abs())) - sound_figures + 1)
  first = max(exponent_of(value), last)

  is_tiny = precision is :figures(_) and first < -8
  is_huge = last > 0 and (first >= 7 or last > wanted)
  if not is_tiny and not is_huge { return with_places(value, max(0, -last)) }
  "{with_places(value / 10.0.powi(first), first - last)}e{first}"
}

// Whether `number`, which the numeral reads as, is within half of its last digit of `value`. The
// second term is for the floats' own error. This shares no code with `write`, which it checks.
pub fn is_rounded_from(numeral: Str, number: F64, value: F64) -> Bool {
  (digits, exponent) = numeral.cut('e')
  places = digits.cut('.').1?.size else 0
  last_digit = F64.from_decimal(1, (exponent?.to_int() else 0) - places)
  (number - value).abs() <= 0.5 * last_digit + 1e-14 * value.abs()
}

// The power of ten of a number's first digit.
fn exponent_of(value: F64) -> Int { value.abs().log10().floor().to_int_clamped(-300, 300) }

pub fn with_places(value: F64, places: Int) -> Text {
  digits = value.abs().to_fixed(places)
  if value < 0.0 and digits.bytes.any(c => c is '1'..='9') { "-{digits}" } else { digits }
}

// The most decimal places that any of these numbers needs.
pub fn most_places(numbers: [F64]) -> Int {
  numbers.map(it => it.without_exponent().cut('.').1?.size else 0).max() else 0
}

const raised_digits = ["⁰", "¹", "²", "³", "⁴", "⁵", "⁶", "⁷", "⁸", "⁹"]

// Turns "-1.25e-10" into "−1.25×10⁻¹⁰".
pub fn for_print(numeral: Str) -> Text {
  (digits, exponent) = numeral.cut('e')
  var text = digits.replace("-", "−")
  if exponent is some(power) { text.add("×10{raised(power)}") }
  text
}

pub fn raised(number: Str) -> Text {
  var text = ""
  for c in number.bytes {
    if c == '-' { text.add("⁻") }
    if c.to_digit(10) is some(digit) { text.add(raised_digits[digit]) }
  }

  text
}

// Splits a numeral after the second figure of its uncertainty. What's left are guard digits, which
// mean nothing by themselves but keep rounding out of the next step.
pub fn split_guard_digits(numeral: Str, uncertainty: F64) -> (Text, Text) {
  point = numeral.find('.') else return (for_print(numeral), "")
  if numeral.has('e') or uncertainty <= 0.0 { return (for_print(numeral), "") }
  places = (1.0 - uncertainty.log10().floor()).to_int_clamped(1, 100)
  end = min(numeral.size, point + 1 + places)
  (for_print(numeral[..end]), numeral[end..])
}

expect write(2461234.5678914, :places(6)) == "2461234.567891"
expect write(-0.0004, :places(2)) == "0.00"
expect write(-0.000123456, :figures(3)) == "-0.000123"
expect write(1234.6, :figures(3)) == "1235"
expect write(1.23456e-10, :figures(3)) == "1.23e-10"
expect write(-9.876e20, :figures(2)) == "-9.9e20"
expect write(1.23456, :figures(6), bulk: 1e10) == "1.23"
expect write(1.23456, :figures(6), bulk: 1e20) == "0e8"
expect write(0.6, :figures(6), bulk: 1e12) == "1"
expect write(1.0e20, :places(2)) == "1.000000000000e20"
expect most_places([10.0, 10.25, -0.5]) == 2 and most_places([12000.0, 7.0]) == 0
expect for_print("-1.25e-10") == "−1.25×10⁻¹⁰"
expect split_guard_digits("2.8673412345", 0.0000012) == ("2.8673412", "345")
expect split_guard_digits("-2.86", 0.0000012) == ("−2.86", "")
