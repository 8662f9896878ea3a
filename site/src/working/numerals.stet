// How numbers are rounded and written down.

pub type Precision = places(Int) | figures(Int)

// Writes a number in a form that `to_float` reads back, such as "-0.0125" or "1.25e-10".
pub fn write(value: F64, precision: Precision) -> Text {
  match precision {
    :places(places) => with_places(value, places)
    :figures(figures) => with_figures(value, figures)
  }
}

pub fn with_places(value: F64, places: Int) -> Text {
  digits = value.abs().to_fixed(places)
  if value < 0.0 and digits.bytes.any(c => c is '1'..='9') { "-{digits}" } else { digits }
}

fn with_figures(value: F64, figures: Int) -> Text {
  if value == 0.0 { return "0" }
  exponent = value.abs().log10().floor().to_int_clamped(-300, 300)
  if -8 <= exponent < max(figures, 7) { return with_places(value, max(0, figures - 1 - exponent)) }
  "{with_places(value / 10.0.powi(exponent), figures - 1)}e{exponent}"
}

const raised_digits = ["⁰", "¹", "²", "³", "⁴", "⁵", "⁶", "⁷", "⁸", "⁹"]

// Turns "-1.25e-10" into "−1.25×10⁻¹⁰".
pub fn for_print(numeral: Str) -> Text {
  (digits, exponent) = numeral.cut('e')
  var text = digits.replace("-", "−")
  if exponent is some(power) { text.add("×10{raised(power)}") }
  text
}

pub fn raised(number: Str) -> Text {
  var text = ""
  for c in number.bytes {
    if c == '-' { text.add("⁻") }
    if c.to_digit(10) is some(digit) { text.add(raised_digits[digit]) }
  }

  text
}

// Splits a numeral after the second figure of its uncertainty. What's left are guard digits, which
// mean nothing by themselves but keep rounding out of the next step.
pub fn split_guard_digits(numeral: Str, uncertainty: F64) -> (Text, Text) {
  point = numeral.find('.') else return (for_print(numeral), "")
  if numeral.has('e') or uncertainty <= 0.0 { return (for_print(numeral), "") }
  places = (1.0 - uncertainty.log10().floor()).to_int_clamped(1, 100)
  end = min(numeral.size, point + 1 + places)
  (for_print(numeral[..end]), numeral[end..])
}

expect write(2461234.5678914, :places(6)) == "2461234.567891"
expect write(-0.0004, :places(2)) == "0.00"
expect write(-0.000123456, :figures(3)) == "-0.000123"
expect write(1234.6, :figures(3)) == "1235"
expect write(1.23456e-10, :figures(3)) == "1.23e-10"
expect write(-9.876e20, :figures(2)) == "-9.9e20"
expect for_print("-1.25e-10") == "−1.25×10⁻¹⁰"
expect split_guard_digits("2.8673412345", 0.0000012) == ("2.8673412", "345")
expect split_guard_digits("-2.86", 0.0000012) == ("−2.86", "")
