// A pocket calculator that reads working as it's printed. It shares no code with formula.stet,
// since it's there to check that and the typesetting.

const superscripts = ['⁰', '¹', '²', '³', '⁴', '⁵', '⁶', '⁷', '⁸', '⁹']
const degree = 3.141592653589793 / 180.0

pub fn calculate(printed: Str) -> F64 {
  var keys = Keys { left: [] }
  for c in printed.chars {
    if not c.is_space() { keys.left.push(c) }
  }

  keys.left.reverse()
  total = keys.terms()
  expect keys.left.is_empty()
  total
}

// Whether the working comes to the answer, to within half of the answer's last digit.
pub fn produces(working: Str, answer: Str) -> Bool {
  (digits, power) = answer.cut_text("×")
  places = digits.cut('.').1?.size else 0
  last_digit = 10.0.powi(-places) * calculate(power else "1")

  // At a tie, the floats' own error can send two calculators opposite ways.
  (calculate(working) - calculate(answer)).abs() <= 0.505 * last_digit
}

type Keys { left: List<Char> }

fn Keys.press(edit self, key: Char) -> Bool {
  if @left.last() != key { return false }
  _ = @left.pop()
  true
}

fn Keys.run_of(edit self, is_wanted: fn(Char) -> Bool) -> Text {
  var run = ""
  while @left.last() is some(key) and is_wanted(key) { run.push_char(@left.pop() else break) }
  run
}

fn Keys.terms(edit self) -> F64 {
  var total = if @left.last() == '−' { 0.0 } else { @factors() }
  loop {
    if @press('+') {
      total += @factors()
    } else if @press('−') {
      total -= @factors()
    } else {
      return total
    }
  }
}

fn Keys.factors(edit self) -> F64 {
  var product = @raised()
  loop {
    if @press('×') {
      product *= @raised()
    } else if @press('÷') {
      product /= @raised()
    } else {
      return product
    }
  }
}

fn Keys.raised(edit self) -> F64 {
  base = @operand()
  sign = if @press('⁻') { -1.0 } else { 1.0 }
  digits = @run_of(key => superscripts.has(key))
  var power = 0
  for c in digits.chars { power = 10 * power + (superscripts.find(c) else 0) }
  if digits.is_empty() { base } else { base.pow(sign * F64(power)) }
}

fn Keys.operand(edit self) -> F64 {
  if @run_of(key => key is '0'..='9' | '.').to_float() is some(number) { return number }
  name = @run_of(key => key is 'a'..='z' | '√')
  expect @press('(')
  x = @terms()
  y = if @press(',') { @terms() } else { 0.0 }
  expect @press(')')
  match name {
    "" => x
    "√" => x.sqrt()
    "sin" => (x * degree).sin()
    "cos" => (x * degree).cos()
    "asin" => x.asin() / degree
    "abs" => x.abs()
    "round" => x.round()
    "max" => max(x, y)
    "mod" => x - y * (x / y).floor()
    else => panic("no such key")
  }
}

expect calculate("−(−3)² + (1 + √(16)) ÷ ((2×10⁻¹))").is_near(16.0, 1e-12)
expect produces("(1) ÷ (3)", "0.33") and not produces("(1) ÷ (3)", "0.34")
expect produces("(1) ÷ (3000)", "3.3×10⁻⁴") and not produces("(1) ÷ (3000)", "3.4×10⁻⁴")
