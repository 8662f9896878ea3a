// A formula is written once, as text. The same tree is then both evaluated and typeset, so the
// working on the page can't drift away from the arithmetic.

pub type Operator = plus | minus | times | over

// Angles are in degrees.
pub table Function | arguments: Int {
  sin              | 1
  cos              | 1
  asin             | 1
  sqrt             | 1
  abs              | 1
  round            | 1
  max              | 2
  mod              | 2
}

pub type Formula =
  | number(F64)
  | input(Int)
  | brackets(Formula)
  | negative(Formula)
  | power(Formula, Int)
  | binary(Operator, Formula, Formula)
  | call(Function, List<Formula>)

// What a formula means. This shares no code with `evaluate`, since it's there to check that.
pub spec fn meaning(formula: Formula, inputs: [F64]) -> F64 {
  match formula {
    :number(value) => value
    :input(position) => inputs.get(position) else F64.nan()
    :brackets(x) => meaning(x, inputs)
    :negative(x) => -meaning(x, inputs)
    :power(x, exponent) => meaning(x, inputs).powi(exponent)
    :binary(:plus, x, y) => meaning(x, inputs) + meaning(y, inputs)
    :binary(:minus, x, y) => meaning(x, inputs) - meaning(y, inputs)
    :binary(:times, x, y) => meaning(x, inputs) * meaning(y, inputs)
    :binary(:over, x, y) => meaning(x, inputs) / meaning(y, inputs)
    :call(:sin, [x, ..]) => meaning(x, inputs).to_radians().sin()
    :call(:cos, [x, ..]) => meaning(x, inputs).to_radians().cos()
    :call(:asin, [x, ..]) => meaning(x, inputs).clamp(-1.0, 1.0).asin().to_degrees()
    :call(:sqrt, [x, ..]) => meaning(x, inputs).sqrt()
    :call(:abs, [x, ..]) => meaning(x, inputs).abs()
    :call(:round, [x, ..]) => meaning(x, inputs).round()
    :call(:max, [x, y, ..]) => max(meaning(x, inputs), meaning(y, inputs))
    :call(:mod, [x, y, ..]) => meaning(x, inputs).floor_mod(meaning(y, inputs))
    :call(_, _) => F64.nan()
  }
}

pub fn evaluate(formula: Formula, inputs: [F64]) -> F64 {
  claim identical(result, meaning(formula, inputs))

  match formula {
    :number(value) => value
    :input(position) => inputs[position]
    :brackets(inner) => evaluate(inner, inputs)
    :negative(inner) => -evaluate(inner, inputs)
    :power(base, exponent) => evaluate(base, inputs).powi(exponent)
    :binary(operator, left, right) =>
      operate(operator, evaluate(left, inputs), evaluate(right, inputs))
    :call(function, arguments) => {
      var values = List<F64>()
      for argument in arguments { values.push(evaluate(argument, inputs)) }
      apply(function, values)
    }
  }
}

// What a formula would come to if none of its terms canceled.
pub fn bulk(formula: Formula, inputs: [F64]) -> F64 {
  if formula is :binary(:plus | :minus, left, right) {
    return bulk(left, inputs) + bulk(right, inputs)
  }

  evaluate(formula, inputs).abs()
}

fn operate(operator: Operator, left: F64, right: F64) -> F64 {
  match operator {
    :plus => left + right
    :minus => left - right
    :times => left * right
    :over => left / right
  }
}

fn apply(function: Function, arguments: [F64]) -> F64 {
  x = arguments[0]
  match function {
    :sin => x.to_radians().sin()
    :cos => x.to_radians().cos()
    // Rounding can carry the sine of a right angle just past 1.
    :asin => x.clamp(-1.0, 1.0).asin().to_degrees()
    :sqrt => x.sqrt()
    :abs => x.abs()
    :round => x.round()
    :max => max(x, arguments[1])
    :mod => x.floor_mod(arguments[1])
  }
}

pub type Mistake = left_over | cut_short | bad_power | unknown_name | wrong_arguments

// Reads a formula such as "a + b * sin(c)^2", whose inputs have these names.
pub fn parse(source: Str, names: [Text]) -> Formula {
  var parser = Parser { tokens: split_tokens(source), names }
  formula = parser.sum()
  if parser.next < parser.tokens.size { fail Mistake.left_over }
  formula
}

fn split_tokens(source: Str) -> List<Text> {
  var spaced: Text = source
  for sign in ["+", "-", "*", "/", "^", "(", ")", ","] { spaced = spaced.replace(sign, " {sign} ") }
  spaced.words().list().map(word => "{word}")
}

type Parser { tokens: List<Text>, names: List<Text>, next: Int = 0 }

fn Parser.eat(edit self, token: Str) -> Bool {
  is_next = @tokens.get(@next) == token
  if is_next { @next += 1 }
  is_next
}

fn Parser.advance(edit self) -> Text {
  @next += 1
  @tokens.get(@next - 1) else fail Mistake.cut_short
}

fn Parser.sum(edit self) -> Formula {
  var left = if @eat("-") { Formula.negative(@product()) } else { @product() }
  loop {
    operator = if @eat("+") { Operator.plus } else if @eat("-") { :minus } else { return left }
    left = :binary(operator, left, @product())
  }
}

fn Parser.product(edit self) -> Formula {
  var left = @power()
  loop {
    operator = if @eat("*") { Operator.times } else if @eat("/") { :over } else { return left }
    left = :binary(operator, left, @power())
  }
}

fn Parser.power(edit self) -> Formula {
  base = @atom()
  if not @eat("^") { return base }
  :power(base, @advance().to_int() else fail Mistake.bad_power)
}

fn Parser.atom(edit self) -> Formula {
  if @eat("(") { return :brackets(@until_closed(1)[0]) }
  token = @advance()
  if token.to_float() is some(value) { return :number(value) }
  if @eat("(") {
    function = Function.from_name(token) else fail Mistake.unknown_name
    return :call(function, @until_closed(function.arguments))
  }

  :input(@names.find(token) else fail Mistake.unknown_name)
}

fn Parser.until_closed(edit self, count: Int) -> List<Formula> {
  var parts: List<Formula> = [@sum()]
  while @eat(",") { parts.push(@sum()) }
  if not @eat(")") { fail Mistake.cut_short }

  // An extra argument would be typeset, but have no part in the answer.
  if parts.size != count { fail Mistake.wrong_arguments }
  parts
}
