// Every number that the workbench works out is a Quantity, which holds its own working. Its inputs
// are Quantities too, and so on back to what was observed or entered.
import ./clock { TimeScale }
import ./formula { Formula }
import ./numerals { Precision }

// A date's unit is its clock, so that no date can be shown without one.
pub type Unit = plain(Text) | date(TimeScale)

pub fn Unit.label(self) -> Text {
  match self {
    :plain(name) => name
    :date(scale) => scale.label
  }
}

// How to work out one kind of quantity. If it `is_sum`, the formula is added up over many rows of
// inputs.
pub data Method {
  title: Text,
  symbol: Text,
  names: List<Text>,
  formula: Formula,
  is_sum: Bool,
  unit: Unit,
  precision: Precision,
  note: Text,
}

pub type Recipe = Frozen<Method>

// `definition` is as in "v(d, t) = d / t", or "W(w) = Σ w" for a sum. Recipes are constants of the
// program, so a mistake in one stops the build.
pub fn recipe(
  title: Str,
  definition: Str,
  unit: Str,
  precision: Precision,
  note: Str = "",
) -> Recipe {
  (head, some(body)) = definition.cut_text(") = ") else panic("a definition needs its `=`")
  (symbol, some(listed)) = head.cut('(') else panic("a definition needs its inputs")
  names = listed.split(',').list().map(name => "{name.trim()}")
  parsed = formula.parse(body.strip_prefix("Σ") else body, names) catch _ {
    panic("a formula can't be read")
  }

  Frozen.of(Method {
    title,
    symbol,
    names,
    formula: parsed,
    is_sum: body.starts_with("Σ"),
    unit: :plain(unit),
    precision,
    note,
  })
}

// A millionth of a day is under a tenth of a second.
pub const date_precision = Precision.places(6)

pub fn date_recipe(title: Str, definition: Str, scale: TimeScale, note: Str = "") -> Recipe {
  on_clock(recipe(title, definition, "", date_precision, note), scale)
}

pub fn on_clock(base: Recipe, scale: TimeScale) -> Recipe {
  Frozen.of(Method { ..base.value, unit: :date(scale) })
}

pub fn retitled(base: Recipe, title: Str) -> Recipe { Frozen.of(Method { ..base.value, title }) }

pub fn to_places(base: Recipe, places: Int) -> Recipe {
  Frozen.of(Method { ..base.value, precision: :places(places) })
}

// Where a number that wasn't worked out came from, in order of nearness to the telescope.
pub type Source = chosen | entered | timing | reading

pub type Origin =
  | given(title: Text, detail: Text)
  | worked(recipe: Recipe, rows: List<List<Quantity>>)

pub type Quantity = Frozen<Step>

pub type Step {
  pub readonly origin: Origin,
  pub readonly numeral: Text,
  pub readonly number: F64,
  pub readonly unit: Unit,
  pub readonly source: Source,  // For a worked step, the nearest source that it rests on.
}
  // There are no hidden digits: what later steps use is exactly the numeral that's shown.
  claim identical(@number, read_numeral(@numeral))
  // The numeral shown is what the formula shown makes of the inputs shown, rounded once.
  claim if @origin is :worked(recipe, rows) { @numeral == answer(recipe, rows).0 }
  // Whatever the evaluator and the rounding do, it's right to within half of its last digit.
  claim if @origin is :worked(recipe, rows) {
    numerals.is_rounded_from(@numeral, @number, meaning_of(recipe.formula, rows))
  }

spec fn meaning_of(shown: Formula, rows: [List<Quantity>]) -> F64 {
  last = rows.last() else return 0.0
  meaning_of(shown, rows[..rows.size - 1]) + formula.meaning(shown, last.map(input => input.number))
}

fn read_numeral(numeral: Str) -> F64 { numeral.to_float() else F64.nan() }

// Returns the numeral, and the value before it was rounded.
fn answer(method: Method, rows: [List<Quantity>]) -> (Text, F64) {
  claim identical(result.1, meaning_of(method.formula, rows))

  numbers = rows.map(row => row.map(input => input.number))
  var total = 0.0
  for row in numbers { total += formula.evaluate(method.formula, row) }

  bulk = numbers.sum(row => formula.bulk(method.formula, row))
  (numerals.write(total, method.precision, bulk: bulk), total)
}

pub fn given(title: Str, numeral: Str, unit: Unit, source: Source, detail: Str) -> Quantity {
  claim result.unit == unit and result.numeral == numeral

  Frozen.of(Step {
    origin: :given(title, detail),
    numeral,
    number: read_numeral(numeral),
    unit,
    source,
  })
}

// A whole number that the workbench counted or chose, with the reason for it.
pub fn whole(title: Str, number: Int, reason: Str) -> Quantity {
  given(title, "{number}", :plain(""), :chosen, reason)
}

// The inputs are in the order of the recipe's definition.
pub fn work(method: Recipe, take inputs: List<Quantity>) -> Quantity { add_up(method, [inputs]) }

pub fn add_up(method: Recipe, take rows: List<List<Quantity>>) -> Quantity {
  claim result.unit == method.unit and identical(result.origin, :worked(method, rows))

  if rows.any(row => row.size != method.names.size) { panic("a recipe got the wrong inputs") }
  (numeral, value) = answer(method, rows)
  number = read_numeral(numeral)
  if number.is_nan() { panic("a formula has no answer") }
  if not numerals.is_rounded_from(numeral, number, value) { panic("an answer was rounded wrongly") }
  source = nearest_source(rows)
  Frozen.of(Step { origin: :worked(method, rows), numeral, number, unit: method.unit, source })
}

fn nearest_source(rows: [List<Quantity>]) -> Source {
  var nearest = Source.chosen
  for row in rows {
    for input in row {
      if Int(input.source) > Int(nearest) { nearest = input.source }
    }
  }

  nearest
}

pub fn Step.title(self) -> Text {
  match @origin {
    :given(title, _) => title
    :worked(method, _) => method.title
  }
}

// The number and its unit, as in "−4.2 min".
pub fn Step.printed(self) -> Text { "{numerals.for_print(@numeral)} {@unit.label()}".trim() }

pub fn Step.count(self) -> Int { @number.to_int() else panic("this isn't a whole number") }

// The whole number that's shown, for claims.
pub spec fn Step.shown_count(self) -> Int { @number.to_int() else 0 }

// Works a sum of whole numbers, which has to come to `total`. No proof follows a number through its
// printed digits, so that's checked on every call.
pub fn work_exactly(method: Recipe, take inputs: List<Quantity>, total: Int) -> Quantity {
  claim result.shown_count() == total

  sum = work(method, inputs)
  if sum.count() != total { panic("a sum of whole numbers came out wrong") }
  sum
}

// One path of inputs from a quantity back to a reading, or else to the nearest source that it has.
pub fn path_to_source(start: Quantity) -> List<Quantity> {
  var path = List<Quantity>(), current = start
  loop {
    :worked(_, rows) = current.origin else return path
    inputs = rows.flat_map(row => row)
    current = inputs.first_where(input => input.source == start.source) else return path
    path.push(current)
  }
}
