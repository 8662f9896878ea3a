// Lays a formula out as it would be printed, with a slot for each input.
import ./formula { Formula }
import ./numerals

pub type Piece = sign(Text) | slot(Int) | fraction(List<Piece>, List<Piece>) | root(List<Piece>)

pub fn pieces(whole: Formula) -> List<Piece> {
  match whole {
    :number(value) => [:sign(value.without_exponent())]
    :input(position) => [:slot(position)]
    :brackets(inner) => between("(", pieces(inner), ")")
    :negative(inner) => [Piece.sign("−")] + pieces(inner)
    :power(base, exponent) => pieces(base) + [Piece.sign(numerals.raised("{exponent}"))]
    :binary(:plus, left, right) => joined([left, right], " + ")
    :binary(:minus, left, right) => joined([left, right], " − ")
    :binary(:times, left, right) => joined([left, right], " × ")
    :binary(:over, left, right) => [:fraction(unbracketed(left), unbracketed(right))]
    :call(:sqrt, arguments) => [:root(joined(arguments, ", "))]
    :call(function, arguments) => between("{function.name}(", joined(arguments, ", "), ")")
  }
}

// A numeral as it goes in a slot. Without brackets, the square of −3 would read as −3².
pub fn in_slot(numeral: Str) -> Text {
  printed = numerals.for_print(numeral)
  if numeral.starts_with("-") or numeral.has('e') { "({printed})" } else { printed }
}

// A fraction's bar does the job of the brackets.
fn unbracketed(part: Formula) -> List<Piece> {
  if part is :brackets(inner) { pieces(inner) } else { pieces(part) }
}

fn between(open: Str, inner: [Piece], close: Str) -> List<Piece> {
  [Piece.sign(open)] + inner + [Piece.sign(close)]
}

fn joined(parts: [Formula], sign: Str) -> List<Piece> {
  var all = List<Piece>()
  for i, part in parts {
    if i > 0 { all.push(:sign(sign)) }
    all.append(pieces(part))
  }

  all
}
