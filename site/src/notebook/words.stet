// Cuts a pasted line into words, and says what it looks like before any of them is understood.
import ./refusals { refuse }

pub fn words_of(line: Str) -> List<Text> {
  var spaced = line.replace("−", "-")
  for mark in [";", "|", "#", "(", ")", "\"", "±", "+/-", "+-", "\u{a0}", "\u{feff}"] {
    spaced = spaced.replace(mark, " ")
  }

  spaced.words().list().flat_map(word => cut_at_commas(word))
}

// A number such as "9,418" is left whole, so that it's refused and not read as 9.
fn cut_at_commas(word: Str) -> List<Text> {
  if has_comma_inside(word) { return [word] }
  word.split(',').list().filter(it => not it.is_empty()).map(it => "{it}")
}

fn has_comma_inside(number: Str) -> Bool {
  (whole, some(rest)) = number.cut(',') else return false
  whole.to_int() is not none and rest.bytes.first() is some('0'..='9')
}

// The number that a word is, if it's one.
pub fn number_in(word: Str) -> F64? {
  if has_comma_inside(word) { refuse("write numbers with a decimal point, and no comma") }
  word.to_float()
}

pub fn is_comment(line: Str) -> Bool { line.trim().starts_with("#") }

// Whether there's a Julian date, a modified one or a time of day anywhere in a line.
pub fn holds_time(line: Str) -> Bool {
  shape = line.bytes.map(c => if c.is_digit() { '9' } else { c })
  ["9999999", "99999.9", "9:99"].any(it => shape.contains(it))
}
