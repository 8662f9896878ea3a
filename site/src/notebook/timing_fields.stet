// Reads what follows the time on a timing's line. Each field may be left out, and they come in this
// order:
//
//   1. A mark for its kind, such as "II".
//   2. Its uncertainty in days, or else a missing cell and perhaps another number, such as an O−C.
//   3. A mark, if there was none before. The uncertainty's unit may come first, as in "d II".
//   4. Its label, which is all the rest. The other number, if there was one, begins it.
import ./cells
import ./refusals { refuse }
import ./star { Kind, TimingError }
import ./words { number_in }

// About four minutes, which is usual for a timing made by eye.
pub const assumed_error = 0.003

pub data Fields { mark: Kind?, error: TimingError, is_error_assumed: Bool, label: Text }

pub fn read(after_time: [Text]) -> Fields {
  var words = after_time.list()
  early_mark = take_mark(edit words)

  // Past the uncertainty's place, a missing cell stands for nothing.
  is_error_missing = cells.skip_missing(edit words)
  words.retain(word => not cells.is_missing(word))
  stated = if is_error_missing { none } else { take_error(edit words) }
  other_number = if is_error_missing { take_other_number(edit words) } else { none }

  mark = early_mark else take_mark(edit words, unit_size: unit_size(words))
  label = if other_number is some(number) { ([number] + words).join(" ") } else { words.join(" ") }
  Fields { mark, error: stated else assumed_error, is_error_assumed: stated is none, label }
}

// README.md lists these.
table kind_named(words: Str) -> Kind? {
  "i" or "min i" or "p" or "pri" or "primary" => :primary
  "ii" or "min ii" or "s" or "sec" or "secondary" => :secondary
  else                                        => none
}

// If these words begin with a mark, after `unit_size` others, takes off both.
fn take_mark(edit words: List<Text>, unit_size: Int = 0) -> Kind? {
  for end in unit_size + 1..=min(unit_size + 2, words.size) {
    kind = kind_named(words[unit_size..end].join(" ").lower_ascii()) else continue
    words.remove_range(0, end)
    return kind
  }

  none
}

fn unit_size(words: [Text]) -> Int {
  if words.first() is some("d" | "day" | "days") { 1 } else { 0 }
}

// Takes off the uncertainty that these words begin with, if they do.
fn take_error(edit words: List<Text>) -> TimingError? {
  first = try words.first()
  stated = number_in(first)
  if is_misleading(first, stated, words.get(1) else "") {
    refuse("write an uncertainty as a plain number of days, such as 0.0005")
  }

  error = TimingError.of(try stated) else refuse("an uncertainty is in days, from 0.000001 to 1")
  _ = words.remove(0)
  error
}

// A number with a unit is left for the label, so that the "s" of "12.5 s" isn't taken for a mark.
fn take_other_number(edit words: List<Text>) -> Text? {
  number = try words.first()?.to_float()
  if is_unit_of(number.abs(), words.get(1) else "") { none } else { words.remove(0) }
}

const figures = ascii_set("0123456789.")

// Whether a word looks like an uncertainty, but isn't a plain number of days.
fn is_misleading(word: Str, number: F64?, next: Str) -> Bool {
  // A whole number counts in the time's last digit, as in 2451234.5123(1), or is another column.
  if number is some(stated) { return word.to_int() is not none or is_unit_of(stated, next) }
  number_end = word.bytes.skip(0, figures)
  number_end > 0 and (is_short_unit(word[number_end..]) or word[number_end..] == "d")
}

// No timing is good to under a tenth of a second, so after a smaller number, "s" marks a secondary.
fn is_unit_of(number: F64, word: Str) -> Bool {
  if word.lower_ascii() is "s" | "sec" { number >= 0.1 } else { is_short_unit(word) }
}

const short_units = [
  "s", "sec", "secs", "second", "seconds", "m", "min", "mins", "minute", "minutes", "h", "hr",
  "hour", "hours",
]

fn is_short_unit(word: Str) -> Bool { short_units.has(word.strip_suffix(".") else word) }
