// Finds the clocks in a heading that only label a date there, as in "Epoch HJD 2450000.0". Those
// say nothing about the times below.
import time
import ../sky/dates { Written }
import ./clock_words

type Kind = clock | date | filler | times | other

// What may stand between a date and its label, as in "HJD Min I = …" or "… + 2 E (HJD)". A word is
// known by its letters alone, so numbers and signs are fillers too.
const fillers = [
  "", "d", "e", "m", "n", "p", "t", "x", "i", "ii", "min", "minimum", "mid", "primary", "eclipse",
  "epoch", "ephemeris", "of", "in", "is", "are",
]

const digits = ascii_set("0123456789")

// The words of a phrase, but for those that are a date's label.
pub fn without_labels(phrase: [Text]) -> List<Text> {
  var spaced = phrase.join(" ")
  for mark in ["_", ":", "=", "~", "[", "]"] { spaced = spaced.replace(mark, " ") }
  words = spaced.words().list().map(word => "{word}")
  kinds = List.filled_by(words.size, at => kind_of(words, at))
  List.filled_by(words.size, at => at).filter(at => not is_label(kinds, at)).map(at => words[at])
}

fn is_label(kinds: [Kind], at: Int) -> Bool {
  if kinds[at] != :clock { return false }
  if kinds[at..].first_where(it => it != :clock) == :date { return true }

  // In "Times are HJD (epoch 2450000.0)", the clock belongs to the times.
  before = kinds[..at].last_where(it => it is not :clock | :filler)
  after = kinds[at..].first_where(it => it is not :clock | :filler)
  (before == :date or after == :date) and before != :times and after != :times
}

fn kind_of(words: [Text], at: Int) -> Kind {
  if is_clock(words[at]) { return :clock }

  // "JD - 2450000" says how dates are cut down.
  is_offset = words.get(at - 1) == "-" and is_clock(words.get(at - 2) else "")
  if is_date(words[at], is_clock(words.get(at - 1) else "")) and not is_offset { return :date }
  letters = words[at].lower_ascii().bytes.filter(c => c is 'a'..='z').utf8_lossy()
  if letters is "times" | "dates" | "timings" { return :times }
  if fillers.has(letters) { :filler } else { :other }
}

fn is_clock(word: Str) -> Bool {
  parts = clock_words.parts_of(word)
  not parts.is_empty() and parts.all(part => clock_words.is_clock_word(part))
}

// A short whole number is more likely a year or a star's number, unless it follows a clock.
fn is_date(word: Str, follows_clock: Bool) -> Bool {
  if time.Date.parse(word.first_bytes(10)) is not none { return true }
  length = word.bytes.skip(0, digits)
  days = word[..length].to_int() else return false
  has_fraction = word.bytes[length..] is ['.', '0'..='9', ..]
  match length {
    4 => has_fraction
    5 => has_fraction or follows_clock
    else => days != 2_400_000 and Written.of(:julian(F64(days))) is not none
  }
}

// The commas in "JD 2,450,000.5" don't end a phrase.
pub fn without_digit_commas(line: Str) -> Text {
  pieces = line.split(',').list()
  var joined = ""
  for i, piece in pieces {
    follows_digit = (pieces.get(i - 1) else "").bytes.last() is some('0'..='9')
    if i > 0 and not (follows_digit and piece.bytes.skip(0, digits) == 3) { joined.add(",") }
    joined.add(piece)
  }

  joined
}
