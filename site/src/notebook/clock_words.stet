// What the words of a heading or a line say about its clock. README.md lists them.
import ../working/clock { TimeScale }
import ./cells

pub type Term =
  | plain             // "JD" or "MJD", with nothing beside it.
  | date(TimeScale)   // Such as "HJD".
  | place(TimeScale)  // Such as "Geocentric", or "JD (helio)".
  | denied            // Such as "not heliocentric".
  | loose             // A "helio" or a "bary" that's away from any "JD".

// "BJD_TDB", "[Hel.]" and "JD⊙" become ["bjd", "tdb"], ["hel"] and ["jd", "☉"].
pub fn parts_of(text: Str) -> List<Text> {
  var spaced = text.lower_ascii()
  if not spaced.is_ascii() {
    for (written, meant) in [("⊙", "☉"), ("jd☉", "jd ☉"), ("☉jd", "☉ jd"), ("☉mjd", "☉ mjd")] {
      spaced = spaced.replace(written, meant)
    }
  }

  for mark in ["_", "-", ".", ":", "=", "[", "]"] { spaced = spaced.replace(mark, " ") }
  spaced.words().list().map(part => "{part}")
}

// Separates "HJD" or "BJD" from any numbers that are stuck to it, as in "HJD+2400000" or
// "1995/HJD".
pub fn apart_from_numbers(word: Str) -> List<Text> {
  lower = word.lower_ascii()
  at = lower.bytes.find_bytes("hjd") else lower.bytes.find_bytes("bjd") else return [word]
  is_numbered = lower.bytes.any(c => c.is_digit()) and lower.bytes.count(c => c is 'a'..='z') == 3
  if not is_numbered { return [word] }
  [word[..at], word[at..at + 3], word[at + 3..]].filter(it => not it.is_empty()).map(it => "{it}")
}

pub table date_named(part: Str) -> TimeScale? {
  "jd" or "mjd"                 => :jd
  "hjd" or "jdhel" or "jdhelio" => :hjd
  "bjd" or "jdbary"             => :bjd
  else                          => none
}

table place_named(part: Str) -> TimeScale? {
  "geocentric"                              => :jd
  "hel" or "helio" or "heliocentric" or "☉" => :hjd
  "bary" or "barycentric"                   => :bjd
  else                                      => none
}

// These are people's names too, or mark a unit, so they only name a clock beside "JD".
fn needs_jd(part: Str) -> Bool { part is "helio" | "bary" | "☉" }

fn is_jd(part: Str) -> Bool { date_named(part) == :jd }

// The words that are left without those that name a clock. A missing cell keeps its place.
pub fn without_clocks(words: [Text]) -> List<Text> {
  parts = words.flat_map(word => parts_of(word))
  var rest = List<Text>(), start = 0
  for word in words {
    end = start + parts_of(word).size
    is_clock = List.filled_by(end - start, i => start + i).all(at => is_clock_part(parts, at))
    if not is_clock or cells.is_missing(word) { rest.push(word) }
    start = end
  }

  rest
}

fn is_clock_part(parts: [Text], at: Int) -> Bool {
  if needs_jd(parts[at]) { jd_beside(parts, at) is not none } else { is_clock_word(parts[at]) }
}

pub fn is_clock_word(part: Str) -> Bool {
  (date_named(part) else place_named(part)) is not none or part is "utc" | "ut" | "tdb" | "tt"
}

// The position of the "JD" that the word at `at` describes. A correction isn't a kind of date.
fn jd_beside(parts: [Text], at: Int) -> Int? {
  if is_correction(parts, at) { return none }
  [at - 1, at + 1].first_where(i => is_jd(parts.get(i) else ""))
}

fn is_correction(parts: [Text], at: Int) -> Bool {
  parts.get(at + 1) is "corr" | "correction" | "corrections"
}

fn is_denied(parts: [Text], at: Int) -> Bool {
  parts.get(at - 1) is "no" | "non" | "without"
    or parts[..at].has("not")
    or (is_correction(parts, at) and parts.has("not"))
}

pub fn terms_in(words: [Text]) -> List<Term> {
  // "No." heads a column of numbers, and denies nothing.
  parts = words.filter(word => word != "No.").flat_map(word => parts_of(word))
  var terms = List<Term>(), described = List<Int>()
  for at, part in parts {
    scale = place_named(part) else continue

    // Away from "JD", the Sun's sign is for a mass or a radius, and casts no doubt.
    if part == "☉" and not [at - 1, at + 1].any(i => is_jd(parts.get(i) else "")) { continue }
    beside = jd_beside(parts, at)
    if is_denied(parts, at) {
      terms.push(:denied)
    } else if needs_jd(part) and beside is none {
      terms.push(:loose)
    } else {
      terms.push(:place(scale))
      if beside is some(position) { described.push(position) }
    }
  }

  for at, part in parts {
    scale = date_named(part) else continue
    if not described.has(at) {
      terms.push(if scale == :jd { :plain } else { :date(scale) })
    }
  }

  terms
}

fn scales_in(terms: [Term]) -> List<TimeScale> {
  TimeScale.all.filter(
    it => terms.has(:date(it)) or terms.has(:place(it)) or (it == :jd and terms.has(:plain))
  )
}

pub fn name_a_clock(terms: [Term]) -> Bool { not scales_in(terms).is_empty() }

// A heading is prose, so it only settles a clock if all that it says points the same way.
pub fn settled_by_heading(terms: [Term]) -> TimeScale? {
  [only] = scales_in(terms) else return none
  if only == :jd and terms.any(it => it is :denied | :loose) { none } else { only }
}

// A line has just one time, so a place describes its "JD" from anywhere on the line.
pub fn named_by_line(terms: [Term]) -> List<TimeScale> {
  has_place = terms.any(it => it is :place(_))
  scales_in(terms.filter(it => it != :plain or not has_place))
}
