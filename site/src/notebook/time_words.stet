// What a heading or a line says about the time that its dates are kept in. README.md lists the
// words.
import ./clock_words

pub type System = universal | dynamical | local

const local_zones = [
  "local", "bst", "cet", "cest", "eet", "eest", "est", "edt", "cst", "cdt", "mst", "mdt", "pst",
  "pdt", "ist", "jst", "aest", "aedt", "nzst", "nzdt",
]

const fillers = ["are", "is", "in", "system", "scale", "zone"]

// The system that these lower-case words begin by naming, if any.
pub fn named_by(words: [Text]) -> System? {
  first = try words.first()
  if first is "tt" | "tdb" { return :dynamical }
  if local_zones.has(first) { return :local }
  offset =
    try (first.strip_prefix("utc") else first.strip_prefix("ut") else first.strip_prefix("gmt"))
  if not offset.is_empty() {
    return if offset[0] is '+' | '-' { :local } else { none }
  }

  if is_offset(words.get(1) else "") { :local } else { :universal }
}

// Such as "+1", "-0500" or "+01:00". A brightness would have a decimal point.
fn is_offset(word: Str) -> Bool {
  digits = word.strip_prefix("+") else word.strip_prefix("-") else return false
  not digits.is_empty() and digits.bytes.all(c => c.is_digit() or c == ':')
}

// Whether the words after a time of day put it in a local zone, or on a 12-hour clock.
pub fn mark_as_local(after: [Text]) -> Bool {
  words = after.map(word => word.lower_ascii())
  first = words.first() else return false
  first.replace(".", "") is "am" | "pm" or is_offset(first) or named_by(words) == :local
}

// A heading is prose, and TT can begin a star's name. So a system only counts just after a word for
// the times, as in "Time (CET)" or "Times are in TT".
pub fn stated_by_heading(line: [Text]) -> List<System> {
  words = line.map(word => bare(word)).filter(word => not word.is_empty() and not fillers.has(word))
  var stated = List<System>()
  for at, word in words {
    is_time = word is "time" | "times" | "timesys" | "date" | "dates"
    if is_time and words.get(at - 1) == "local" { stated.push(:local) }

    // A UTC or TT that follows a word such as "JD" belongs to that clock alone.
    system = named_by(words[at + 1..]) else continue
    is_zoned = system == :local and clock_words.date_named(word) is not none
    if is_time or is_zoned { stated.push(system) }
  }

  stated
}

fn bare(word: Str) -> Text {
  var text = word.lower_ascii()
  for mark in [".", ":", "=", "'", "[", "]"] { text = text.replace(mark, "") }
  text
}
