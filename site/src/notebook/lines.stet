// Splits pasted text into lines that each begin with a time, and finds the clock of each. A clock
// is never guessed, since a wrong guess would leave out the light travel time or add it twice.
import time
import ../sky/dates { Notation, Written }
import ../working/clock { TimeScale }

pub data Line { number: Int, time: Written, scale: TimeScale, rest: List<Text> }
pub data Problem { line: Int, reason: Text }
pub data Unreadable { reason: Text }

// What a heading or a line says about its times.
data Label { scale: TimeScale, is_modified: Bool = false, is_supported: Bool = true }

// `chosen` is the clock that the person picked. A line's own label overrides a heading's.
pub fn split(text: Str, chosen: TimeScale?) -> (List<Line>, List<Problem>) {
  var lines = List<Line>(), problems = List<Problem>(), heading: Label? = none
  for index, raw in text.lines() {
    words = words_of(raw)
    if is_heading(raw, words) {
      labels = labels_in(words)

      // A heading that names two clocks settles nothing.
      if not labels.is_empty() {
        heading = if labels is [only] { only } else { none }
      }

      continue
    }

    line = read_line(index + 1, words, heading, chosen) catch e {
      problems.push(Problem { line: index + 1, reason: e.reason })
      continue
    }

    lines.push(line)
  }

  (lines, problems)
}

fn words_of(line: Str) -> List<Text> {
  var spaced = line.replace("−", "-")
  for mark in [",", ";", "|", "#", "(", ")", "\"", "±", "+/-", "\u{a0}", "\u{feff}"] {
    spaced = spaced.replace(mark, " ")
  }

  spaced.words().list().map(word => "{word}")
}

fn is_heading(raw: Str, words: [Text]) -> Bool {
  if raw.trim().starts_with("#") { return true }
  first = words.first_where(word => not is_clock_word(word)) else return true
  not first[0].is_digit() and not words.any(word => (word.to_float() else 0.0) > 2_000_000.0)
}

// "BJD_TDB" and "Hel." become ["bjd", "tdb"] and ["hel"].
fn parts_of(word: Str) -> List<Text> {
  var spaced = word.lower_ascii()
  for mark in ["_", "-", ".", ":", "="] { spaced = spaced.replace(mark, " ") }
  spaced.words().list().map(part => "{part}")
}

table scale_named(part: Str) -> TimeScale? {
  "jd" or "mjd" or "geocentric"               => :jd
  "hjd" or "jdhel" or "hel" or "heliocentric" => :hjd
  "bjd" or "barycentric"                      => :bjd
  else                                        => none
}

fn is_clock_word(word: Str) -> Bool {
  parts_of(word).all(part => scale_named(part) is not none or part is "utc" | "ut" | "tdb" | "tt")
}

fn labels_in(words: [Text]) -> List<Label> {
  parts = words.flat_map(word => parts_of(word))

  // "Heliocentric JD" names one clock, and not two.
  is_qualified = parts.any(part => part is "hel" | "heliocentric" | "barycentric")
  named = TimeScale.all.filter(
    scale => parts.any(part => scale_named(part) == scale) and (scale != :jd or not is_qualified)
  )
  named.map(scale => Label {
    scale,
    is_modified: parts.has("mjd"),
    is_supported: not names_other_time(words, scale),
  })
}

fn names_other_time(words: [Text], scale: TimeScale) -> Bool {
  words
    .flat_map(word => parts_of(word))
    .any(part => if scale == :bjd { part is "utc" | "ut" } else { part is "tdb" | "tt" })
}

fn read_line(number: Int, words: [Text], heading: Label?, chosen: TimeScale?) -> Line {
  var rest = words.filter(word => not is_clock_word(word))
  label = label_for(labels_in(words), heading, chosen)
  if not label.is_supported or names_other_time(words, label.scale) {
    refuse("only JD and HJD in UTC, and BJD in TDB, can be used")
  }

  notation = take_time(edit rest, label.is_modified)
  written = Written.of(notation) else refuse("the date isn't between the years 1700 and 2200")
  Line { number, time: written, scale: label.scale, rest }
}

fn label_for(own: [Label], heading: Label?, chosen: TimeScale?) -> Label {
  if own is [only] { return only }
  if own.size > 1 { refuse("it names more than one clock") }
  label = heading
    else return Label { scale: chosen else refuse("it names no clock, so choose one") }
  if chosen is some(scale) and scale != label.scale {
    refuse("its heading says {label.scale.label}, but you chose {scale.label}")
  }

  label
}

fn take_time(edit words: List<Text>, is_modified: Bool) -> Notation {
  first = words.remove(0)
  if time.Date.parse(first.first_bytes(10)) is not none { return take_calendar(first, edit words) }
  days = first.to_float() else refuse("it doesn't begin with a time")
  if not first.has('.') { refuse("a Julian date needs a decimal point") }
  if is_modified { return :modified(days) }

  // A short date may be modified or only cut down, and those differ by half a day.
  if days < 100_000.0 { refuse("write the Julian date in full, or label it MJD") }
  :julian(days)
}

const local_zones = [
  "am", "pm", "local", "bst", "cet", "cest", "eet", "eest", "est", "edt", "cst", "cdt", "mst",
  "mdt", "pst", "pdt", "ist", "jst", "aest", "aedt", "nzst", "nzdt",
]

fn take_calendar(first: Str, edit words: List<Text>) -> Notation {
  var text: Text = first
  if first.size == 10 and not words.is_empty() { text.add("T{words.remove(0)}") }
  if words.first() is some(next) and is_zone(next.lower_ascii()) {
    refuse("give the time in UTC, on a 24-hour clock")
  }

  bare = text.strip_suffix("Z") else text
  moment = time.parse(text) else time.parse("{bare}Z") else time.parse("{bare}:00Z")
  :calendar(moment else refuse("write a date and its time as 2026-12-30 21:14:05"))
}

fn is_zone(word: Str) -> Bool {
  is_offset = (word.starts_with("+") or word.starts_with("-")) and word.has(':')
  is_offset or local_zones.has(word) or ["utc+", "utc-", "gmt+", "gmt-"].has(word.first_bytes(4))
}

pub fn refuse(reason: Str) -> never { fail Unreadable { reason } }
