// Splits pasted text into lines that each begin with a time, and finds the clock of each. A clock
// is never guessed, since a wrong guess would leave out the light travel time or add it twice.
import time
import ../sky/dates { Notation, Written }
import ../working/clock { TimeScale }
import ./cells
import ./clock_words { Term, parts_of, terms_in, without_clocks }
import ./date_labels
import ./refusals { Problem, refuse }
import ./time_words { System }
import ./words { holds_time, is_comment, number_in, words_of }

pub data Line { number: Int, time: Written, scale: TimeScale, rest: List<Text> }

// What the heading and comment lines above some times say, taken together. `parts` are the words
// that tell whether its dates are modified, and in which time. `systems` are the times that any of
// its lines say that they're kept in. One that only `quotes_mjd` may be above full dates or short.
// It `is_doubted` below a skipped line that names another clock.
data Heading {
  scale: TimeScale? = none,
  parts: List<Text> = [],
  systems: List<System> = [],
  quotes_mjd: Bool = false,
  is_doubted: Bool = false,
}

const no_time_first = "it doesn't begin with a time"

// For times that have to share one clock. `chosen` is the clock that the person picked.
pub fn split(text: Str, chosen: TimeScale?) -> (List<Line>, List<Problem>) {
  claim every line in result.0 { keeps_its_clock(line, text, chosen) }

  split_mixed(text, chosen, _ => false)
}

// A line on another clock than its heading's leaves that in force only if it `stands_alone`, as one
// whole entry.
pub fn split_mixed(
  text: Str,
  chosen: TimeScale?,
  stands_alone: fn(Line) -> Bool,
) -> (List<Line>, List<Problem>) {
  claim every line in result.0 { keeps_its_clock(line, text, chosen) }

  var lines = List<Line>(), problems = List<Problem>(), heading = Heading {}, above = List<Text>()
  for index, raw in text.lines() {
    words = words_of(raw)
    if is_heading(raw, words) {
      if holds_time(raw) and not is_comment(raw) {
        problems.push(Problem { line: index + 1, reason: no_time_first })
      }

      above.push(raw)
      continue
    }

    heading = heading.followed_by(above, not lines.is_empty())
    systems = above.flat_map(it => time_words.stated_by_heading(words_of(it)))
    if not systems.is_empty() { heading.systems = systems }
    above.clear()
    line = read_line(index + 1, words, heading, chosen) catch e {
      problems.push(Problem { line: index + 1, reason: e.reason })
      heading.doubt_for(raw, edit above)
      continue
    }

    if line.scale != heading.scale and not stands_alone(line) { heading.doubt_for(raw, edit above) }
    lines.push(line)
  }

  (lines, problems)
}

fn Heading.followed_by(self, above: [Text], is_among_times: Bool) -> Heading {
  next = read_heading(above) else return self
  if not above.all(is_remark) { return next }
  if @is_doubted { return Heading { ..next, scale: @scale, is_doubted: true } }

  // A remark among the times may or may not be meant for those below it.
  if next.scale != @scale and is_among_times { Heading { ..next, scale: none } } else { next }
}

// A skipped line that names another clock may be a heading, such as "HJD (1995 to 2010)", or only a
// mistyped time. So it joins the lines `above` the next time, as a remark.
fn Heading.doubt_for(edit self, line: Str, edit above: List<Text>) {
  if @scale is none and holds_time(line) { return }
  terms = heading_terms(line)
  if terms.all(it => it == :loose) or clock_words.settled_by_heading(terms) == @scale { return }
  @is_doubted = true
  above.push(line)
}

// A heading that's doubted settles no clock, but still keeps a plain "JD" from undoing a
// correction.
fn Heading.scale_for(self, own: Label) -> TimeScale? {
  if @is_doubted and own.scale is none { none } else { @scale }
}

// The line has the clock that `clock_for` gives its own label and the choice, under a heading.
spec fn keeps_its_clock(line: Line, text: Str, chosen: TimeScale?) -> Bool {
  text.lines().get(line.number - 1) is some(raw)
    and can_be_on(line.scale, label_of(words_of(raw)), chosen)
}

spec fn can_be_on(scale: TimeScale, own: Label, chosen: TimeScale?) -> Bool {
  any heading: TimeScale? {
    clock_for(own, heading, chosen) returns found and found == scale
  }
}

fn is_heading(raw: Str, words: [Text]) -> Bool {
  if is_comment(raw) { return true }
  first = without_clocks(words).first_where(word => not cells.is_missing(word)) else return true
  not first[0].is_digit() and not words.any(word => (word.to_float() else 0.0) > 2_000_000.0)
}

// Whether a line names a clock only in passing, if at all: for a time or a number of its own, or
// as the plain "JD" that a comment might use for any Julian date.
fn is_remark(line: Str) -> Bool {
  holds_time(line)
    or not is_heading(line, words_of(line))
    or heading_terms(line).all(it => it == :loose or (it == :plain and is_comment(line)))
}

// Lines that say nothing of clocks leave the last heading in force, and give none.
fn read_heading(above: [Text]) -> Heading? {
  terms = above.flat_map(line => heading_terms(line))
  if terms.all(it => it == :loose) { return none }
  if clock_words.name_a_clock(terms) and not above.any(names_clock_of_times) {
    return Heading { quotes_mjd: parts_of(words_of(above.join(" ")).join(" ")).has("mjd") }
  }

  scale = clock_words.settled_by_heading(terms)

  // With two kinds of date, as in "JD_UTC BJD_TDB", there's no telling which words are for which.
  if scale is none and terms.any(it => it is :date(_)) { return Heading {} }
  naming = above
    .filter(line => not heading_terms(line).is_empty())
    .map(line => parts_of(words_of(line).join(" ")))
  dating = naming.find_last_where(parts => parts.any(it => clock_words.date_named(it) is not none))
  Heading { scale, parts: naming[dating else (naming.size - 1)] }
}

// Two words aren't beside each other if a comma or the end of a sentence comes between them.
fn phrases_of(line: Str) -> List<List<Text>> {
  phrases = line.replace("JD. ", "JD,").replace("centric. ", "centric,").replace(";", ",")
  phrases.split(',')
    .list()
    .map(phrase => words_of(phrase).flat_map(word => clock_words.apart_from_numbers(word)))
}

fn heading_terms(line: Str) -> List<Term> { phrases_of(line).flat_map(phrase => terms_in(phrase)) }

// Whether a line names a clock in some other way than as the label of a date in it.
fn names_clock_of_times(line: Str) -> Bool {
  phrases_of(date_labels.without_digit_commas(line))
    .any(phrase => clock_words.name_a_clock(terms_in(date_labels.without_labels(phrase))))
}

fn names_other_time(parts: [Text], scale: TimeScale) -> Bool {
  parts.any(part => if scale == :bjd { part is "utc" | "ut" } else { part is "tdb" | "tt" })
}

// A heading says nothing about a line that's on another clock.
fn Heading.states_other_time(self, scale: TimeScale, notation: Notation) -> Bool {
  // A clock's own name, as in "BJD_TDB", has the last word. And a Julian date has no zone.
  named = @parts.filter_map(part => time_words.named_by([part])).filter(it => it != :local)
  zones = @systems.filter(it => it == :local and notation is :calendar(_))
  others = @systems.filter(it => it != :local)
  stated = if named.is_empty() or not zones.is_empty() { zones + others } else { named }
  needed = if scale == :bjd { System.dynamical } else { :universal }
  (@is_doubted or (@scale else scale) == scale) and not stated.is_empty() and not stated.has(needed)
}

fn read_line(number: Int, words: [Text], heading: Heading, chosen: TimeScale?) -> Line {
  claim if succeeds {
    result.number == number
      and result.scale == clock_for(label_of(words), heading.scale_for(label_of(words)), chosen)
  }

  var rest = without_clocks(words)
  (terms, parts) = (terms_in(words), parts_of(words.join(" ")))
  own = clock_words.named_by_line(terms)
  if own.size > 1 { refuse("it names more than one clock") }
  label = Label {
    scale: own.first(),
    is_geocentric: terms.has(:place(:jd)),
    is_modified: parts.has("mjd"),
  }

  scale = clock_for(label, heading.scale_for(label), chosen)
  said = if own.is_empty() { heading.parts + parts } else { parts }
  notation = take_time(edit rest, said.has("mjd"), own.is_empty() and heading.quotes_mjd)
  if names_other_time(said, scale) or heading.states_other_time(scale, notation) {
    refuse("only JD and HJD in UTC, and BJD in TDB, can be used")
  }

  written = Written.of(notation) else refuse("the date isn't between the years 1700 and 2200")
  Line { number, time: written, scale, rest }
}

// What a line says about its own time.
data Label { scale: TimeScale?, is_geocentric: Bool, is_modified: Bool }

spec fn label_of(words: [Text]) -> Label {
  Label {
    scale: clock_words.named_by_line(terms_in(words)).first(),
    is_geocentric: terms_in(words).has(:place(:jd)),
    is_modified: false,  // This only words a refusal.
  }
}

fn clock_for(own: Label, heading: TimeScale?, chosen: TimeScale?) -> TimeScale {
  // A time that's settled as HJD or BJD stays corrected, unless its own line says "Geocentric".
  claim if succeeds and (heading is some(:hjd | :bjd) or chosen is some(:hjd | :bjd)) {
    result.is_corrected or own.is_geocentric
  }

  // Every label on a line wins, except a plain "JD".
  claim if own.scale is some(scale) and (scale != :jd or own.is_geocentric) {
    succeeds and result == scale
  }

  // An unlabeled time takes the clock of its heading or the choice, unless they clash or are
  // silent.
  claim if own.scale is none {
    succeeds
      == if heading is none { chosen is not none } else { chosen is none or chosen == heading }
  }

  claim if own.scale is none and succeeds { result == heading or result == chosen }

  if own.scale is some(scale) {
    if scale != :jd or own.is_geocentric { return scale }

    // People write "JD" for every kind of Julian date, so that can't undo a correction.
    says = if own.is_modified { "MJD (UTC)" } else { scale.label }
    if heading is some(other) and other.is_corrected {
      refuse("it says {says}, but its heading says {other.label}")
    }

    if chosen is some(other) and other.is_corrected {
      refuse("it says {says}, but you chose {other.label}")
    }

    return scale
  }

  scale = heading else return chosen else refuse("it names no clock, so choose one")
  if chosen is some(other) and other != scale {
    refuse("its heading says {scale.label}, but you chose {other.label}")
  }

  scale
}

fn take_time(edit words: List<Text>, is_modified: Bool, is_modified_if_short: Bool) -> Notation {
  follows_gap = cells.skip_missing(edit words)
  first = words.remove(0)
  if time.Date.parse(first.first_bytes(10)) is not none { return take_calendar(first, edit words) }

  // A dash or an empty cell before a time is only a margin. Before any other number, it's the time.
  if follows_gap and not holds_time(first) { refuse(no_time_first) }
  days = number_in(first) else refuse(no_time_first)
  if not first.has('.') { refuse("a Julian date needs a decimal point") }
  is_short = days < 100_000.0
  if is_modified or (is_short and is_modified_if_short) { return :modified(days) }

  // A short date may be modified or only cut down, and those differ by half a day.
  if is_short { refuse("write the Julian date in full, or label it MJD") }
  :julian(days)
}

fn take_calendar(first: Str, edit words: List<Text>) -> Notation {
  var text: Text = first
  if first.size == 10 {
    _ = cells.skip_missing(edit words)
    if not words.is_empty() { text.add("T{words.remove(0)}") }
  }

  if time_words.mark_as_local(words.filter(word => not cells.is_missing(word))) {
    refuse("give the time in UTC, on a 24-hour clock")
  }

  bare = text.strip_suffix("Z") else text
  moment = time.parse(text) else time.parse("{bare}Z") else time.parse("{bare}:00Z")
  :calendar(moment else refuse("write a date and its time as 2026-12-30 21:14:05"))
}
