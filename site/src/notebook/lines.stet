// Splits pasted text into lines that each begin with a time, and gives each its clock. Any other
// line is part of a heading, or is named as a problem.
import ../sky/dates { Written }
import ../working/clock { TimeScale }
import ./clock_words
import ./headings { Heading, Tracker }
import ./line_clocks { Label, clock_for, label_of }
import ./notations
import ./refusals { Problem, refuse }
import ./timing_fields { Fields }
import ./words { holds_time, is_comment, words_of }

// `rest` has the words after the time, less any that name a clock.
pub data Line { number: Int, time: Written, scale: TimeScale, rest: List<Text> }

// For times that have to share a clock, as a night's readings do. So a line on another clock than
// its heading's counts as a skipped one. `chosen` is the clock that the person picked.
pub fn on_one_clock(text: Str, chosen: TimeScale?) -> (List<Line>, List<Problem>) {
  claim every line in result.0 { keeps_its_clock(line, text, chosen) }

  var reader = Reader {}, lines = List<Line>()
  for index, raw in text.lines() {
    line = reader.read(index + 1, raw, chosen) else continue
    if reader.is_off_heading(line) { reader.tracker.add_skipped_line(raw) }
    lines.push(line)
  }

  (lines, reader.problems)
}

// For timings, each of which may be on a clock of its own. Each line comes with its fields.
pub fn of_timings(text: Str, chosen: TimeScale?) -> (List<(Line, Fields)>, List<Problem>) {
  claim every timed in result.0 { keeps_its_clock(timed.0, text, chosen) }

  // No line goes unmentioned, unless it's part of a heading.
  claim result.0.size + result.1.size == text.lines().count(raw => needs_mention(raw))

  var reader = Reader {}, lines = List<(Line, Fields)>()
  for index, raw in text.lines() {
    line = reader.read(index + 1, raw, chosen) else continue
    fields = timing_fields.read(line.rest) catch e {
      reader.problems.push(Problem { line: line.number, reason: e.reason })
      if reader.is_off_heading(line) { reader.tracker.add_skipped_line(raw) }
      continue
    }

    // A line with a second date may be a heading too, such as "HJD 2450000.0 to 2455000.0".
    if reader.is_off_heading(line) and line.rest.any(word => holds_time(word)) {
      reader.tracker.add_skipped_line(raw)
    }

    lines.push((line, fields))
  }

  (lines, reader.problems)
}

// The line has the clock that `clock_for` gives its own label and the choice, under a heading.
spec fn keeps_its_clock(line: Line, text: Str, chosen: TimeScale?) -> Bool {
  text.lines().get(line.number - 1) is some(raw)
    and can_be_on(line.scale, label_of(words_of(raw)), chosen)
}

spec fn can_be_on(scale: TimeScale, own: Label, chosen: TimeScale?) -> Bool {
  any heading: Heading {
    clock_for(own, heading, chosen) returns found and found == scale
  }
}

spec fn needs_mention(raw: Str) -> Bool {
  not is_comment(raw) and (holds_time(raw) or not headings.is_heading(words_of(raw)))
}

// What's been gathered from the lines so far.
type Reader { tracker: Tracker = Tracker(), problems: List<Problem> = [], has_times: Bool = false }

// Gives none for a line that's blank, part of a heading or skipped.
fn Reader.read(edit self, number: Int, raw: Str, chosen: TimeScale?) -> Line? {
  if is_comment(raw) {
    @tracker.add_heading_line(raw)
    return none
  }

  words = words_of(raw)
  if headings.is_heading(words) {
    if holds_time(raw) {
      @problems.push(Problem { line: number, reason: notations.no_time_first })
    }

    if not words.is_empty() { @tracker.add_heading_line(raw) }
    return none
  }

  @tracker.reach_time(@has_times)
  line = read_line(number, words, @tracker.heading, chosen) catch e {
    @problems.push(Problem { line: number, reason: e.reason })
    @tracker.add_skipped_line(raw)
    return none
  }

  @has_times = true
  line
}

fn Reader.is_off_heading(self, line: Line) -> Bool { line.scale != @tracker.heading.named }

fn read_line(number: Int, words: [Text], heading: Heading, chosen: TimeScale?) -> Line {
  claim if succeeds {
    result.number == number and result.scale == clock_for(label_of(words), heading, chosen)
  }

  parts = clock_words.parts_of(words.join(" "))
  own = line_clocks.read_label(words, parts)
  scale = clock_for(own, heading, chosen)

  // Only an unlabeled line takes its heading's word that its date is modified.
  is_labeled = own.scale is not none
  said = if is_labeled { parts } else { heading.parts + parts }
  var rest = clock_words.without_clocks(words)
  notation = notations.take_time(edit rest, said.has("mjd"), heading.quotes_mjd and not is_labeled)
  line_clocks.check_system(scale, notation, said, heading)
  time = Written.of(notation) else refuse("the date isn't between the years 1700 and 2200")
  Line { number, time, scale, rest }
}
