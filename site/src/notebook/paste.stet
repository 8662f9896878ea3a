// Reads pasted timings and brightness readings.
import ../sky/dates
import ../working/clock { TimeScale }
import ./lines { Line, Problem, refuse }
import ./star { Brightness, Reading, Timing, TimingError }

// About four minutes, which is usual for a timing made by eye.
pub const assumed_error = 0.003

// A curve is of one eclipse, so it can't run on for longer than this, in days.
const longest_curve = 2.0

pub data PastedTiming { label: Text, scale: TimeScale, timing: Timing }
pub data Timings { found: List<PastedTiming>, problems: List<Problem> }
pub data Readings { scale: TimeScale?, found: List<Reading>, problems: List<Problem> }

// Each line has a time, and may go on with an uncertainty in days and a label.
pub fn timings(text: Str, chosen: TimeScale?) -> Timings {
  (timed, unread) = lines.split(text, chosen)
  var found = List<PastedTiming>(), problems = unread
  for line in timed {
    found.push(timing_on(line) catch e {
      problems.push(Problem { line: line.number, reason: e.reason })
      continue
    })
  }

  Timings { found, problems: problems.sorted_by(it => it.line) }
}

fn timing_on(line: Line) -> PastedTiming {
  stated = line.rest.first()?.to_float()
  error = TimingError.of(stated else assumed_error)
    else refuse("an uncertainty is in days, from 0.000001 to 1")
  label = line.rest[if stated is none { 0 } else { 1 }..]
  if stated is not none and label.first() is "s" | "sec" | "m" | "min" {
    refuse("an uncertainty is in days, from 0.000001 to 1")
  }

  timing = Timing { time: line.time, error, is_error_assumed: stated is none }
  PastedTiming { label: label.join(" "), scale: line.scale, timing }
}

// Each line has a time and a brightness. Any later columns are ignored.
pub fn readings(text: Str, chosen: TimeScale?) -> Readings {
  // An empty cell has to keep its place, or the next column would be taken for the brightness.
  (timed, unread) = lines.split(text.replace(",,", ",?,"), chosen)
  var found = List<Reading>(), problems = unread
  in_order = timed.sorted_by(it => dates.julian_date(it.time))

  // The others are compared with the middle line, so that one mistyped date is the odd one out.
  middle = in_order.get(in_order.size / 2) else return Readings { scale: none, found, problems }
  for line in in_order {
    found.push(reading_on(line, middle) catch e {
      problems.push(Problem { line: line.number, reason: e.reason })
      continue
    })
  }

  Readings { scale: middle.scale, found, problems: problems.sorted_by(it => it.line) }
}

fn reading_on(line: Line, middle: Line) -> Reading {
  if line.scale != middle.scale { refuse("the other readings are on {middle.scale.label}") }
  if (dates.julian_date(line.time) - dates.julian_date(middle.time)).abs() > longest_curve / 2.0 {
    refuse("it's over a day from the others, so paste one eclipse at a time")
  }

  number = line.rest.first()?.to_float() else refuse("there's no brightness after the time")
  brightness = Brightness.of(number) else refuse("that brightness is too large")
  Reading { time: line.time, brightness, line: line.number }
}
