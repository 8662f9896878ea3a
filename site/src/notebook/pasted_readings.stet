// Reads a pasted night of brightness readings, for the form to show before it's added.
import ../sky/dates
import ../working/clock { TimeScale }
import ./cells
import ./lines { Line }
import ./refusals { Problem, refuse }
import ./star { Brightness, Curve, Measure, Reading }
import ./words { number_in }

// A curve is of one eclipse, so it can't run on for longer than this, in days.
const longest_curve = 2.0

pub data Readings { scale: TimeScale?, found: List<Reading>, problems: List<Problem> }

// Each line has a time and a brightness. Any later columns are ignored.
pub fn read(text: Str, chosen: TimeScale?) -> Readings {
  // A night has one clock, and that's the one that was found for each of its readings.
  spec split = lines.on_one_clock(cells.filled(text), chosen)
  claim every reading in result.found {
    any line in split.0 {
      identical(reading.time, line.time) and result.scale == line.scale
    }
  }

  claim result.found.size + result.problems.size == split.0.size + split.1.size

  (timed, unread) = lines.on_one_clock(cells.filled(text), chosen)
  var found = List<Reading>(), problems = unread
  in_order = timed.sorted_by(it => dates.julian_date(it.time))

  // The others are compared with the middle line, so that one mistyped date is the odd one out.
  middle = in_order.get(in_order.size / 2) else return Readings { scale: none, found, problems }
  for line in in_order {
    found.push(reading_on(line, middle) catch e {
      problems.push(Problem { line: line.number, reason: e.reason })
      continue
    })
  }

  Readings { scale: middle.scale, found, problems: problems.sorted_by(it => it.line) }
}

pub fn Readings.curve(self, measure: Measure) -> Curve { Curve { measure, readings: @found } }

fn reading_on(line: Line, middle: Line) -> Reading {
  if line.scale != middle.scale { refuse("the other readings are on {middle.scale.label}") }
  if (dates.julian_date(line.time) - dates.julian_date(middle.time)).abs() > longest_curve / 2.0 {
    refuse("it's over a day from the others, so paste one eclipse at a time")
  }

  number = number_in(line.rest.first() else "") else refuse("there's no brightness after the time")
  brightness = Brightness.of(number) else refuse("that brightness is too large")
  Reading { time: line.time, brightness, line: line.number }
}
