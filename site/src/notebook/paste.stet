// Reads pasted timings and brightness readings, and adds them to a star.
import ../sky/dates
import ../working/clock { TimeScale }
import ./cells
import ./lines { Line }
import ./refusals { Problem, refuse }
import ./repeats
import ./star { Brightness, Curve, Kind, Measure, Observation, Reading, Star, Timing }
import ./timing_fields { Fields }
import ./words { number_in }

// A curve is of one eclipse, so it can't run on for longer than this, in days.
const longest_curve = 2.0

pub data PastedTiming { label: Text, scale: TimeScale, timing: Timing, kind: Kind = :primary }
pub data Timings { found: List<PastedTiming>, problems: List<Problem> }
pub data Readings { scale: TimeScale?, found: List<Reading>, problems: List<Problem> }

// Each line has a time, and may go on with an uncertainty in days, a mark for its kind and a label.
pub fn timings(text: Str, chosen: TimeScale?, unmarked: Kind = :primary) -> Timings {
  // Each timing has the time and the clock of one and the same line, and no line goes unmentioned.
  spec read = lines.of_timings(cells.filled(text), chosen)
  claim every pasted in result.found {
    any timed in read.0 {
      identical(pasted.timing.time, timed.0.time) and pasted.scale == timed.0.scale
    }
  }

  claim result.found.size + result.problems.size == read.0.size + read.1.size

  (timed, problems) = lines.of_timings(cells.filled(text), chosen)
  Timings { found: timed.map(((line, fields)) => timing_on(line, fields, unmarked)), problems }
}

// Returns how many were skipped, since the star or the paste had them already.
pub fn Timings.add_to(self, edit subject: Star) -> Int {
  spec had = old subject.observations
  claim identical(subject.rivals, old subject.rivals)
  claim subject.observations.size == had.size + @found.size - result and result <= @found.size
  claim every i, before in had { identical(subject.observations[i], before) }

  // None is lost, and if none is new, nothing changes.
  claim @adds_nothing_to(subject)
  claim if @adds_nothing_to(old subject) { identical(subject, old subject) }

  // Each that's new in the star repeats none before it, and has the clock and the kind that were
  // found for it.
  claim every i in had.size..subject.observations.size {
    every j in 0..i {
      not repeats.are_one(subject.observations[j].evidence, subject.observations[i].evidence)
    }
  }

  claim every i in had.size..subject.observations.size {
    any pasted in @found { is_stored_as(pasted, subject.observations[i]) }
  }

  var skipped = 0
  for done, pasted in @found {
    invariant every i in 0..done { @is_repeat_at(i) or subject.has(:timing(@found[i].timing)) }

    if @is_repeat_at(done)
        or not subject.add(pasted.label, pasted.scale, :timing(pasted.timing), kind: pasted.kind) {
      skipped += 1
    }
  }

  skipped
}

// Whether an earlier timing in the paste is at the same time, even one that's skipped itself.
fn Timings.is_repeat_at(self, position: Int) -> Bool {
  time = @found[position].timing.time
  @found[..position].any(it => repeats.are_at_one_time(it.timing.time, time))
}

spec fn Timings.adds_nothing_to(self, subject: Star) -> Bool {
  every i, pasted in @found { @is_repeat_at(i) or subject.has(:timing(pasted.timing)) }
}

spec fn is_stored_as(pasted: PastedTiming, stored: Observation) -> Bool {
  identical(stored.evidence, :timing(pasted.timing))
    and stored.scale == pasted.scale
    and stored.kind == pasted.kind
    and not stored.is_excluded
}

fn timing_on(line: Line, fields: Fields, unmarked: Kind) -> PastedTiming {
  Fields { mark, error, is_error_assumed, label } = fields
  timing = Timing { time: line.time, error, is_error_assumed }
  PastedTiming { label, scale: line.scale, timing, kind: mark else unmarked }
}

// Each line has a time and a brightness. Any later columns are ignored.
pub fn readings(text: Str, chosen: TimeScale?) -> Readings {
  // A night has one clock, and that's the one that was found for each of its readings.
  spec read = lines.on_one_clock(cells.filled(text), chosen)
  claim every reading in result.found {
    any line in read.0 {
      identical(reading.time, line.time) and result.scale == line.scale
    }
  }

  claim result.found.size + result.problems.size == read.0.size + read.1.size

  (timed, unread) = lines.on_one_clock(cells.filled(text), chosen)
  var found = List<Reading>(), problems = unread
  in_order = timed.sorted_by(it => dates.julian_date(it.time))

  // The others are compared with the middle line, so that one mistyped date is the odd one out.
  middle = in_order.get(in_order.size / 2) else return Readings { scale: none, found, problems }
  for line in in_order {
    found.push(reading_on(line, middle) catch e {
      problems.push(Problem { line: line.number, reason: e.reason })
      continue
    })
  }

  Readings { scale: middle.scale, found, problems: problems.sorted_by(it => it.line) }
}

pub fn Readings.curve(self, measure: Measure) -> Curve { Curve { measure, readings: @found } }

// A night with a blank name is called after its date.
pub fn Readings.add_to(
  self,
  edit subject: Star,
  name: Str,
  measure: Measure,
  kind: Kind = :primary,
) {
  spec had = old subject.observations
  spec night = star.Evidence.curve(Curve { measure, readings: @found })
  claim identical(subject.rivals, old subject.rivals)
  claim if @scale is none or @found.is_empty() or (old subject).has(night) {
    identical(subject, old subject)
  } else {
    subject.observations.last() is some(stored)
      and identical(subject.observations, had + [stored])
      and identical(stored.evidence, night)
      and stored.scale == @scale
      and stored.kind == kind
  }

  (some(scale), some(first)) = (@scale, @found.first()) else return
  label = if name.is_blank() {
    "Night of {dates.day_text(dates.julian_date(first.time))} UTC"
  } else {
    "{name.trim()}"
  }

  _ = subject.add(label, scale, :curve(@curve(measure)), kind: kind)
}

fn reading_on(line: Line, middle: Line) -> Reading {
  if line.scale != middle.scale { refuse("the other readings are on {middle.scale.label}") }
  if (dates.julian_date(line.time) - dates.julian_date(middle.time)).abs() > longest_curve / 2.0 {
    refuse("it's over a day from the others, so paste one eclipse at a time")
  }

  number = number_in(line.rest.first() else "") else refuse("there's no brightness after the time")
  brightness = Brightness.of(number) else refuse("that brightness is too large")
  Reading { time: line.time, brightness, line: line.number }
}
