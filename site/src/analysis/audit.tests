// Checks the page's rules through the whole analysis, on teaching stars and on generated ones.
import ../lessons/lessons { Lesson }
import ../notebook/star {
  Brightness, Curve, Kind, Period, PeriodError, Phase, Reading, Star, Timing, TimingError,
}
import ../sky/dates { Notation }
import ../sky/horizon { Site }
import ../working/calculator
import ../working/clock { TimeScale }
import ../working/numerals
import ../working/quantity { Quantity }
import ../working/typeset { Piece }
import ./doubt { Doubts }
import ./forecast { Model, Outlook }
import ./helpers { epoch, star_timed_at, use_slipped, with_secondaries }
import ./lateness
import ./study { Study }
import ./verdict { Verdict }

fn results_of(subject: Star) -> List<Quantity> {
  found = study.of(subject)
  _ = verdict.reach(found)
  counts = List.filled_by(
    found.gaps.size,
    i => found.gaps[i].counted_as(found.adopted.counts[i], found.ephemeris),
  )
  found.gaps.map(it => it.spread)
    + counts
    + found.adopted.rows.map(it => it.minutes)
    + conclusions_of(found)
}

fn conclusions_of(found: Study) -> List<Quantity> {
  var all = List<Quantity>()
  if lateness.of(found) is some(late) {
    all += [late.drift, late.drift_error, late.remainder]
    if found.adopted.parabola is some(curve) {
      (period, error) = curve.period_at(late.row.cycle)
      all += [curve.rate, curve.rate_error, curve.significance, period, error]
    }
  }

  for model in Model.all {
    if model.shift_in(found.adopted) is some(shift) {
      all += [shift.minutes, shift.minutes_error, shift.phase, shift.phase_error]
    }

    site = Site { latitude: 51.5, longitude: -0.1 }
    outlook = Outlook { start: 2461413.5, days: 0.0, model, site }
    secondaries = forecast.occasions(found, Outlook { ..outlook, shown: :secondaries })
    for next in forecast.occasions(found, outlook) + secondaries {
      all += [next.adopted.on_earth, next.adopted.error]
      if next.contrast is some(contrast) { all.push(contrast.strength) }
      for prediction in [next.adopted] + next.others {
        if prediction.sky is some(sky) { all += [sky.star_altitude, sky.sun_altitude] }
      }
    }
  }

  all
}

fn printed(pieces: [Piece], row: [Quantity]) -> Text {
  pieces
    .map(piece => match piece {
      :sign(sign) => "{sign}"
      :slot(position) => typeset.in_slot(row[position].numeral)
      :fraction(top, bottom) => "({printed(top, row)}) ÷ ({printed(bottom, row)})"
      :root(inner) => "√({printed(inner, row)})"
    })
    .join("")
}

// A step never combines dates on two clocks, and only a correction changes the clock.
fn keeps_its_clock(step: Quantity, inputs: [Quantity]) -> Bool {
  clocks = inputs.map(it => it.unit).filter(it => it is :date(_))
  from = clocks.first() else return true
  if clocks.any(it => it != from) { return false }
  match step.title() {
    "Time at the Sun" => from != :date(:hjd) and step.unit == :date(:hjd)
    "Time on Earth" => from == :date(:hjd) and step.unit == :date(:jd)
    else => step.unit is :plain(_) or step.unit == from
  }
}

// Redoes every step behind every result on the calculator, and returns how many there were.
fn audit(subject: Star) -> Int {
  var waiting = results_of(subject), done = Set<(Text, Text)>()
  while waiting.pop() is some(step) {
    :worked(method, rows) = step.origin else continue
    for row in rows { expect keeps_its_clock(step, row) }
    pieces = typeset.pieces(method.formula)
    working = rows.map(row => printed(pieces, row)).join(" + ")
    if not done.add((working, step.numeral)) { continue }
    if not calculator.produces(working, numerals.for_print(step.numeral)) {
      panic("{method.title}: {working} is not {step.numeral}")
    }

    for row in rows { waiting.extend(row) }
  }

  done.size
}

fn slip_at(edit subject: Star, date: F64, extra: Int) {
  gaps = study.of(subject).gaps
  use_slipped(edit subject, i => if gaps[i].from <= date < gaps[i].to { extra } else { 0 })
}

test "on a calculator, every step of a teaching star's working gives the answer shown" {
  var subject = Lesson.all[each(0..5)].star()
  slip_at(edit subject, 2450000.0, 1)
  subject.adopted = :a
  expect audit(subject) > 500
}

type Day = Int where -30_000 <= it <= 30_000

type Entry {
  day: Day,
  fraction: u8,
  error: TimingError,
  scale: TimeScale,
  is_excluded: Bool,
  kind: Kind = :primary,
}

fn enter(edit made: Star, entries: [Entry]) {
  for entry in entries {
    date = epoch + F64(entry.day) + F64(entry.fraction) / 256.0
    is_new = made.add(
      "",
      entry.scale,
      :timing(Timing { time: :julian(date), error: entry.error }),
      kind: entry.kind,
    )
    if is_new and entry.is_excluded { made.toggle(made.next_id - 1) }
  }
}

// The entered phase, and whether it's fitted.
type Phasing { phase: Phase = 0.5, is_fitted: Bool = false }

fn star_of(
  entries: [Entry],
  period: Period,
  period_error: PeriodError,
  slip: (Day, i8),
  phasing: Phasing = Phasing {},
) -> Star {
  var made = star_timed_at([], period: period, period_error: period_error)
  (made.catalog.phase, made.fits_phase) = (phasing.phase, phasing.is_fitted)
  enter(edit made, entries)
  slip_at(edit made, epoch + F64(slip.0), slip.1)
  made
}

test "any timings at all can be worked, and their working holds" (
  entries: [Entry],
  period: Period,
  period_error: PeriodError,
  slip: (Day, i8),
  phasing: Phasing,
  is_all_primary: Bool,
) {
  timings = entries.map(it => if is_all_primary { Entry { ..it, kind: :primary } } else { it })
  subject = star_of(timings, period, period_error, slip, phasing: phasing)
  expect audit(subject) >= subject.observations.size
}

test "a rival's working still holds after timings have come and gone" (
  entries: [Entry],
  later: [Entry],
  period: Period,
  slip: (Day, i8),
  phasing: Phasing,
) {
  var subject = star_of(entries, period, 0.001, slip, phasing: phasing)
  subject.switch_kind(4)
  subject.remove(1)
  subject.toggle(2)
  subject.relabel(3, :jd)
  enter(edit subject, later)
  expect audit(subject) >= subject.observations.size
}

test "excluding a point changes the results, and restoring it brings back every digit" {
  var subject = Lesson.felis.star()
  before = results_of(subject).map(it => it.printed())
  subject.toggle(3)
  subject.toggle_reading(18, 20)
  subject.toggle(3)
  expect results_of(subject).map(it => it.printed()) != before
  subject.toggle_reading(18, 20)
  expect results_of(subject).map(it => it.printed()) == before
}

// What the page says about a star, apart from the rows of what's excluded.
fn findings(subject: Star) -> (List<Text>, Doubts, Verdict) {
  found = study.of(subject)
  var all = found.gaps.flat_map(it => [it.span, it.spread].list())
  if found.epoch_gap is some(gap) { all += [gap.span, gap.spread] }
  for solution in found.solutions {
    all += solution.counts
    for row in solution.used_rows() { all += [row.eclipse.error, row.cycle, row.offset] }
    if solution.line is some(line) {
      all += [line.epoch, line.period, line.period_error, line.quality.chi_square]
    }
  }

  all += conclusions_of(found)
  (all.map(it => it.printed()), found.doubts, verdict.reach(found))
}

type Id = Int where 1 <= it <= 8

test "in every count, excluding timings gives the results that removing them would" (
  entries: [Entry; 5],
  later: [Entry; 3],
  period: Period,
  slip: (Day, i8),
  changes: [(Id, TimeScale); 2],
  switched: Id?,
  phasing: Phasing,
) {
  var subject = star_of(entries, period, 0.000001, slip, phasing: phasing)
  if switched is some(id) { subject.switch_kind(id) }
  enter(edit subject, later)
  for (id, scale) in changes {
    subject.toggle(id)
    subject.relabel(id, scale)
  }

  without = Star { ..subject, observations: subject.observations.filter(it => not it.is_excluded) }
  expect findings(subject) == findings(without)
}

test "excluding a teaching star's first or last eclipse gives what removing it would" {
  var subject = Lesson.all[each(0..5)].star()
  rows = study.of(subject).adopted.rows
  id = rows[each(0, 1) * (rows.size - 1)].eclipse.id
  var without = copy subject
  subject.toggle(id)
  without.remove(id)
  expect findings(subject) == findings(without)
}

type Position = Int where 0 <= it < 56

test "an excluded reading has no part in the results, whatever it reads" (
  position: Position,
  brightness: Brightness,
  minutes: i8,
) {
  var subject = Lesson.felis.star()
  var without = copy subject
  :curve(curve) = subject.observations[17].evidence else panic("that isn't the night")
  var readings = copy curve.readings
  reading = readings.remove(position)
  without.observations[17].evidence = :curve(Curve { ..curve, readings })

  time = Notation.julian(dates.julian_date(reading.time) + F64(minutes) / 1440.0)
  readings.insert(position, Reading { ..reading, time, brightness, is_excluded: true })
  subject.observations[17].evidence = :curve(Curve { ..curve, readings })
  expect findings(subject) == findings(without)
}

test "digits that are lost as large terms cancel aren't shown" {
  exact = Entry { day: 0, fraction: 0, error: 0.000001, scale: :hjd, is_excluded: false }
  entries = [exact, Entry { ..exact, day: 2228 }, Entry { ..exact, day: 5, error: 0.005551 }]
  expect audit(star_of(entries, 2.0, 1.0, (0, 0))) > 0
}

// The light is 493.9 s early then, and TDB is 64.184 s ahead of UTC.
test "the starting epoch is corrected by its own clock" {
  var subject = star_timed_at([1492.5, 1692.5])
  (scale, at_sun) = each(
    (TimeScale.jd, "2451492.505716"),
    (TimeScale.hjd, "2451492.5"),
    (TimeScale.bjd, "2451492.499257"),
  )
  (subject.catalog.epoch, subject.catalog.epoch_scale) = (:julian(2451492.5), scale)
  expect study.of(subject).ephemeris.epoch.printed() == "{at_sun} HJD (UTC)"
  expect audit(subject) > 20
}

test "changing a kind and the phase, and changing them back, brings back every digit" (
  entries: [Entry; 6],
  slip: (Day, i8),
  phasing: Phasing,
  id: Id,
  tried: Phase,
) {
  var subject = star_of(entries, 1.7, 0.000001, slip, phasing: phasing)
  before = findings(subject)
  for phase in [tried, phasing.phase] {
    subject.switch_kind(id)
    subject.catalog.phase = phase
  }

  expect findings(subject) == before
}

test "a star with no secondaries has the same figures whatever is said of their phase" (
  phasing: Phasing,
) {
  set_time_limit(120s)
  var subject = Lesson.all[each(0..5)].star()
  slip_at(edit subject, 2450000.0, 1)
  subject.adopted = :a
  before = (primary_figures(subject), verdict.reach(study.of(subject)))
  (subject.catalog.phase, subject.fits_phase) = (phasing.phase, phasing.is_fitted)
  expect (primary_figures(subject), verdict.reach(study.of(subject))) == before
}

// Both periods, the rate and each model's next primary, each with its uncertainty.
fn primary_figures(subject: Star) -> List<(F64, F64)> {
  found = study.of(subject)
  curve = found.adopted.parabola else panic("no fit")
  var all = [(curve.line.period, curve.line.period_error), (curve.rate, curve.rate_error)].list()
  all.push(curve.period_at(quantity.whole("", 1000, "")))
  var figures = all.map(((value, error)) => (value.number, error.number))
  for model in Model.all {
    next = forecast.occasions(found, Outlook { start: 2461412.3, days: 0.0, model, site: none })[0]
    figures.push((1440.0 * next.adopted.on_earth.number, next.adopted.error.number))
  }

  figures
}

type Apart = Int where 300 <= it <= 700
type Shift = Int where -300_000 <= it <= 300_000

test "with the phase fitted, moving every secondary alike changes no period, rate or primary" (
  steps: [(Apart, i8); 9],
  others: [Id; 3],
  phase: Phase,
  shift: Shift,
) {
  // The third and the seventh are always secondaries, and the first and the last never are.
  ids = [3, 7] + others.map(it => max(2, it))
  [before, after] = [0, shift].map(millionths => {
    days = List.filled_by(9, i => {
      orbit = F64(steps[..i].sum(it => Int(it.0)))
      late = 0.00002 * F64(steps[i].1) + 2e-9 * orbit * orbit
      (2.0 * orbit + late + if ids.has(i + 1) { 2.0 * phase } else { 0.0 }).round_to(6)
        + if ids.has(i + 1) { 0.000001 * F64(millionths) } else { 0.0 }
    })

    primary_figures(Star {
      ..with_secondaries(star_timed_at(days), ids, phase: phase),
      fits_phase: true,
    })
  }) else panic("two")

  for i, (value, error) in before {
    expect after[i].0.is_near(value, 0.01 * error) and after[i].1.is_near(error, 0.01 * error)
  }
}
