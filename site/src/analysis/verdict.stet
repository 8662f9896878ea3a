// Did the star change, or did the arithmetic slip? The dull explanations are tried first, and the
// star is only said to have changed when none of them will do.
import ../sky/sun { Direction }
import ./changing { Changing }
import ./cycles { Gap, Row }
import ./eclipses { Ephemeris }
import ./forecast { Model }
import ./lateness { Lateness }
import ./quick_fit { Fit, Point, Shape }
import ./shift
import ./study { Solution, Study }
import ./doubt

pub type Verdict =
  | too_few
  | count_in_doubt
  | wrong_clock(ids: List<Int>)
  | stray(id: Int)
  | displaced(by: Model)
  | changed
  | scattered
  | drifted
  | on_time

// An explanation has to bring the scatter well under `quick_fit.worst_excess`.
const good_excess = 2.0

// A bend or a drift is believed at this many standard deviations.
pub const convincing = 3.0

// A single timing has to be this many out, since a long record gives noise many chances.
const glaring = 5.0

const most_wrong_clocks = 8

pub fn reach(found: Study) -> Verdict {
  // Nothing else is concluded while a gap is in doubt.
  claim (result == :count_in_doubt)
    == any standing in found.doubts.standings { standing is :doubtful | :off_beat }

  // The secondaries are only blamed while their phase is held, and for a shift that's convincing.
  claim if result is :displaced(model) {
    is_shifted(found.adopted.in_use(), found.ephemeris, model)
  }

  // Any other verdict goes by the timings in use alone.
  claim if result != :count_in_doubt {
    conclude(found.adopted.in_use(), found.gaps, found.ephemeris) returns _
      and result == conclude(found.adopted.in_use(), found.gaps, found.ephemeris)
  }

  if found.doubts.standings.any(it => not it.is_trusted) { return :count_in_doubt }
  conclude(found.adopted.in_use(), found.gaps, found.ephemeris)
}

spec fn is_shifted(solution: Solution, ephemeris: Ephemeris, model: Model) -> Bool {
  not solution.is_phase_fitted()
    and model.shift_in(solution.with_phase_fitted(ephemeris)) is some(fitted)
    and fitted.days.number.abs() > 3.0 * fitted.days_error.number
}

fn conclude(solution: Solution, gaps: [Gap], ephemeris: Ephemeris) -> Verdict {
  claim result != :count_in_doubt
  claim if result is :displaced(model) { is_shifted(solution, ephemeris, model) }

  usual = judge(solution, ephemeris)
  if usual is not :changed | :scattered { return usual }
  if displacement(solution, gaps, ephemeris, usual) is some(model) {
    :displaced(model)
  } else {
    usual
  }
}

// The model, if any, by which a shift of the secondaries would undo or soften the held verdict.
fn displacement(solution: Solution, gaps: [Gap], ephemeris: Ephemeris, held: Verdict) -> Model? {
  claim if result is some(model) { is_shifted(solution, ephemeris, model) }

  if solution.is_phase_fitted() or not shift.can_be_fitted(solution.used_rows()) { return none }
  trial = solution.with_phase_fitted(ephemeris)
  model = match judge(trial, ephemeris) {
    :on_time | :drifted => Model.steady
    :changed if held == :scattered => :changing
    else => return none
  }

  fitted = try model.shift_in(trial)
  is_convincing = fitted.days.number.abs() > convincing * fitted.days_error.number
  if not is_convincing { return none }

  // A fitted shift can take up a slip, and then the count would be in doubt.
  doubts = doubt.assess(gaps, trial.whole_counts(), trial.used_rows(), trial.line_shape())
  if doubts.standings.all(it => it.is_trusted) { model } else { none }
}

// The verdict on a count that's trusted, by its own fits.
fn judge(solution: Solution, ephemeris: Ephemeris) -> Verdict {
  claim result is not :count_in_doubt | :displaced(_)

  late = lateness.by_count(solution, ephemeris, :steady) else return :too_few
  curve = solution.parabola else return :too_few
  (used, line) = (solution.used_rows(), solution.line_shape())
  if used.size <= line.bent().unknowns { return :too_few }
  explain(late, used, curve, ephemeris.direction, line)
}

// Here and below, `line` is the shape of a steady period, with the shift if that's fitted.
fn explain(
  late: Lateness,
  used: [Row],
  curve: Changing,
  direction: Direction,
  line: Shape,
) -> Verdict {
  points = quick_fit.points(used)
  is_poor = excess(points, line) > quick_fit.worst_excess
  is_bent = bends(curve)
  is_spoiled = has_blunder(points, line)
  if is_poor or is_bent or is_spoiled {
    good = allowed_misfit(curve, is_bent, good_excess)
    if wrong_clocks(used, direction, good, line) is some(ids) {
      // Changing a few good clocks can make up for one bad timing, so that one comes first.
      suspects = spoilers(used, is_bent, line)
      if suspects.is_empty() { return :wrong_clock(ids) }
      return blame_one(suspects, used, direction, is_bent, line)
    }

    // A blunder is plain by itself, so the others need only fit as well as any star's do.
    allowed = if is_spoiled { allowed_misfit(curve, is_bent, quick_fit.worst_excess) } else { good }
    if stray(points, allowed, is_bent, line) is some(position) {
      return blame_one([position], used, direction, is_bent, line)
    }

    return if is_bent and not owes_bend_to_blunders(points, line) { :changed } else { :scattered }
  }

  if late.drift.number.abs() > convincing * late.drift_error.number { :drifted } else { :on_time }
}

// Whether a parabola fits, with a bend of at least three standard deviations.
fn bends(curve: Changing) -> Bool {
  fits = curve.quality.scale.number.powi(2) <= quick_fit.worst_excess
  curve.quality.freedom.count() > 0 and curve.significance.number >= convincing and fits
}

// Whether the bend goes away without those timings that even the parabola misses glaringly.
fn owes_bend_to_blunders(points: [Point], line: Shape) -> Bool {
  fit = Fit(points, line.bent())
  variance = quick_fit.excess(points.sum(it => fit.misfit(it)), points.size, line.bent())
  sound = points.filter(it => fit.misfit(it) <= glaring * glaring * variance)
  sound.size < points.size and not is_curved(sound, line)
}

// Whether a parabola does better than a line by three standard deviations.
fn is_curved(points: [Point], line: Shape) -> Bool {
  (straight, bent) = (quick_fit.chi_square(points, line), quick_fit.chi_square(points, line.bent()))
  quick_fit.is_ruled_out(straight, bent, points.size, line.bent())
}

// The χ² that an explanation has to get a steady period down to. To explain a bend away, it also
// has to do as well as the parabola, to within two standard deviations.
fn allowed_misfit(curve: Changing, is_bent: Bool, most_excess: F64) -> F64 {
  good = most_excess * curve.quality.freedom.number
  if is_bent { min(good, curve.quality.chi_square.number + 4.0) } else { good }
}

// The model to predict with, unless the person picks the other.
pub fn Verdict.model(self) -> Model {
  match self {
    :changed => :changing
    :displaced(model) => model
    else => :steady
  }
}

// Whether the verdict found that this model doesn't account for the timings in use.
pub table rejects(conclusion: Verdict, model: Model) -> Bool {
  :wrong_clock(_) or :stray(_) | _         => true
  :scattered or :displaced(_)  | _         => true
  :changed                     | :steady   => true
  :changed                     | :changing => false
  :drifted or :on_time         | _         => false
  :too_few or :count_in_doubt  | _         => false
}

fn excess(points: [Point], line: Shape) -> F64 {
  quick_fit.excess(quick_fit.chi_square(points, line), points.size, line)
}

// The few timings, if any, that a steady period would fit if they'd been on the other clock.
fn wrong_clocks(used: [Row], direction: Direction, allowed: F64, line: Shape) -> List<Int>? {
  shifts = used.map(row => to_other_clock(row, direction))
  var points = quick_fit.points(used), moved = List<Int>()
  for _ in 0..min(most_wrong_clocks, (used.size - 1) / 4) {
    unmoved = List.filled_by(used.size, i => i).filter(i => not moved.has(i))
    best = try unmoved.min_by(i => quick_fit.chi_square(shifted(copy points, i, shifts[i]), line))
    points[best].time += shifts[best]
    moved.push(best)
    if is_steady(points, allowed, line) { return moved.sorted().map(i => used[i].eclipse.id) }
  }

  none
}

// How many days later a timing would be at the Sun, if it had been on the other clock.
fn to_other_clock(row: Row, direction: Direction) -> F64 {
  days = sun.light_time(row.eclipse.seen, direction).number / 86400.0
  if row.eclipse.scale.is_corrected { days } else { -days }
}

fn shifted(take points: List<Point>, position: Int, days: F64) -> List<Point> {
  points[position].time += days
  points
}

// The position of the timing, if any, whose exclusion would best leave a steady star. It's followed
// by any others that would do as well, to within two standard deviations.
fn spoilers(used: [Row], is_bent: Bool, line: Shape) -> List<Int> {
  points = quick_fit.points(used)
  trials = List
    .filled_by(used.size, position => {
      keeps_shift = line.has_shift and shift.can_be_fitted(used[..position] + used[position + 1..])
      shape = if keeps_shift { line } else { Shape.line }
      Trial { position, shape, misfit: quick_fit.chi_square(without(points, position), shape) }
    })
    .sorted_by(it => it.misfit)

  best = trials.first_where(it => it.fits(points, is_bent)) else return []
  if has_blunder(without(points, best.position), best.shape) { return [] }
  trials
    .filter(it => it.misfit <= best.misfit + 4.0 and it.fits(points, is_bent))
    .map(it => it.position)
}

// A steady period without one timing, which may leave too few of a kind to fit the phase.
type Trial { position: Int, shape: Shape, misfit: F64 }

fn Trial.fits(self, points: [Point], is_bent: Bool) -> Bool {
  fits_straight(without(points, @position), is_bent, @shape)
}

// Each suspect would explain the misfit alone. A clock is blamed only if changing it would mend the
// fit, and bring its timing within three standard deviations of the line through the others.
fn blame_one(
  suspects: [Int],
  used: [Row],
  direction: Direction,
  is_bent: Bool,
  line: Shape,
) -> Verdict {
  points = quick_fit.points(used)
  for position in suspects {
    changed = shifted(copy points, position, to_other_clock(used[position], direction))
    is_still_out = quick_fit.is_ruled_out(
      quick_fit.chi_square(changed, line),
      quick_fit.chi_square(without(points, position), line),
      points.size - 1,
      line,
    )
    if not is_still_out and fits_straight(changed, is_bent, line) {
      return :wrong_clock([used[position].eclipse.id])
    }
  }

  :stray(used[suspects[0]].eclipse.id)
}

// Whether a steady period fits as well as any star's has to. If there was a bend, it has to be
// gone.
fn fits_straight(points: [Point], was_bent: Bool, line: Shape) -> Bool {
  excess(points, line) <= quick_fit.worst_excess and not (was_bent and is_curved(points, line))
}

// The one timing, if any, without which a steady period would fit. If there's a bend, it has to go
// too.
fn stray(points: [Point], allowed: F64, is_bent: Bool, line: Shape) -> Int? {
  (position, others) = without_worst(points, line)
  if not is_steady(others, allowed, line) or (is_bent and is_curved(others, line)) { return none }
  if not line.has_shift { return position }

  // Of a kind's only two timings, the shift could absorb either. So the entered phase decides.
  alike =
    List.filled_by(points.size, i => i).filter(i => points[i].kind() == points[position].kind())
  if alike.size > 2 {
    position
  } else {
    alike.min_by(i => quick_fit.chi_square(without(points, i)))
  }
}

fn is_steady(points: [Point], allowed: F64, line: Shape) -> Bool {
  quick_fit.chi_square(points, line) <= allowed and not has_blunder(points, line)
}

// Whether one timing is glaringly far from the line through the others, going by their scatter.
fn has_blunder(points: [Point], line: Shape) -> Bool {
  (_, others) = without_worst(points, line)
  gain = quick_fit.chi_square(points, line) - quick_fit.chi_square(others, line)
  gain > glaring * glaring * excess(others, line)
}

// Returns the position of the timing that a steady period would do best without, and the others.
fn without_worst(points: [Point], line: Shape) -> (Int, List<Point>) {
  positions = List.filled_by(points.size, i => i)
  worst = positions.min_by(i => quick_fit.chi_square(without(points, i), line))
    else panic("there are no timings")
  (worst, without(points, worst))
}

fn without(points: [Point], position: Int) -> List<Point> {
  points[..position] + points[position + 1..]
}

pub proof fn excluded_rows_sway_no_verdict(a: Study, b: Study) {
  require a.adopted.agrees_with(b.adopted)
  require identical(a.ephemeris, b.ephemeris),
    identical(a.gaps, b.gaps),
    identical(a.doubts, b.doubts)

  claim if reach(a) returns x and reach(b) returns y { x == y }
}
