// Did the star change, or did the arithmetic slip? The dull explanations are tried first, and the
// star is only said to have changed when none of them will do.
import ./changing { Changing }
import ./cycles { Gap }
import ./doubt
import ./eclipses { Ephemeris }
import ./forecast { Model }
import ./inquiry { Inquiry }
import ./lateness
import ./quick_fit
import ./shift
import ./study { Solution, Study }

pub type Verdict =
  | too_few
  | count_in_doubt
  | wrong_clock(ids: List<Int>)
  | stray(id: Int)
  | displaced(by: Model)
  | changed
  | scattered
  | drifted
  | on_time

// A bend or a drift is believed at this many standard deviations.
pub const convincing = 3.0

pub fn reach(found: Study) -> Verdict {
  // Nothing else is concluded while a gap is in doubt.
  claim (result == :count_in_doubt)
    == any standing in found.doubts.standings { standing is :doubtful | :off_beat }

  // The secondaries are only blamed while their phase is held, and for a shift that's convincing.
  claim if result is :displaced(model) {
    is_shifted(found.adopted.in_use(), found.ephemeris, model)
  }

  // Any other verdict goes by the timings in use alone.
  claim if result != :count_in_doubt {
    conclude(found.adopted.in_use(), found.gaps, found.ephemeris) returns _
      and result == conclude(found.adopted.in_use(), found.gaps, found.ephemeris)
  }

  if found.doubts.standings.any(it => not it.is_trusted) { return :count_in_doubt }
  conclude(found.adopted.in_use(), found.gaps, found.ephemeris)
}

spec fn is_shifted(solution: Solution, ephemeris: Ephemeris, model: Model) -> Bool {
  not solution.is_phase_fitted()
    and model.shift_in(solution.with_phase_fitted(ephemeris)) is some(fitted)
    and fitted.days.number.abs() > 3.0 * fitted.days_error.number
}

fn conclude(solution: Solution, gaps: [Gap], ephemeris: Ephemeris) -> Verdict {
  claim result != :count_in_doubt
  claim if result is :displaced(model) { is_shifted(solution, ephemeris, model) }

  usual = judge(solution, ephemeris)
  if usual is not :changed | :scattered { return usual }
  if displacement(solution, gaps, ephemeris, usual) is some(model) {
    :displaced(model)
  } else {
    usual
  }
}

// The model, if any, by which a shift of the secondaries would undo or soften the held verdict.
fn displacement(solution: Solution, gaps: [Gap], ephemeris: Ephemeris, held: Verdict) -> Model? {
  claim if result is some(model) { is_shifted(solution, ephemeris, model) }

  if solution.is_phase_fitted() or not shift.can_be_fitted(solution.used_rows()) { return none }
  trial = solution.with_phase_fitted(ephemeris)
  model = match judge(trial, ephemeris) {
    :on_time | :drifted => Model.steady
    :changed if held == :scattered => :changing
    else => return none
  }

  fitted = try model.shift_in(trial)
  is_convincing = fitted.days.number.abs() > convincing * fitted.days_error.number
  if not is_convincing { return none }

  // A fitted shift can take up a slip, and then the count would be in doubt.
  doubts = doubt.assess(gaps, trial.whole_counts(), trial.used_rows(), trial.line_shape())
  if doubts.standings.all(it => it.is_trusted) { model } else { none }
}

// The verdict on a count that's trusted, by its own fits.
fn judge(solution: Solution, ephemeris: Ephemeris) -> Verdict {
  claim result is not :count_in_doubt | :displaced(_)

  late = lateness.by_count(solution, ephemeris, :steady) else return :too_few
  curve = solution.parabola else return :too_few
  (used, shape) = (solution.used_rows(), solution.line_shape())
  if used.size <= shape.bent().unknowns { return :too_few }

  asked = Inquiry(used, shape, ephemeris.direction, curve.quality, has_convincing_bend(curve))
  if asked.finds_nothing_amiss() {
    has_drifted = late.drift.number.abs() > convincing * late.drift_error.number
    return if has_drifted { :drifted } else { :on_time }
  }

  match asked.culprit() {
    some(:clocks(ids)) => :wrong_clock(ids)
    some(:timing(id)) => :stray(id)
    none => if asked.finds_true_bend() { :changed } else { :scattered }
  }
}

// This goes by the figures that chapter 5 shows, and the parabola has to fit. To tell whether the
// bend is still there once a timing is moved or left out, `Attempt.is_beaten_by_parabola` asks
// less.
fn has_convincing_bend(curve: Changing) -> Bool {
  fits = curve.quality.scale.number.powi(2) <= quick_fit.worst_excess
  curve.quality.freedom.count() > 0 and curve.significance.number >= convincing and fits
}

// The model to predict with, unless the person picks the other.
pub fn Verdict.model(self) -> Model {
  match self {
    :changed => :changing
    :displaced(model) => model
    else => :steady
  }
}

// Whether the verdict found that this model doesn't account for the timings in use.
pub table rejects(conclusion: Verdict, model: Model) -> Bool {
  :wrong_clock(_) or :stray(_) | _         => true
  :scattered or :displaced(_)  | _         => true
  :changed                     | :steady   => true
  :changed                     | :changing => false
  :drifted or :on_time         | _         => false
  :too_few or :count_in_doubt  | _         => false
}

pub proof fn excluded_rows_sway_no_verdict(a: Study, b: Study) {
  require a.adopted.agrees_with(b.adopted)
  require identical(a.ephemeris, b.ephemeris),
    identical(a.gaps, b.gaps),
    identical(a.doubts, b.doubts)

  claim if reach(a) returns x and reach(b) returns y { x == y }
}
