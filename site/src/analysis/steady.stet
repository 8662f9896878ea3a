// Fits a steady period: a weighted straight line through O−C against cycle number. Cycles are
// measured from their weighted mean, which makes the line's level and slope independent. So their
// uncertainties combine with no matrix, in working that can be followed by hand. If the phase is
// fitted, each kind has a mean and a level of its own, and they share the slope.
import ../notebook/star { Kind }
import ../sky/correction
import ../working/quantity { Quantity, Recipe, add_up, date_recipe, recipe, whole, work }
import ./cycles { Row }
import ./eclipses { Ephemeris }
import ./shift { Shift }

// One timing's part in the fit.
pub data Term {
  kind: Kind,
  cycle: Quantity,
  weight: Quantity,
  centered: Quantity,
  residual: Quantity,
}

// The weighted middle of some timings, which the line goes through.
pub data Center { total_weight: Quantity, mean_cycle: Quantity, level: Quantity }

// What a fitted phase adds. `distance` is from the primaries' mean cycle to the secondaries'.
pub data Split { secondaries: Center, distance: Quantity, entered_phase: Quantity, shift: Shift }

// How well a model fits, and the factor by which that widens its uncertainties.
pub data Quality { chi_square: Quantity, freedom: Quantity, scale: Quantity }

// With a `split`, the center and the epoch are the primaries' alone.
pub type Steady {
  pub readonly terms: List<Term>,
  pub readonly center: Center,
  pub readonly split: Split?,
  pub readonly leverage: Quantity,
  pub readonly quality: Quality,
  pub readonly epoch: Quantity,
  pub readonly period: Quantity,
  pub readonly period_error: Quantity,
}
  claim correction.is_on(@epoch, :hjd)

const weight = recipe("Weight of a timing", "w(σ) = 1 / σ^2", "", :figures(6))
const total_weight = recipe("Total weight", "W(w) = Σ w", "", :figures(12))
const weighted_cycles = recipe("Weighted sum of cycles", "U(w, E) = Σ w * E", "", :figures(12))
const mean_cycle = recipe("Weighted mean cycle", "Ē(U, W) = U / W", "", :places(6))
const centered = recipe("Cycles from the mean", "x(E, Ē) = E - Ē", "", :places(6))
const leverage = recipe("Spread of the cycles", "S(w, x) = Σ w * x^2", "", :figures(12))
const weighted_offsets = recipe("Weighted sum of O−C", "Y(w, y) = Σ w * y", "", :figures(10))
const level = recipe("Level of the O−C line", "a(Y, W) = Y / W", "d", :places(8))
const trend = recipe("Trend of O−C", "V(w, x, y, a) = Σ w * x * (y - a)", "", :figures(10))
const slope = recipe("Slope of the O−C line", "b(V, S) = V / S", "d", :figures(9))
const residual = recipe("Residual from the line", "r(y, a, b, x) = y - a - b * x", "d", :places(7))
const level_error = recipe("Uncertainty of the level", "σₐ(s, W) = s / sqrt(W)", "d", :figures(3))
const period_error = recipe("Uncertainty of the period", "σₚ(s, S) = s / sqrt(S)", "d", :figures(3))
const epoch = date_recipe("Fitted epoch", "T₁(T₀, a, b, Ē) = T₀ + a - b * Ē", :hjd)
const predicted = date_recipe("Time by the steady period", "T(T₁, P, E) = T₁ + P * E", :hjd)
const freedom = recipe("Degrees of freedom", "ν(N, p) = N - p", "", :places(0))

const distance =
  recipe("Cycles between the two kinds' means", "D(Ē₂, Ē₁) = Ē₂ - Ē₁", "", :places(6))

const shift_days = recipe(
  "Shift of the secondaries, by the steady period",
  "δ(a₂, a₁, b, D) = a₂ - a₁ - b * D",
  "d",
  :places(8),
  note: "This is how far the secondaries' level is above the primaries' line.",
)

const shift_error = recipe(
  "Uncertainty of the shift",
  "σ(s, W₁, W₂, D, S) = s * sqrt(1 / W₁ + 1 / W₂ + D^2 / S)",
  "d",
  :figures(4),
  note: "The three terms are the shares of each kind's level, and of the slope.",
)

const shifted =
  date_recipe("Time of a secondary by the steady period", "T(T₁, P, E, δ) = T₁ + P * E + δ", :hjd)

const period = recipe(
  "Steady period",
  "P(P₀, b) = P₀ + b",
  "d",
  :places(11),
  note: "If O−C gains b each cycle, then the starting period was too short by b.",
)

const chi_square = recipe(
  "Misfit",
  "χ²(w, r) = Σ w * r^2",
  "",
  :places(2),
  note: "For a good fit, this is about the number of timings.",
)

const scale = recipe(
  "Scatter factor",
  "s(χ², ν) = max(1, sqrt(χ² / max(1, ν)))",
  "",
  :places(3),
  note: "Timings that scatter more than they claim widen every uncertainty. Less never narrows it.",
)

const predicted_error = recipe(
  "Uncertainty of a prediction",
  "σ(σₐ, σₚ, x) = 1440 * sqrt(σₐ^2 + (σₚ * x)^2)",
  "min",
  :figures(3),
  note: "The period's uncertainty builds up with each cycle from the middle of the timings.",
)

// There's no fit unless the timings in use cover at least two cycles, with time between them.
pub fn fit(all: [Row], ephemeris: Ephemeris, fits_phase: Bool = false) -> Steady? {
  claim if result is some(line) {
    line.terms.size == all.count(it => not it.eclipse.is_excluded)
  }

  claim if result is some(line) {
    (line.split is not none)
      == (fits_phase and shift.can_be_fitted(all.filter(it => not it.eclipse.is_excluded)))
  }

  used = all.filter(it => not it.eclipse.is_excluded)
  if Set.of(used.map(it => it.cycle.numeral)).size < 2 { return none }

  rows = used.map(row => (work(weight, [row.eclipse.error]), row))
  is_split = fits_phase and shift.can_be_fitted(used)
  first = center_of(rows, if is_split { :primary } else { none })
  second = if is_split { center_of(rows, :secondary) } else { first }
  points = rows.map(((w, row)) => {
    own = if row.eclipse.kind == :primary { first } else { second }
    (w, work(centered, [row.cycle, own.mean_cycle]), own.level, row)
  })

  spread = add_up(leverage, points.map(((w, x, _, _)) => [w, x]))
  b = work(slope, [add_up(trend, points.map(((w, x, a, row)) => [w, x, row.offset, a])), spread])
  fitted = work(period, [ephemeris.period, b])
  if not is_credible(fitted, ephemeris) { return none }
  terms = points.map(((w, x, a, row)) => Term {
    kind: row.eclipse.kind,
    cycle: row.cycle,
    weight: w,
    centered: x,
    residual: work(residual, [row.offset, a, b, x]),
  })

  quality = judge(terms.map(it => [it.weight, it.residual]), 2, is_split)
  var split: Split? = none
  if is_split {
    d = work(distance, [second.mean_cycle, first.mean_cycle])
    days = work(shift_days, [second.level, first.level, b, d])
    error = work(shift_error, [quality.scale, first.total_weight, second.total_weight, d, spread])
    split = Split {
      secondaries: second,
      distance: d,
      entered_phase: ephemeris.phase,
      shift: shift.of(days, error, ephemeris.phase, fitted),
    }
  }

  Steady {
    terms,
    center: first,
    split,
    leverage: spread,
    quality,
    epoch: work(epoch, [ephemeris.epoch, first.level, b, first.mean_cycle]),
    period: fitted,
    period_error: work(period_error, [quality.scale, spread]),
  }
}

// The center of one kind's timings, or of them all. Each row comes with its weight.
fn center_of(all: [(Quantity, Row)], kind: Kind?) -> Center {
  rows = all.filter(it => kind is none or kind == it.1.eclipse.kind)
  total = add_up(among(kind, total_weight), rows.map(((w, _)) => [w]))
  cycle_sum = add_up(among(kind, weighted_cycles), rows.map(((w, row)) => [w, row.cycle]))
  offset_sum = add_up(among(kind, weighted_offsets), rows.map(((w, row)) => [w, row.offset]))
  Center {
    total_weight: total,
    mean_cycle: work(among(kind, mean_cycle), [cycle_sum, total]),
    level: work(among(kind, level), [offset_sum, total]),
  }
}

// Says in a recipe's title that it's for just one kind, if it is.
pub fn among(kind: Kind?, method: Recipe) -> Recipe {
  only = kind else return method
  quantity.retitled(method, "{method.title}, for the {only.plural}")
}

// Slipping the gap between two timings of one eclipse gives a period of next to nothing.
pub fn is_credible(found: Quantity, ephemeris: Ephemeris) -> Bool {
  found.number >= ephemeris.period.number / 10.0
}

// Each row has a timing's weight and its residual. `unknowns` leaves out the shift.
pub fn judge(take rows: List<List<Quantity>>, unknowns: Int, has_shift: Bool) -> Quality {
  (count, reason) = if has_shift {
    (unknowns + 1, "With the secondaries' shift, a line has three, and a parabola four.")
  } else {
    (unknowns, "A line has two, and a parabola three.")
  }

  spare = work(freedom, [
    whole("Timings in use", rows.size, "Those that aren't excluded."),
    whole("Unknowns in the model", count, reason),
  ])
  misfit = add_up(chi_square, rows)
  Quality { chi_square: misfit, freedom: spare, scale: work(scale, [misfit, spare]) }
}

pub fn Steady.center_for(self, kind: Kind) -> Center {
  if kind == :secondary and @split is some(split) { split.secondaries } else { @center }
}

pub fn Steady.from_mean(self, cycle: Quantity, kind: Kind) -> Quantity {
  work(centered, [cycle, @center_for(kind).mean_cycle])
}

pub fn Steady.time_of(self, cycle: Quantity, kind: Kind = :primary) -> Quantity {
  if kind == :secondary and @split is some(split) {
    return work(shifted, [@epoch, @period, cycle, split.shift.days])
  }

  work(predicted, [@epoch, @period, cycle])
}

// In minutes. Going by a kind's own center allows for the shift's uncertainty.
pub fn Steady.error_of(self, cycle: Quantity, kind: Kind = :primary) -> Quantity {
  of_level = work(level_error, [@quality.scale, @center_for(kind).total_weight])
  work(predicted_error, [of_level, @period_error, @from_mean(cycle, kind)])
}

pub fn Steady.epoch_error(self) -> Quantity {
  @error_of(whole("Cycle number", 0, "The eclipse at the epoch is number 0."))
}

pub proof fn excluded_rows_are_not_fitted(
  a: [Row],
  b: [Row],
  ephemeris: Ephemeris,
  fits_phase: Bool,
) {
  require cycles.have_same_rows_in_use(a, b)

  claim if fit(a, ephemeris, fits_phase: fits_phase) returns x
      and fit(b, ephemeris, fits_phase: fits_phase) returns y {
    identical(x, y)
  }
}
