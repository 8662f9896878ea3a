// Fits a steady period: a weighted straight line through O−C against cycle number. Cycles are
// measured from their weighted mean, which makes the line's level and slope independent. So their
// uncertainties combine with no matrix, in working that can be followed by hand.
import ../sky/correction
import ../working/quantity { Quantity, add_up, date_recipe, recipe, whole, work }
import ./cycles { Row }
import ./eclipses { Ephemeris }

// One timing's part in the fit.
pub data Term { weight: Quantity, centered: Quantity, residual: Quantity }

// How well a model fits, and the factor by which that widens its uncertainties.
pub data Quality { chi_square: Quantity, freedom: Quantity, scale: Quantity }

pub type Steady {
  pub readonly terms: List<Term>,
  pub readonly total_weight: Quantity,
  pub readonly mean_cycle: Quantity,
  pub readonly leverage: Quantity,
  pub readonly quality: Quality,
  pub readonly level_error: Quantity,
  pub readonly epoch: Quantity,
  pub readonly period: Quantity,
  pub readonly period_error: Quantity,
}
  claim correction.is_on(@epoch, :hjd)

const weight = recipe("Weight of a timing", "w(σ) = 1 / σ^2", "", :figures(6))
const total_weight = recipe("Total weight", "W(w) = Σ w", "", :figures(12))
const weighted_cycles = recipe("Weighted sum of cycles", "U(w, E) = Σ w * E", "", :figures(12))
const mean_cycle = recipe("Weighted mean cycle", "Ē(U, W) = U / W", "", :places(6))
const centered = recipe("Cycles from the mean", "x(E, Ē) = E - Ē", "", :places(6))
const leverage = recipe("Spread of the cycles", "S(w, x) = Σ w * x^2", "", :figures(12))
const weighted_offsets = recipe("Weighted sum of O−C", "Y(w, y) = Σ w * y", "", :figures(10))
const level = recipe("Level of the O−C line", "a(Y, W) = Y / W", "d", :places(8))
const trend = recipe("Trend of O−C", "V(w, x, y, a) = Σ w * x * (y - a)", "", :figures(10))
const slope = recipe("Slope of the O−C line", "b(V, S) = V / S", "d", :figures(9))
const residual = recipe("Residual from the line", "r(y, a, b, x) = y - a - b * x", "d", :places(7))
const level_error = recipe("Uncertainty of the level", "σₐ(s, W) = s / sqrt(W)", "d", :figures(3))
const period_error = recipe("Uncertainty of the period", "σₚ(s, S) = s / sqrt(S)", "d", :figures(3))
const epoch = date_recipe("Fitted epoch", "T₁(T₀, a, b, Ē) = T₀ + a - b * Ē", :hjd)
const predicted = date_recipe("Time by the steady period", "T(T₁, P, E) = T₁ + P * E", :hjd)
const freedom = recipe("Degrees of freedom", "ν(N, p) = N - p", "", :places(0))

const period = recipe(
  "Steady period",
  "P(P₀, b) = P₀ + b",
  "d",
  :places(11),
  note: "If O−C gains b each cycle, then the starting period was too short by b.",
)

const chi_square = recipe(
  "Misfit",
  "χ²(w, r) = Σ w * r^2",
  "",
  :places(2),
  note: "For a good fit, this is about the number of timings.",
)

const scale = recipe(
  "Scatter factor",
  "s(χ², ν) = max(1, sqrt(χ² / max(1, ν)))",
  "",
  :places(3),
  note: "Timings that scatter more than they claim widen every uncertainty. Less never narrows it.",
)

const predicted_error = recipe(
  "Uncertainty of a prediction",
  "σ(σₐ, σₚ, x) = 1440 * sqrt(σₐ^2 + (σₚ * x)^2)",
  "min",
  :figures(3),
  note: "The period's uncertainty builds up with each cycle from the middle of the timings.",
)

// There's no fit unless the timings in use cover at least two cycles, with time between them.
pub fn fit(all: [Row], ephemeris: Ephemeris) -> Steady? {
  claim if result is some(line) {
    line.terms.size == all.count(it => not it.eclipse.is_excluded)
  }

  used = all.filter(it => not it.eclipse.is_excluded)
  if Set.of(used.map(it => it.cycle.numeral)).size < 2 { return none }

  rows = used.map(row => (work(weight, [row.eclipse.error]), row))
  total = add_up(total_weight, rows.map(((w, _)) => [w]))
  mean = work(mean_cycle, [add_up(weighted_cycles, rows.map(((w, row)) => [w, row.cycle])), total])
  points = rows.map(((w, row)) => (w, work(centered, [row.cycle, mean]), row.offset))
  spread = add_up(leverage, points.map(((w, x, _)) => [w, x]))
  a = work(level, [add_up(weighted_offsets, points.map(((w, _, y)) => [w, y])), total])
  b = work(slope, [add_up(trend, points.map(((w, x, y)) => [w, x, y, a])), spread])

  fitted = work(period, [ephemeris.period, b])
  if not is_credible(fitted, ephemeris) { return none }
  terms = points.map(((w, x, y)) => Term {
    weight: w,
    centered: x,
    residual: work(residual, [y, a, b, x]),
  })

  quality = judge(terms.map(it => [it.weight, it.residual]), 2)
  Steady {
    terms,
    total_weight: total,
    mean_cycle: mean,
    leverage: spread,
    quality,
    level_error: work(level_error, [quality.scale, total]),
    epoch: work(epoch, [ephemeris.epoch, a, b, mean]),
    period: fitted,
    period_error: work(period_error, [quality.scale, spread]),
  }
}

// Slipping the gap between two timings of one eclipse gives a period of next to nothing.
pub fn is_credible(found: Quantity, ephemeris: Ephemeris) -> Bool {
  found.number >= ephemeris.period.number / 10.0
}

// Each row has a timing's weight and its residual.
pub fn judge(take rows: List<List<Quantity>>, unknowns: Int) -> Quality {
  spare = work(freedom, [
    whole("Timings in use", rows.size, "Those that aren't excluded."),
    whole("Unknowns in the model", unknowns, "A line has two, and a parabola three."),
  ])
  misfit = add_up(chi_square, rows)
  Quality { chi_square: misfit, freedom: spare, scale: work(scale, [misfit, spare]) }
}

pub fn Steady.from_mean(self, cycle: Quantity) -> Quantity { work(centered, [cycle, @mean_cycle]) }

pub fn Steady.time_of(self, cycle: Quantity) -> Quantity {
  work(predicted, [@epoch, @period, cycle])
}

// In minutes.
pub fn Steady.error_of(self, cycle: Quantity) -> Quantity {
  work(predicted_error, [@level_error, @period_error, @from_mean(cycle)])
}

pub fn Steady.epoch_error(self) -> Quantity {
  @error_of(whole("Cycle number", 0, "The eclipse at the epoch is number 0."))
}

pub proof fn excluded_rows_are_not_fitted(a: [Row], b: [Row], ephemeris: Ephemeris) {
  require cycles.have_same_rows_in_use(a, b)

  claim if fit(a, ephemeris) returns x and fit(b, ephemeris) returns y { identical(x, y) }
}
