// Fits a period that changes at an even rate, which bends O−C into a parabola. The bend is fitted
// to what the straight line left over, with a shape z that has no level or slope of its own. That
// gives the same answer as fitting all three unknowns at once.
import ../working/quantity { Quantity, add_up, date_recipe, recipe, work }
import ./steady { Quality, Steady }

pub data Changing {
  line: Steady,
  skew: Quantity,
  variance: Quantity,
  leverage: Quantity,
  bend: Quantity,
  quality: Quality,
  rate: Quantity,
  rate_error: Quantity,
  significance: Quantity,
}

const third_moment = recipe("Lopsidedness of the cycles", "K(w, x) = Σ w * x^3", "", :figures(12))
const skew = recipe("Slope to take out of x²", "g(K, S) = K / S", "", :figures(12))
const variance = recipe("Level to take out of x²", "h(S, W) = S / W", "", :figures(12))
const leverage = recipe("Spread of the bend's shape", "Z(w, z) = Σ w * z^2", "", :figures(10))
const overlap = recipe("Bend in the residuals", "B(w, z, r) = Σ w * z * r", "", :figures(10))
const bend = recipe("Bend of the O−C parabola", "c(B, Z) = B / Z", "d", :figures(8))
const bend_error = recipe("Uncertainty of the bend", "σ(s, Z) = s / sqrt(Z)", "d", :figures(5))
const residual = recipe("Residual from the parabola", "r₂(r, c, z) = r - c * z", "d", :places(7))
const significance = recipe("Strength of the evidence", "n(c, σ) = abs(c) / σ", "σ", :places(1))
const predicted = date_recipe("Time by the changing period", "T₂(T, c, z) = T + c * z", :hjd)

const period =
  recipe("Period at one cycle", "P₂(P, c, x, g) = P + c * (2 * x - g)", "d", :places(11))

const shape = recipe(
  "Shape of the bend",
  "z(x, g, h) = x^2 - g * x - h",
  "",
  :figures(10),
  note: "This is x², less whatever part of it a straight line could imitate.",
)

const rate = recipe(
  "Rate of change of the period",
  "Ṗ(c, P) = 2 * c / P * 365.25 * 86400000",
  "ms/yr",
  :figures(4),
  note: "The period grows by 2c days in each cycle. The rest turns that into milliseconds a year.",
)

const rate_error = recipe(
  "Uncertainty of the rate",
  "σ₂(σ, P) = 2 * σ / P * 365.25 * 86400000",
  "ms/yr",
  :figures(2),
)

const period_error = recipe(
  "Uncertainty of the period at one cycle",
  "σ(s, S, x, g, Z) = s * sqrt(1 / S + (2 * x - g)^2 / Z)",
  "d",
  :figures(3),
)

const predicted_error = recipe(
  "Uncertainty of a prediction",
  "σ(s, W, x, S, z, Z) = 1440 * s * sqrt(1 / W + x^2 / S + z^2 / Z)",
  "min",
  :figures(3),
  note: "The three terms are the shares of the level, the slope and the bend.",
)

// There's no fit unless the timings cover at least three cycles.
pub fn fit(line: Steady) -> Changing? {
  if Set.of(line.terms.map(it => it.centered.numeral)).size < 3 { return none }

  moment = add_up(third_moment, line.terms.map(it => [it.weight, it.centered]))
  g = work(skew, [moment, line.leverage])
  h = work(variance, [line.leverage, line.total_weight])
  points = line.terms.map(it => (it.weight, work(shape, [it.centered, g, h]), it.residual))
  spread = add_up(leverage, points.map(((w, z, _)) => [w, z]))
  if spread.number == 0.0 { return none }

  c = work(bend, [add_up(overlap, points.map(((w, z, r)) => [w, z, r])), spread])
  quality = steady.judge(points.map(((w, z, r)) => [w, work(residual, [r, c, z])]), 3)
  error = work(bend_error, [quality.scale, spread])
  Changing {
    line,
    skew: g,
    variance: h,
    leverage: spread,
    bend: c,
    quality,
    rate: work(rate, [c, line.period]),
    rate_error: work(rate_error, [error, line.period]),
    significance: work(significance, [c, error]),
  }
}

fn Changing.shape_at(self, cycle: Quantity) -> Quantity {
  work(shape, [@line.from_mean(cycle), @skew, @variance])
}

pub fn Changing.time_of(self, cycle: Quantity) -> Quantity {
  work(predicted, [@line.time_of(cycle), @bend, @shape_at(cycle)])
}

// In minutes.
pub fn Changing.error_of(self, cycle: Quantity) -> Quantity {
  (x, z) = (@line.from_mean(cycle), @shape_at(cycle))
  work(predicted_error, [@quality.scale, @line.total_weight, x, @line.leverage, z, @leverage])
}

// The period at one cycle, and its uncertainty.
pub fn Changing.period_at(self, cycle: Quantity) -> (Quantity, Quantity) {
  x = @line.from_mean(cycle)
  (
    work(period, [@line.period, @bend, x, @skew]),
    work(period_error, [@quality.scale, @line.leverage, x, @skew, @leverage]),
  )
}
