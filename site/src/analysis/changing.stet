// Fits a period that changes at an even rate, which bends O−C into a parabola. The bend is fitted
// to what the straight line left over, with a shape z that has no level or slope of its own. That
// gives the same answer as fitting all three unknowns at once. If the phase is fitted, z has no
// level in either kind, and so can't pass for their shift.
import ../notebook/star { Kind }
import ../working/quantity { Quantity, add_up, date_recipe, recipe, work }
import ./shift { Shift }
import ./steady { Quality, Steady, among }

// What's taken out of x² to make z. It's the same for both kinds unless the phase is fitted.
pub data Outline { skew: Quantity, variance: Quantity }

pub data Changing {
  line: Steady,
  primaries: Outline,
  secondaries: Outline,
  shift: Shift?,
  leverage: Quantity,
  bend: Quantity,
  quality: Quality,
  rate: Quantity,
  rate_error: Quantity,
  significance: Quantity,
}

const third_moment = recipe("Lopsidedness of the cycles", "K(w, x) = Σ w * x^3", "", :figures(12))
const skew = recipe("Slope to take out of x²", "g(K, S) = K / S", "", :figures(12))
const variance = recipe("Level to take out of x²", "h(S, W) = S / W", "", :figures(12))
const leverage = recipe("Spread of the bend's shape", "Z(w, z) = Σ w * z^2", "", :figures(10))
const overlap = recipe("Bend in the residuals", "B(w, z, r) = Σ w * z * r", "", :figures(10))
const bend = recipe("Bend of the O−C parabola", "c(B, Z) = B / Z", "d", :figures(8))
const bend_error = recipe("Uncertainty of the bend", "σ(s, Z) = s / sqrt(Z)", "d", :figures(5))
const residual = recipe("Residual from the parabola", "r₂(r, c, z) = r - c * z", "d", :places(7))
const significance = recipe("Strength of the evidence", "n(c, σ) = abs(c) / σ", "σ", :places(1))
const predicted = date_recipe("Time by the changing period", "T₂(T, c, z) = T + c * z", :hjd)

const own_leverage = recipe("Spread of the cycles", "Sₖ(w, x) = Σ w * x^2", "", :figures(12))

const primaries_skew = recipe(
  "Slope to take out of x², for the primaries",
  "g₁(K, D, S₂, S) = (K + 2 * D * S₂) / S",
  "",
  :figures(12),
  note: "Both kinds follow one parabola, though the secondaries' x starts D cycles later.",
)

const secondaries_skew =
  recipe("Slope to take out of x², for the secondaries", "g₂(g₁, D) = g₁ - 2 * D", "", :figures(12))

const shape_step = recipe(
  "Step in the bend's shape",
  "k(h₁, h₂, D, g₁) = h₁ - h₂ - D * (D - g₁)",
  "",
  :figures(10),
  note: "At any cycle, z is this much more for a secondary than for a primary.",
)

const shift_days = recipe(
  "Shift of the secondaries, by the changing period",
  "δ₂(δ, c, k) = δ + c * k",
  "d",
  :places(8),
)

const shift_error = recipe(
  "Uncertainty of the shift",
  "σ(s, W₁, W₂, D, S, k, Z) = s * sqrt(1 / W₁ + 1 / W₂ + D^2 / S + k^2 / Z)",
  "d",
  :figures(4),
  note: "The four terms are the shares of each kind's level, of the slope and of the bend.",
)

const period =
  recipe("Period at one cycle", "P₂(P, c, x, g) = P + c * (2 * x - g)", "d", :places(11))

const shape = recipe(
  "Shape of the bend",
  "z(x, g, h) = x^2 - g * x - h",
  "",
  :figures(10),
  note: "This is x², less whatever part of it a straight line could imitate.",
)

const rate = recipe(
  "Rate of change of the period",
  "Ṗ(c, P) = 2 * c / P * 365.25 * 86400000",
  "ms/yr",
  :figures(4),
  note: "The period grows by 2c days in each cycle. The rest turns that into milliseconds a year.",
)

const rate_error = recipe(
  "Uncertainty of the rate",
  "σ₂(σ, P) = 2 * σ / P * 365.25 * 86400000",
  "ms/yr",
  :figures(2),
)

const period_error = recipe(
  "Uncertainty of the period at one cycle",
  "σ(s, S, x, g, Z) = s * sqrt(1 / S + (2 * x - g)^2 / Z)",
  "d",
  :figures(3),
)

const predicted_error = recipe(
  "Uncertainty of a prediction",
  "σ(s, W, x, S, z, Z) = 1440 * s * sqrt(1 / W + x^2 / S + z^2 / Z)",
  "min",
  :figures(3),
  note: "The three terms are the shares of the level, the slope and the bend.",
)

pub fn fit(line: Steady) -> Changing? {
  claim if result is some(curve) { (curve.shift is none) == (line.split is none) }

  if not can_show_bend(line) { return none }

  (first, second) = outlines(line)
  points = line.terms.map(it => {
    own = if it.kind == :primary { first } else { second }
    (it.weight, work(shape, [it.centered, own.skew, own.variance]), it.residual)
  })

  spread = add_up(leverage, points.map(((w, z, _)) => [w, z]))
  if spread.number == 0.0 { return none }

  c = work(bend, [add_up(overlap, points.map(((w, z, r)) => [w, z, r])), spread])
  quality = steady.judge(
    points.map(((w, z, r)) => [w, work(residual, [r, c, z])]),
    3,
    line.split is not none,
  )
  error = work(bend_error, [quality.scale, spread])
  bent_shift = line.split.map(split => {
    k = work(shape_step, [first.variance, second.variance, split.distance, first.skew])
    days_error = work(shift_error, [
      quality.scale,
      line.center.total_weight,
      split.secondaries.total_weight,
      split.distance,
      line.leverage,
      k,
      spread,
    ])
    shift.of(
      work(shift_days, [split.shift.days, c, k]),
      days_error,
      split.entered_phase,
      line.period,
    )
  })

  Changing {
    line,
    primaries: first,
    secondaries: second,
    shift: bent_shift,
    leverage: spread,
    bend: c,
    quality,
    rate: work(rate, [c, line.period]),
    rate_error: work(rate_error, [error, line.period]),
    significance: work(significance, [c, error]),
  }
}

// That takes three eclipses. With the phase fitted it takes four, and if the two pairs have the
// same middle, a bend looks just like a shift.
fn can_show_bend(line: Steady) -> Bool {
  if line.split is none {
    return Set.of(line.terms.map(it => it.centered.numeral)).size >= 3
  }

  ([a, b], [c, d]) = (cycles_of(line, :primary), cycles_of(line, :secondary)) else return true
  not (a + b).is_near(c + d, 0.00001)
}

fn cycles_of(line: Steady, kind: Kind) -> List<F64> {
  Map
    .of(line.terms.filter(it => it.kind == kind), it => (it.cycle.numeral, it.cycle.number))
    .values()
}

// The primaries' and the secondaries'.
fn outlines(line: Steady) -> (Outline, Outline) {
  moment = add_up(third_moment, line.terms.map(it => [it.weight, it.centered]))
  split = line.split else {
    both = Outline {
      skew: work(skew, [moment, line.leverage]),
      variance: work(variance, [line.leverage, line.center.total_weight]),
    }

    return (both, both)
  }

  (first, second) = (leverage_of(line, :primary), leverage_of(line, :secondary))
  g = work(primaries_skew, [moment, split.distance, second, line.leverage])
  (
    Outline {
      skew: g,
      variance: work(among(:primary, variance), [first, line.center.total_weight]),
    },
    Outline {
      skew: work(secondaries_skew, [g, split.distance]),
      variance: work(among(:secondary, variance), [second, split.secondaries.total_weight]),
    },
  )
}

fn leverage_of(line: Steady, kind: Kind) -> Quantity {
  add_up(
    among(kind, own_leverage),
    line.terms.filter(it => it.kind == kind).map(it => [it.weight, it.centered]),
  )
}

fn Changing.shape_at(self, cycle: Quantity, kind: Kind) -> Quantity {
  own = if kind == :primary { @primaries } else { @secondaries }
  work(shape, [@line.from_mean(cycle, kind), own.skew, own.variance])
}

pub fn Changing.time_of(self, cycle: Quantity, kind: Kind = :primary) -> Quantity {
  work(predicted, [@line.time_of(cycle, kind: kind), @bend, @shape_at(cycle, kind)])
}

// In minutes.
pub fn Changing.error_of(self, cycle: Quantity, kind: Kind = :primary) -> Quantity {
  (x, z) = (@line.from_mean(cycle, kind), @shape_at(cycle, kind))
  work(predicted_error, [
    @quality.scale,
    @line.center_for(kind).total_weight,
    x,
    @line.leverage,
    z,
    @leverage,
  ])
}

// The period at one cycle, and its uncertainty.
pub fn Changing.period_at(self, cycle: Quantity) -> (Quantity, Quantity) {
  x = @line.from_mean(cycle, :primary)
  (
    work(period, [@line.period, @bend, x, @primaries.skew]),
    work(period_error, [@quality.scale, @line.leverage, x, @primaries.skew, @leverage]),
  )
}
