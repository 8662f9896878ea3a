// Lines and parabolas in plain numbers, for searches that try thousands of them. These only decide
// what to warn about. Every figure that's shown comes from steady.stet or changing.stet.
import ../notebook/star { Kind }
import ./cycles { Row }

// A model is only rejected if the timings scatter about it by twice what they claim.
pub const worst_excess = 4.0

// Where a bend looks just like a shift, rounding leaves it less than this share of a sum of
// squares.
pub const rounding_share = 1e-26

// `phase` is what `cycle` has over a whole number, which is nothing for a primary.
pub data Point { cycle: F64, time: F64, weight: F64, phase: F64 = 0.0 }

pub fn Point.kind(self) -> Kind {
  if @phase == 0.0 { :primary } else { :secondary }
}

// A shifted one fits the secondaries' phase too.
pub table Shape    | unknowns: Int | is_bent: Bool | has_shift: Bool {
  line             | 2             | false         | false
  parabola         | 3             | true          | false
  shifted_line     | 3             | false         | true
  shifted_parabola | 4             | true          | true
}

pub fn Shape.bent(self) -> Shape {
  if @has_shift { :shifted_parabola } else { :parabola }
}

pub fn points(rows: [Row]) -> List<Point> {
  rows.map(row => Point {
    cycle: row.orbit.number + row.phase,
    time: row.eclipse.at_sun.number - rows[0].eclipse.at_sun.number,
    weight: row.eclipse.error.number.powi(-2),
    phase: row.phase,
  })
}

// The same timings, with these whole cycles in the gaps between them.
pub fn recounted(all: [Point], counts: [Int]) -> List<Point> {
  first = all.first() else return []
  var moved = all.list(), orbit = (first.cycle - first.phase).round()
  for i, count in counts {
    orbit += F64(count)
    moved[i + 1].cycle = orbit + moved[i + 1].phase
  }

  moved
}

// The weighted mean cycle and time of some timings, and their bend's shape as in changing.stet.
type Center { cycle: F64 = 0.0, time: F64 = 0.0, skew: F64 = 0.0, variance: F64 = 0.0 }

// With a shift, the secondaries have the second center. Otherwise the first is for all the timings.
pub type Fit {
  has_shift: Bool,
  centers: [Center; 2] = [Center {}; 2],
  period: F64 = 0.0,
  bend: F64 = 0.0,
}

pub fn Fit.new(all: [Point], shape: Shape) -> Fit {
  var fit = Fit { has_shift: shape.has_shift }, totals = [0.0; 2]
  for point in all {
    group = fit.group_of(point)
    totals[group] += point.weight
    fit.centers[group].cycle += point.weight * point.cycle
    fit.centers[group].time += point.weight * point.time
  }

  for group, total in totals {
    if total == 0.0 { continue }
    fit.centers[group].cycle /= total
    fit.centers[group].time /= total
  }

  var spreads = [0.0; 2], trend = 0.0, moment = 0.0
  for point in all {
    group = fit.group_of(point)
    x = point.cycle - fit.centers[group].cycle
    spreads[group] += point.weight * square(x)
    trend += point.weight * x * (point.time - fit.centers[group].time)
    moment += point.weight * x * square(x)
  }

  spread = spreads[0] + spreads[1]
  if spread <= 0.0 { return fit }
  fit.period = trend / spread
  if not shape.is_bent { return fit }

  distance = fit.centers[1].cycle - fit.centers[0].cycle
  fit.centers[0].skew = (moment + 2.0 * distance * spreads[1]) / spread
  fit.centers[1].skew = fit.centers[0].skew - 2.0 * distance
  for group, total in totals {
    if total > 0.0 { fit.centers[group].variance = spreads[group] / total }
  }

  leverage = all.sum(it => it.weight * square(fit.curve_at(it)))
  overlap = all.sum(it => it.weight * fit.curve_at(it) * fit.residual(it))
  noise = if shape.has_shift {
    rounding_share * all.sum(it => it.weight * square(fit.bulk_at(it)))
  } else {
    0.0
  }

  Fit { ..fit, bend: if leverage > noise { overlap / leverage } else { 0.0 } }
}

fn Fit.group_of(self, point: Point) -> Int {
  if @has_shift and point.kind() == :secondary { 1 } else { 0 }
}

fn Fit.curve_at(self, point: Point) -> F64 {
  center = @centers[@group_of(point)]
  (point.cycle - center.cycle) * (point.cycle - center.cycle - center.skew) - center.variance
}

// The size of the terms that cancel in `curve_at`.
fn Fit.bulk_at(self, point: Point) -> F64 {
  center = @centers[@group_of(point)]
  square(point.cycle - center.cycle) + center.variance
}

fn Fit.residual(self, point: Point) -> F64 {
  center = @centers[@group_of(point)]
  point.time - center.time - @period * (point.cycle - center.cycle) - @bend * @curve_at(point)
}

// One timing's share of χ².
pub fn Fit.misfit(self, point: Point) -> F64 { point.weight * square(@residual(point)) }

pub fn chi_square(all: [Point], shape: Shape = :line) -> F64 {
  fit = Fit(all, shape)
  all.sum(it => fit.misfit(it))
}

// The factor by which the timings' variance about a fit exceeds what they claim.
pub fn excess(misfit: F64, count: Int, shape: Shape = :line) -> F64 {
  max(1.0, misfit / F64(max(1, count - shape.unknowns)))
}

// Whether a fit is worse than the best, which has this shape, by over three standard deviations.
pub fn is_ruled_out(misfit: F64, best: F64, count: Int, shape: Shape = :line) -> Bool {
  misfit - best > 9.0 * excess(best, count, shape)
}

fn square(x: F64) -> F64 { x * x }
