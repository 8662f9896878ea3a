// Lines and parabolas in plain numbers, for searches that try thousands of them. These only decide
// what to warn about. Every figure that's shown comes from steady.stet or changing.stet.
import ../notebook/star { Kind }
import ./cycles { Row }

// A model is only rejected if the timings scatter about it by twice what they claim.
pub const worst_excess = 4.0

// `phase` is what `cycle` has over a whole number, which is nothing for a primary.
pub data Point { cycle: F64, time: F64, weight: F64, phase: F64 = 0.0 }

pub fn Point.kind(self) -> Kind {
  if @phase == 0.0 { :primary } else { :secondary }
}

pub table Shape | unknowns: Int {
  line          | 2
  parabola      | 3
}

pub fn points(rows: [Row]) -> List<Point> {
  rows.map(row => Point {
    cycle: row.orbit.number + row.phase,
    time: row.eclipse.at_sun.number - rows[0].eclipse.at_sun.number,
    weight: row.eclipse.error.number.powi(-2),
    phase: row.phase,
  })
}

// The same timings, with these whole cycles in the gaps between them.
pub fn recounted(all: [Point], counts: [Int]) -> List<Point> {
  first = all.first() else return []
  var moved = all.list(), orbit = (first.cycle - first.phase).round()
  for i, count in counts {
    orbit += F64(count)
    moved[i + 1].cycle = orbit + moved[i + 1].phase
  }

  moved
}

// This goes through the weighted mean cycle and time. Its bend is fitted as in changing.stet.
pub type Fit {
  cycle: F64,
  time: F64,
  period: F64,
  skew: F64 = 0.0,
  variance: F64 = 0.0,
  bend: F64 = 0.0,
}

pub fn Fit.new(all: [Point], shape: Shape) -> Fit {
  total = all.sum(it => it.weight)
  cycle = all.sum(it => it.weight * it.cycle) / total
  time = all.sum(it => it.weight * it.time) / total
  spread = all.sum(it => it.weight * square(it.cycle - cycle))
  if spread <= 0.0 { return Fit { cycle, time, period: 0.0 } }
  trend = all.sum(it => it.weight * (it.cycle - cycle) * (it.time - time))
  var fit = Fit { cycle, time, period: trend / spread }
  if shape == :line { return fit }

  fit.skew = all.sum(it => it.weight * (it.cycle - cycle) * square(it.cycle - cycle)) / spread
  fit.variance = spread / total
  leverage = all.sum(it => it.weight * square(fit.curve_at(it)))
  overlap = all.sum(it => it.weight * fit.curve_at(it) * fit.residual(it))
  Fit { ..fit, bend: if leverage > 0.0 { overlap / leverage } else { 0.0 } }
}

fn Fit.curve_at(self, point: Point) -> F64 {
  (point.cycle - @cycle) * (point.cycle - @cycle - @skew) - @variance
}

fn Fit.residual(self, point: Point) -> F64 {
  point.time - @time - @period * (point.cycle - @cycle) - @bend * @curve_at(point)
}

// One timing's share of χ².
pub fn Fit.misfit(self, point: Point) -> F64 { point.weight * square(@residual(point)) }

pub fn chi_square(all: [Point], shape: Shape = :line) -> F64 {
  fit = Fit(all, shape)
  all.sum(it => fit.misfit(it))
}

// The factor by which the timings' variance about a fit exceeds what they claim.
pub fn excess(misfit: F64, count: Int, shape: Shape = :line) -> F64 {
  max(1.0, misfit / F64(max(1, count - shape.unknowns)))
}

// Whether a fit is worse than the best, which has this shape, by over three standard deviations.
pub fn is_ruled_out(misfit: F64, best: F64, count: Int, shape: Shape = :line) -> Bool {
  misfit - best > 9.0 * excess(best, count, shape)
}

fn square(x: F64) -> F64 { x * x }
