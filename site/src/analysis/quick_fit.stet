// A straight line in plain numbers, for searches that try thousands of them. These only decide what
// to warn about. Every figure that's shown comes from steady.stet, with its working.
import ./cycles { Row }

pub data Point { cycle: F64, time: F64, weight: F64 }

pub fn points(rows: [Row]) -> List<Point> {
  rows.map(row => Point {
    cycle: row.cycle.number,
    time: row.eclipse.at_sun.number - rows[0].eclipse.at_sun.number,
    weight: row.eclipse.error.number.powi(-2),
  })
}

pub fn chi_square(all: [Point]) -> F64 {
  total = all.sum(it => it.weight)
  cycle = all.sum(it => it.weight * it.cycle) / total
  time = all.sum(it => it.weight * it.time) / total
  spread = all.sum(it => it.weight * square(it.cycle - cycle))
  trend = all.sum(it => it.weight * (it.cycle - cycle) * (it.time - time))
  period = if spread > 0.0 { trend / spread } else { 0.0 }
  all.sum(it => it.weight * square(it.time - time - period * (it.cycle - cycle)))
}

// The factor by which the timings' variance about a line exceeds what they claim.
pub fn excess(misfit: F64, count: Int) -> F64 { max(1.0, misfit / F64(max(1, count - 2))) }

// Whether a line fits worse than another by over three standard deviations.
pub fn is_ruled_out(misfit: F64, best: F64, count: Int) -> Bool {
  misfit - best > 9.0 * excess(best, count)
}

fn square(x: F64) -> F64 { x * x }
