// Times a night as the first edition did, which timed some noise and missed some eclipses. An old
// save's counts depended on which nights it timed and when, so these answers must never change.
//
// Only the search for a dip is the first edition's own. The mirroring is today's, from mirror.stet,
// since it still gives the same times. old_nights.tests pins those. If a change to mirror.stet
// fails that test, copy the mirroring here as it was, and leave the test's times alone.
import ../analysis/mirror { Grid, Plan }
import ../notebook/star { Curve }
import ../working/clock { TimeScale }

// Noise alone scores about 1, a plain slope 2, and a perfect mirror image 0.
const worst_score = 0.35

// The Julian date of mid-eclipse, on the night's own clock, if the first edition gave it one.
pub fn middle_of(curve: Curve, scale: TimeScale) -> F64? {
  used = mirror.samples(curve, scale, "").filter(sample => not sample.is_excluded)
  if not mirror.are_enough(used) { return none }
  grid = Grid(used, scale)
  nodes = grid.nodes(mirror.levels_of(grid.used, curve.measure), 4.0 * grid.step.number)
  faintness = nodes.map(it => it.faintness)
  (axis, apart) = (try best_axis(faintness), dip_width(faintness) / 8)
  found = grid.mirror(Plan(nodes, axis, apart, nodes.size, 1), scale) catch _ { return none }
  found.best.axis.number
}

// `faintness` is evenly spaced in time. Returns the position of the best axis, if there's a dip.
fn best_axis(faintness: [F64]) -> Int? {
  var best: Int? = none, best_score = worst_score
  margin = max(5, faintness.size / 10)
  for axis in margin..faintness.size - margin {
    reach = min(axis, faintness.size - 1 - axis)
    window = faintness[axis - reach..axis + reach + 1]
    score = asymmetry(window)
    if score < best_score and is_dip(window) { (best, best_score) = (axis, score) }
  }

  best
}

// How many grid steps the dip is wide, at half its depth.
fn dip_width(faintness: [F64]) -> Int {
  halfway = ((faintness.min() else 0.0) + (faintness.max() else 0.0)) / 2.0
  faintness.count(it => it > halfway)
}

fn mean(numbers: [F64]) -> F64 { numbers.sum() / F64(numbers.size) }

// The mismatch is measured against the window's own spread, or a flat stretch would always win.
fn asymmetry(window: [F64]) -> F64 {
  average = mean(window)
  spread = window.sum(it => (it - average) * (it - average))
  var mismatch = 0.0
  for i in 0..window.size / 2 {
    difference = window[i] - window[window.size - 1 - i]
    mismatch += difference * difference
  }

  if spread > 0.0 { mismatch / spread } else { F64.infinity() }
}

fn is_dip(window: [F64]) -> Bool {
  quarter = window.size / 4
  mean(window[quarter..window.size - quarter]) > mean(window)
}
