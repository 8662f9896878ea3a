// A quick search for a light curve's dip, and for roughly where that's most symmetric. It only
// chooses where mirror.stet stands its mirrors, and none of its own numbers is a result.

pub const least_pairs = 4

// The curve at one of an even grid of times. In a long gap it isn't `is_covered` by readings.
pub data Node { faintness: F64, is_covered: Bool }

// `depth` is the lesser of the fall and the rise. `width` is in grid steps, at half the depth.
pub data Dip { axis: Int, depth: F64, width: Int }

// There's no dip unless the fall to its axis and the rise from it are both over `clear_change`.
pub fn find_dip(nodes: [Node], clear_change: F64) -> Dip? {
  (before, after) = (brightest_so_far(nodes), brightest_so_far(nodes.reversed()).reversed())
  var dips = List<Dip>()
  margin = least_pairs + 1
  for axis in margin..nodes.size - margin {
    depth = nodes[axis].faintness - max(before[axis], after[axis])
    if depth > clear_change {
      dips.push(Dip { axis, depth, width: width_at(nodes, axis, depth) })
    }
  }

  // A blip of haze can be more symmetric than the eclipse, but it's far smaller.
  largest = try first_watched(dips.sorted_by(it => -area(it)), nodes, clear_change)
  sizable = dips.filter(it => area(it) >= area(largest) / 2.0)

  // So can a secondary eclipse, but it's shallower.
  deepest = try first_watched(sizable.sorted_by(it => -it.depth), nodes, clear_change)
  scored = sizable
    .filter(it => (it.axis - deepest.axis).abs() <= deepest.width)
    .map(it => (asymmetry(around(nodes, it.axis)), it))
  first_watched(scored.sorted_by(it => it.0).map(it => it.1), nodes, clear_change)
}

// How many grid steps from a dip's axis are worth mirroring. Pairs that are far outside the eclipse
// add nothing but noise, and those that land in another dip would pull the middle away from that.
pub fn useful_reach(nodes: [Node], dip: Dip, clear_change: F64) -> Int {
  var farthest = 3 * dip.width + least_pairs
  for side in [nodes[..dip.axis + 1].reversed(), nodes[dip.axis..].list()] {
    crest = crest_before_fall(side, max(clear_change, dip.depth / 4.0)) else continue
    farthest = min(farthest, max(crest, dip.width + least_pairs))
  }

  farthest
}

// Where the curve is brightest before it first fades by more than `fall`, if it ever does.
fn crest_before_fall(nodes: [Node], fall: F64) -> Int? {
  var crest = 0
  for i, node in nodes {
    if node.faintness < nodes[crest].faintness { crest = i }
    if node.faintness - nodes[crest].faintness > fall { return crest }
  }

  none
}

fn first_watched(dips: [Dip], nodes: [Node], clear_change: F64) -> Dip? {
  dips.first_where(it => watched_depth(around(nodes, it.axis)) > clear_change)
}

fn area(dip: Dip) -> F64 { dip.depth * F64(dip.width) }

// As much of the night as can be mirrored in this axis.
fn around(nodes: [Node], axis: Int) -> [Node] {
  reach = min(axis, nodes.size - 1 - axis)
  nodes[axis - reach..axis + reach + 1]
}

// The lesser of the fall and the rise, counting only what was watched on both sides of the mirror.
fn watched_depth(window: [Node]) -> F64 {
  middle = window.size / 2
  var fall = 0.0, rise = 0.0, whole_fall = 0.0, whole_rise = 0.0
  for reach in 1..=middle {
    if not is_paired(window, reach - 1) or not is_paired(window, reach) { continue }
    fall += window[middle - reach + 1].faintness - window[middle - reach].faintness
    rise += window[middle + reach - 1].faintness - window[middle + reach].faintness
    (whole_fall, whole_rise) = (max(whole_fall, fall), max(whole_rise, rise))
  }

  min(whole_fall, whole_rise)
}

fn is_paired(window: [Node], reach: Int) -> Bool {
  window[window.size / 2 - reach].is_covered and window[window.size / 2 + reach].is_covered
}

fn width_at(nodes: [Node], axis: Int, depth: F64) -> Int {
  halfway = nodes[axis].faintness - depth / 2.0
  before = nodes[..axis].find_last_where(it => it.faintness <= halfway) else (axis - 1)
  after = axis + (nodes[axis..].find_where(it => it.faintness <= halfway) else 0)
  after - before - 1
}

fn brightest_so_far(nodes: [Node]) -> List<F64> {
  var least = nodes.map(it => it.faintness)
  for i in 1..least.size { least[i] = min(least[i], least[i - 1]) }
  least
}

// The mismatch is measured against the window's own spread, or a short window would always win.
fn asymmetry(window: [Node]) -> F64 {
  middle = window.size / 2
  average = window.sum(it => it.faintness) / F64(window.size)
  var mismatch = 0.0, spread = 0.0
  for reach in 1..=middle {
    if not is_paired(window, reach) { continue }
    (a, b) =
      (window[middle - reach].faintness - average, window[middle + reach].faintness - average)
    mismatch += (a - b) * (a - b)
    spread += a * a + b * b
  }

  if spread > 0.0 { mismatch / spread } else { F64.infinity() }
}
