// A quick search for a light curve's dip, and for roughly where that's most symmetric. It only
// chooses where mirror.stet stands its mirrors, and none of its own numbers is a result.

pub const least_pairs = 4

// The curve at one of an even grid of times. In a long gap it isn't `is_covered` by readings.
pub data Node { faintness: F64, is_covered: Bool }

// `depth` is the lesser of the fall and the rise. `width` is in grid steps, at half the depth.
pub data Dip { axis: Int, depth: F64, width: Int }

// There's no dip unless the fall to its axis and the rise from it are both over `clear_change`.
pub fn find_dip(nodes: [Node], clear_change: F64) -> Dip? {
  var dips = List<Dip>()
  margin = least_pairs + 1
  for axis in margin..nodes.size - margin {
    dip = dip_at(nodes, axis)
    if dip.depth > clear_change and watched_depth(around(nodes, axis)) > clear_change {
      dips.push(dip)
    }
  }

  // A blip of haze can be more symmetric than the eclipse, but it's far smaller.
  largest = try dips.map(area).max()
  dips.filter(it => area(it) >= largest / 2.0).min_by(it => asymmetry(around(nodes, it.axis)))
}

fn area(dip: Dip) -> F64 { dip.depth * F64(dip.width) }

// As much of the night as can be mirrored in this axis.
fn around(nodes: [Node], axis: Int) -> [Node] {
  reach = min(axis, nodes.size - 1 - axis)
  nodes[axis - reach..axis + reach + 1]
}

// The lesser of the fall and the rise, counting only what was watched on both sides of the mirror.
fn watched_depth(window: [Node]) -> F64 {
  middle = window.size / 2
  var fall = 0.0, rise = 0.0, whole_fall = 0.0, whole_rise = 0.0
  for reach in 1..=middle {
    if not is_paired(window, reach - 1) or not is_paired(window, reach) { continue }
    fall += window[middle - reach + 1].faintness - window[middle - reach].faintness
    rise += window[middle + reach - 1].faintness - window[middle + reach].faintness
    (whole_fall, whole_rise) = (max(whole_fall, fall), max(whole_rise, rise))
  }

  min(whole_fall, whole_rise)
}

fn is_paired(window: [Node], reach: Int) -> Bool {
  window[window.size / 2 - reach].is_covered and window[window.size / 2 + reach].is_covered
}

fn dip_at(nodes: [Node], axis: Int) -> Dip {
  bottom = nodes[axis].faintness
  depth = bottom - max(brightest(nodes[..axis]), brightest(nodes[axis..]))
  halfway = bottom - depth / 2.0
  before = nodes[..axis].find_last_where(it => it.faintness <= halfway) else (axis - 1)
  after = axis + (nodes[axis..].find_where(it => it.faintness <= halfway) else 0)
  Dip { axis, depth, width: after - before - 1 }
}

fn brightest(nodes: [Node]) -> F64 {
  var least = F64.infinity()
  for node in nodes { least = min(least, node.faintness) }
  least
}

// The mismatch is measured against the window's own spread, or a short window would always win.
fn asymmetry(window: [Node]) -> F64 {
  middle = window.size / 2
  average = window.sum(it => it.faintness) / F64(window.size)
  var mismatch = 0.0, spread = 0.0
  for reach in 1..=middle {
    if not is_paired(window, reach) { continue }
    (a, b) =
      (window[middle - reach].faintness - average, window[middle + reach].faintness - average)
    mismatch += (a - b) * (a - b)
    spread += a * a + b * b
  }

  if spread > 0.0 { mismatch / spread } else { F64.infinity() }
}
