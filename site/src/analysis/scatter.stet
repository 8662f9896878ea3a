// Tells a real change of brightness from noise. These numbers only decide whether a night is timed,
// and from which readings. None of them is a result.
import ./cadence

pub data Level { time: F64, faintness: F64 }

// The average distance of a reading from the straight line between its neighbors. The frames of one
// burst share much of their error, so theirs are taken from the bursts on either side.
fn of(levels: [Level]) -> F64 {
  apart = cadence.of(levels.map(it => it.time)).frames
  misses = List.filled_by(levels.size - 2 * apart, i => {
    middle = levels[i + apart]
    (middle.faintness - between(levels[i], levels[i + 2 * apart], middle.time)).abs()
  })

  misses.sum() / F64(misses.size)
}

pub fn between(before: Level, after: Level, time: F64) -> F64 {
  share = if before.time < after.time {
    (time - before.time) / (after.time - before.time)
  } else {
    0.5
  }

  before.faintness + share * (after.faintness - before.faintness)
}

// A change stands clear of the scatter if it's more than this. A long night gives noise more
// chances, and coarse readings can flicker in their last digit with next to no scatter.
pub fn clear_change(levels: [Level]) -> F64 {
  times_scatter = if levels.size <= 50 { 4.0 } else { 6.0 }
  var places = 1
  for it in levels {
    places = max(places, it.faintness.without_exponent().cut('.').1?.size else 0)
  }

  max(times_scatter * of(levels), 1.5 * 10.0.powi(-places))
}

// Each reading as the median of three in a row, which no one reading can pull far.
pub fn steadied(levels: [Level]) -> List<Level> {
  List.filled_by(levels.size, i => {
    first = (i - 1).clamp(0, levels.size - 3)
    Level { ..levels[i], faintness: levels[first..first + 3].map(it => it.faintness).sorted()[1] }
  })
}

// Whether each reading is so far from its neighbors that it would outweigh the eclipse in a mirror.
pub fn find_wild(levels: [Level]) -> List<Bool> {
  medians = steadied(levels).map(it => it.faintness)
  range = (medians.max() else 0.0) - (medians.min() else 0.0)
  limit = max(range * 2.0 / 3.0, clear_change(levels))
  List.filled_by(levels.size, i => (levels[i].faintness - medians[i]).abs() > limit)
}
