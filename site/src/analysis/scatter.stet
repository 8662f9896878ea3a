// Tells a real change of brightness from noise. These numbers only decide whether a night is timed,
// and from which readings. None of them is a result.
import ../working/numerals
import ./cadence

pub data Level { time: F64, faintness: F64 }

// A change has to be `times` the scatter, since a long night gives noise more chances. A dip's own
// scatter takes in at least `near` readings on each side, or its steep sides would count too much.
table Length | times: F64 | near: Int {
  short      | 4.0        | 5
  long       | 6.0        | 8
}

fn length_of(levels: [Level]) -> Length {
  if levels.size <= 50 { :short } else { :long }
}

// The average distance of a reading from the straight line between its neighbors. The frames of one
// burst share much of their error, so theirs are taken from the bursts on either side, which are
// `apart` readings away.
fn of(levels: [Level], apart: Int) -> F64 {
  misses = List.filled_by(levels.size - 2 * apart, i => {
    middle = levels[i + apart]
    (middle.faintness - between(levels[i], levels[i + 2 * apart], middle.time)).abs()
  })

  misses.sum() / F64(misses.size)
}

fn frames_in(levels: [Level]) -> Int { cadence.of(levels.map(it => it.time)).frames }

pub fn between(before: Level, after: Level, time: F64) -> F64 {
  share = if before.time < after.time {
    (time - before.time) / (after.time - before.time)
  } else {
    0.5
  }

  before.faintness + share * (after.faintness - before.faintness)
}

// A change stands clear of the whole night's scatter if it's more than this. Coarse readings can
// flicker in their last digit with next to no scatter.
pub fn clear_change(levels: [Level]) -> F64 {
  places = max(1, numerals.most_places(levels.map(it => it.faintness)))
  max(length_of(levels).times * of(levels, frames_in(levels)), 1.5 * 10.0.powi(-places))
}

// Part of a night can be far noisier than the rest, so a dip has to be more than this too. It goes
// by the scatter within `reach` days of its time.
pub fn clear_change_near(levels: [Level], time: F64, reach: F64) -> F64 {
  (length, apart) = (length_of(levels), frames_in(levels))
  middle = levels.partition_point(it => it.time < time)
  first = min(levels.partition_point(it => it.time < time - reach), middle - length.near * apart)
  last = max(levels.partition_point(it => it.time < time + reach), middle + length.near * apart)
  length.times * of(levels[max(0, first - apart)..min(levels.size, last + apart + 1)], apart)
}

// Each reading as the median of three in a row, which no one reading can pull far.
pub fn steadied(levels: [Level]) -> List<Level> {
  List.filled_by(levels.size, i => {
    first = (i - 1).clamp(0, levels.size - 3)
    Level { ..levels[i], faintness: levels[first..first + 3].map(it => it.faintness).sorted()[1] }
  })
}

// Whether each reading is so far from its neighbors that it would outweigh the eclipse in a mirror.
pub fn find_wild(levels: [Level]) -> List<Bool> {
  medians = steadied(levels).map(it => it.faintness)
  range = (medians.max() else 0.0) - (medians.min() else 0.0)
  limit = max(range * 2.0 / 3.0, clear_change(levels))
  List.filled_by(levels.size, i => (levels[i].faintness - medians[i]).abs() > limit)
}
