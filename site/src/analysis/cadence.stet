// Tells the pauses that a camera takes between bursts of frames from gaps for clouds.

// `frames` is about how many readings come together. A gap over `longest_pause` days is for clouds.
pub data Cadence { frames: Int, longest_pause: F64 }

// A night's longest gaps, up to this many, have no say in what its usual pause is.
const most_clouds = 4

// The times are in order, and at least six of them differ.
pub fn of(times: [F64]) -> Cadence {
  gaps = List.filled_by(times.size - 1, i => times[i + 1] - times[i]).sorted()
  average = gaps.sum() / F64(gaps.size)
  pause = usual_pause(gaps[..gaps.size - most_clouds])
  frames = (pause / average).round().to_int() else panic("the night has no length")

  // Readings that are only unevenly spaced can come to two.
  Cadence {
    frames: if frames > 2 { frames } else { 1 },
    longest_pause: max(4.0 * average, 2.5 * pause),
  }
}

// Half of the time passes in gaps that are at least this long. They're sorted by length.
fn usual_pause(gaps: [F64]) -> F64 {
  var left = gaps.sum() / 2.0
  for gap in gaps {
    left -= gap
    if left <= 0.0 { return gap }
  }

  panic("there are no gaps")
}
