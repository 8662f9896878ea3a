// The plainest night that can be timed, for tests that need one to paste or to store.
import ../notebook/star { Curve, Reading }

// A straight fall and a straight rise, with a reading every `step` days from the date `first`. The
// one at the position `middle` has the magnitude `faintest`, and each step away is `slope`
// brighter.
pub data VNight {
  first: F64,
  step: F64 = 0.01,
  count: Int = 21,
  middle: Int = 10,
  faintest: F64 = 10.8,
  slope: F64 = 0.08,
  places: Int = 2,
}

// Thirteen estimates by eye, in tenths of a magnitude, which mirror exactly.
pub fn by_eye(first: F64) -> VNight {
  VNight { first, count: 13, middle: 6, faintest: 10.6, slope: 0.1, places: 1 }
}

pub fn VNight.readings(self) -> List<Reading> {
  List.filled_by(@count, i => Reading {
    time: :julian(@time_at(i)),
    brightness: @magnitude_at(i),
    line: i + 1,
  })
}

pub fn VNight.curve(self) -> Curve { Curve { measure: :magnitude, readings: @readings() } }

// Each has a time and a magnitude, and names no clock.
pub fn VNight.lines(self) -> List<Text> {
  List.filled_by(@count, i => "{@time_at(i).to_fixed(3)} {@magnitude_at(i).to_fixed(@places)}")
}

pub fn VNight.under(self, heading: Str) -> Text { "{heading}\n{@lines().join("\n")}" }

fn VNight.time_at(self, position: Int) -> F64 { (@first + @step * F64(position)).round_to(3) }

fn VNight.magnitude_at(self, position: Int) -> F64 {
  (@faintest - @slope * F64((position - @middle).abs())).round_to(@places)
}
