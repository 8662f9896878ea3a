// Makes nights of many shapes, with known middles, for mirror.tests to time.
import random
import ../notebook/star { Reading }

pub const true_middle = 2460000.4321

// A dip 0.8 mag deep, sampled from `start` days before its middle.
pub fn night(count: Int, start: F64, span: F64, noise: F64 = 0.0, seed: Int = 1) -> List<Reading> {
  var rng = random.new(seed)
  List.filled_by(count, i => {
    offset = span * F64(i) / F64(count - 1) - start
    brightness = 10.0 + 0.8 * (-(offset / 0.03).powi(2)).exp() + noise * rng.normal()
    Reading { time: :julian(true_middle + offset), brightness, line: i + 1 }
  })
}

// Magnitudes at these numbers of days after JD 2461400, to three places.
pub fn night_of(days: [F64], magnitude: fn(Int, F64) -> F64) -> List<Reading> {
  List.filled_by(days.size, i => Reading {
    time: :julian((2461400.0 + days[i]).round_to(6)),
    brightness: magnitude(i, days[i]).round_to(3),
    line: i + 1,
  })
}

pub fn evenly(count: Int, step: F64) -> List<F64> {
  List.filled_by(count, i => 0.5 + step * F64(i))
}

pub fn in_bursts(starts: [F64], frames: Int) -> List<F64> {
  starts.flat_map(start => List.filled_by(frames, i => start + 0.0002 * F64(i)))
}

// A straight fall to 1 at `center`, and a straight rise, each of which takes `reach` days.
pub fn vee(day: F64, center: F64, reach: F64) -> F64 {
  max(0.0, 1.0 - (day - center).abs() / reach)
}

pub fn every_five_thousandths(magnitudes: [F64]) -> List<Reading> {
  night_of(List.filled_by(magnitudes.size, i => -0.25 + 0.005 * F64(i)), (i, _) => magnitudes[i])
}

// An eclipse at day 0.66, with one reading replaced by this magnitude.
pub fn spoiled(position: Int, magnitude: F64) -> List<Reading> {
  night_of(evenly(101, 0.0025), (i, day) => {
    true_magnitude = 10.0 + 0.3 * vee(day, 0.66, 0.05) + [0.0, 0.01, -0.01][i % 3]
    if i == position { magnitude } else { true_magnitude }
  })
}

// A dip at day 0.6, in 21 bursts that are each up to two minutes early or late.
pub fn burst_night(frames: Int, seed: Int, scatter: F64 = 0.0) -> List<Reading> {
  var rng = random.new(seed)
  days = in_bursts(evenly(21, 0.01).map(day => day + 0.003 * (rng.float() - 0.5)), frames)
  noise = days.map(_ => scatter * rng.normal())
  night_of(days, (i, day) => 10.0 + 0.6 * (-((day - 0.6) / 0.04).powi(2)).exp() + noise[i])
}

// A night that runs from day 0.5 to 0.7, about magnitude 10, with this fading and this scatter at
// each time.
pub fn unevenly_noisy(count: Int, seed: Int, at: fn(F64) -> (F64, F64)) -> List<Reading> {
  var rng = random.new(seed)
  noise = List.filled_by(count, _ => rng.normal())
  night_of(evenly(count, 0.2 / F64(count - 1)), (i, day) => {
    (fading, scatter) = at(day)
    10.0 + fading + scatter * noise[i]
  })
}

// The same, with one scatter all night.
pub fn noisy(count: Int, scatter: F64, seed: Int, fading: fn(F64) -> F64) -> List<Reading> {
  unevenly_noisy(count, seed, day => (fading(day), scatter))
}

// Nights whose noise is four to six times as large in one part as in the rest.
pub type Uneven = ends_in_totality | starts_in_totality | noisy_dawn | noisy_dusk | passing_haze

pub fn Uneven.night(self, count: Int, seed: Int) -> List<Reading> {
  unevenly_noisy(count, seed, day => match self {
    :ends_in_totality => in_eclipse(covered(day, 0.7), 2.0)
    :starts_in_totality => in_eclipse(covered(day, 0.5), 2.0)
    :noisy_dawn => (0.0, if day > 0.67 { 0.04 } else { 0.01 })
    :noisy_dusk => (0.0, if day < 0.53 { 0.04 } else { 0.01 })
    :passing_haze => (0.0, if 0.58 < day < 0.62 { 0.04 } else { 0.01 })
  })
}

// From 0 outside an eclipse to 1 in its totality, which lasts for 0.06 days each side of `center`.
fn covered(day: F64, center: F64) -> F64 { min(1.0, 2.5 * vee(day, center, 0.1)) }

// The fading and the scatter of a star that's this share of the way into its eclipse.
pub fn in_eclipse(share: F64, depth: F64) -> (F64, F64) { (depth * share, 0.005 + 0.025 * share) }
