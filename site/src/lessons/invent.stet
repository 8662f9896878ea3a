// Makes up observations of a star whose true behavior is known.
import random { Rng }
import ../analysis/eclipses
import ../notebook/star { Curve, Kind, Reading, Star, Timing, TimingError }
import ../sky/correction
import ../sky/dates
import ../working/clock { TimeScale }
import ../working/quantity { given }

// Eclipse E really happens at epoch + period × E + bend × E², as a heliocentric date. The orbit is
// a circle, so a secondary's E is a whole number and a half.
pub data Truth { epoch: F64, period: F64, bend: F64 = 0.0 }

pub fn Truth.eclipse_near(self, date: F64, kind: Kind = :primary) -> F64 {
  phase = if kind == :primary { 0.0 } else { 0.5 }
  cycle = ((date - @epoch) / @period - phase).round() + phase
  @epoch + @period * cycle + @bend * cycle * cycle
}

pub type Inventor { pub star: Star, truth: Truth, noise: Rng }

pub fn Inventor.new(take subject: Star, truth: Truth, seed: Int) -> Inventor {
  Inventor { star: subject, truth, noise: random.new(seed) }
}

// Adds a timing of the eclipse nearest to each of these decimal years.
pub fn Inventor.timings(
  edit self,
  years: [F64],
  error: TimingError,
  scale: TimeScale,
  label: Str,
  blunder: F64 = 0.0,
) {
  for year in years {
    at_sun = @truth.eclipse_near(dates.from_year(year)) + error * @noise.normal() + blunder
    time = @on_clock(at_sun, scale).round_to(if error < 0.001 { 5 } else { 4 })
    _ = @star.add(label, scale, :timing(Timing { time: :julian(time), error }))
  }
}

// How an eclipse looks: magnitudes out of eclipse and lost in it, and half its length in days.
pub data Dip { level: F64, depth: F64, reach: F64 }

// Returns one night's readings. The one at the position `spoiled` is far too faint.
pub fn Inventor.night(
  edit self,
  year: F64,
  dip: Dip,
  scale: TimeScale,
  spoiled: Int? = none,
) -> Curve {
  middle = @truth.eclipse_near(dates.from_year(year))
  var readings = List<Reading>()
  for i in 0..56 {
    phase = (F64(i) + 0.2 * @noise.float()) / 25.0 - 1.22
    covered = (1.0 + (180.0 * min(1.0, phase.abs())).to_radians().cos()) / 2.0
    light = 1.0 - covered * (1.0 - 10.0.pow(-0.4 * dip.depth))
    magnitude = dip.level - 2.5 * light.log10() + 0.012 * @noise.normal()
    readings.push(Reading {
      time: :julian(@on_clock(middle + phase * dip.reach, scale).round_to(5)),
      brightness: (magnitude + if spoiled == i { 0.45 } else { 0.0 }).round_to(3),
      line: i + 1,
    })
  }

  Curve { measure: :magnitude, readings }
}

fn Inventor.on_clock(self, at_sun: F64, scale: TimeScale) -> F64 {
  direction = eclipses.ephemeris(@star.catalog).direction
  match scale {
    :hjd => at_sun
    :bjd => at_sun + 69.184 / 86400.0
    :jd => correction.to_earth(given("", "{at_sun}", :date(:hjd), :chosen, ""), direction).number
  }
}
