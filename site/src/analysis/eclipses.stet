// Turns a star's observations into times of eclipse, all on one clock.
import ../notebook/star { Catalog, Kind, Measure, Observation, Phase, Timing }
import ../sky/correction
import ../sky/dates
import ../sky/sun { Direction }
import ../working/clock { TimeScale }
import ../working/quantity { Quantity, given }
import ./mirror { Mirror, Sample, Trouble }

// The starting ephemeris, whose epoch is heliocentric.
pub type Ephemeris {
  pub readonly epoch: Quantity,
  pub readonly period: Quantity,
  pub readonly period_error: Quantity,
  pub readonly phase: Quantity,
  pub readonly direction: Direction,
}
  claim correction.is_on(@epoch, :hjd)

// What an eclipse of this kind adds to a whole cycle number.
pub fn Ephemeris.phase_of(self, kind: Kind) -> F64 {
  if kind == :primary { 0.0 } else { @phase.number }
}

// The same, with the phase that it had when a count was kept.
pub fn Ephemeris.as_kept(self, phase: Phase) -> Ephemeris {
  if phase == @phase.number { return self }
  detail = "As it was when this count was kept."
  Ephemeris {
    ..self,
    phase: given(@phase.title(), phase.without_exponent(), @phase.unit, :entered, detail),
  }
}

pub fn Ephemeris.phase_places(self) -> Int { @phase.numeral.size - "0.".size }

pub type Eclipse {
  pub readonly id: Int,
  pub readonly label: Text,
  pub readonly kind: Kind,
  pub readonly scale: TimeScale,
  pub readonly seen: Quantity,
  pub readonly at_sun: Quantity,
  pub readonly error: Quantity,
  pub readonly is_excluded: Bool,
}
  // Whether it came from a timing or from a night, it has exactly one light travel time at the Sun.
  claim correction.is_on(@seen, @scale) and correction.is_on(@at_sun, :hjd)
  claim correction.is_moved_to_sun(@at_sun, @seen)

pub type Outcome = timed(Mirror) | untimed(Trouble)

pub data Night {
  id: Int,
  label: Text,
  kind: Kind,
  scale: TimeScale,
  measure: Measure,
  samples: List<Sample>,
  outcome: Outcome,
}

pub fn ephemeris(catalog: Catalog) -> Ephemeris {
  claim correction.is_moved_to_sun(
    result.epoch,
    dates.worked(catalog.epoch, catalog.epoch_scale, "Starting epoch", :entered, chapter_one),
  )

  direction = Direction {
    right_ascension: entered("Right ascension", catalog.right_ascension.to_fixed(5), "°"),
    declination: entered("Declination", catalog.declination.to_fixed(5), "°"),
  }

  epoch = dates.worked(catalog.epoch, catalog.epoch_scale, "Starting epoch", :entered, chapter_one)
  Ephemeris {
    epoch: correction.to_sun(epoch, direction),
    period: entered("Starting period", catalog.period.without_exponent(), "d"),
    period_error: entered(
      "Uncertainty of the starting period",
      catalog.period_error.without_exponent(),
      "d",
    ),
    phase: entered("Phase of the secondary", catalog.phase.without_exponent(), ""),
    direction,
  }
}

const chapter_one = "Entered in chapter 1."

fn entered(title: Str, numeral: Str, unit: Str) -> Quantity {
  given(title, numeral, :plain(unit), :entered, chapter_one)
}

// The eclipse is this observation's, with its clock, its kind and its mark. A timing's has the time
// and the uncertainty that were stored.
pub spec fn Eclipse.is_from(self, observation: Observation) -> Bool {
  (@id, @scale, @is_excluded) == (observation.id, observation.scale, observation.is_excluded)
    and @kind == observation.kind
    and if observation.evidence is :timing(timing) {
      dates.is_worked_from(@seen, timing.time) and @error.numeral == timing.error.without_exponent()
    }
}

// The night is this observation's, with a sample for every reading, and is mirrored from those.
pub spec fn Night.is_from(self, observation: Observation) -> Bool {
  (@id, @scale, @kind) == (observation.id, observation.scale, observation.kind)
    and observation.evidence is :curve(curve)
    and mirror.are_samples_of(@samples, curve)
    and identical(@outcome, outcome_of(@samples, curve.measure, @scale))
}

// Nothing is lost, even if it's excluded, and nothing is made up or counted twice.
pub spec fn account_for(all: [Eclipse], nights: [Night], observations: [Observation]) -> Bool {
  timings = observations.count(it => it.evidence is :timing(_))
  nights.size == observations.count(it => it.evidence is :curve(_))
    and all.size == timings + nights.count(it => it.outcome is :timed(_))
    and (every observation in observations { is_listed(observation, all, nights) })
    and (every night in nights {
      night.outcome is :untimed(_) or any eclipse in all { eclipse.is_middle_of(night) }
    })
    and every eclipse in all {
      any observation in observations { eclipse.is_from(observation) }
    }
}

spec fn is_listed(observation: Observation, all: [Eclipse], nights: [Night]) -> Bool {
  match observation.evidence {
    :timing(_) => any eclipse in all { eclipse.is_from(observation) }
    :curve(_) => any night in nights { night.is_from(observation) }
  }
}

spec fn Eclipse.is_middle_of(self, night: Night) -> Bool {
  night.outcome is :timed(found)
    and @id == night.id
    and identical(@seen, found.best.axis)
    and identical(@error, found.error)
}

// Returns each night of readings, and every eclipse that has a time, with the earliest first.
pub fn time_all(observations: [Observation], direction: Direction) -> (List<Night>, List<Eclipse>) {
  claim account_for(result.1, result.0, observations)

  var nights = List<Night>(), eclipses = List<Eclipse>()
  for observation in observations {
    Observation { id, label, kind, scale, .. } = observation
    match observation.evidence {
      :timing(timing) => eclipses.push(from_timing(observation, timing, direction))
      :curve(curve) => {
        samples = mirror.samples(curve, scale, label)
        outcome = outcome_of(samples, curve.measure, scale)
        if outcome is :timed(found) {
          eclipses.push(corrected(observation, found.best.axis, found.error, direction))
        }

        nights.push(Night { id, label, kind, scale, measure: curve.measure, samples, outcome })
      }
    }
  }

  (nights, eclipses.sorted_by(it => it.at_sun.number))
}

fn outcome_of(samples: [Sample], measure: Measure, scale: TimeScale) -> Outcome {
  :timed(mirror.find_middle(samples, measure, scale) catch trouble { return :untimed(trouble) })
}

fn from_timing(observation: Observation, timing: Timing, direction: Direction) -> Eclipse {
  // A timing that came already corrected is never given the light travel time again.
  claim sun.light_time.calls.size == if observation.scale.is_corrected { 0 } else { 1 }
  claim if identical(observation.evidence, :timing(timing)) { result.is_from(observation) }

  detail = if observation.label.is_empty() {
    "A timing in chapter 3."
  } else {
    "A timing in chapter 3, labeled “{observation.label}”."
  }

  seen = dates.worked(timing.time, observation.scale, "Observed time", :timing, detail)
  error_detail = if timing.is_error_assumed { "Assumed, since none was given." } else { detail }
  error = given(
    "Uncertainty of a timing",
    timing.error.without_exponent(),
    :plain("d"),
    :timing,
    error_detail,
  )
  corrected(observation, seen, error, direction)
}

fn corrected(
  observation: Observation,
  seen: Quantity,
  error: Quantity,
  direction: Direction,
) -> Eclipse {
  proved require correction.is_on(seen, observation.scale)

  Observation { id, label, kind, scale, is_excluded, .. } = observation
  Eclipse {
    id,
    label,
    kind,
    scale,
    seen,
    at_sun: correction.to_sun(seen, direction),
    error,
    is_excluded,
  }
}

// Two nights with the same readings in use get the same time and working, or the same refusal.
pub proof fn excluded_readings_are_not_mirrored(
  a: [Sample],
  b: [Sample],
  measure: Measure,
  scale: TimeScale,
) {
  require identical(a.filter(it => not it.is_excluded), b.filter(it => not it.is_excluded))

  claim if outcome_of(a, measure, scale) returns x and outcome_of(b, measure, scale) returns y {
    identical(x, y)
  }
}
