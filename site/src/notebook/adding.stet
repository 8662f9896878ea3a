// Adds what was pasted to a star, leaving out whatever the star has already.
import ../sky/dates
import ./pasted_readings { Readings }
import ./pasted_timings { PastedTiming }
import ./repeats
import ./star { Curve, Kind, Measure, Observation, Star }

// Returns how many were skipped, since the star or the paste had them already.
pub fn add_timings(edit subject: Star, found: [PastedTiming]) -> Int {
  spec had = old subject.observations
  claim identical(subject.rivals, old subject.rivals)
  claim subject.observations.size == had.size + found.size - result and result <= found.size
  claim every i, before in had { identical(subject.observations[i], before) }

  // None is lost, and if none is new, nothing changes.
  claim add_nothing_to(found, subject)
  claim if add_nothing_to(found, old subject) { identical(subject, old subject) }

  // Each that's new in the star repeats none before it, and has the clock and the kind that were
  // found for it.
  claim every i in had.size..subject.observations.size {
    every j in 0..i {
      not repeats.are_one(subject.observations[j].evidence, subject.observations[i].evidence)
    }
  }

  claim every i in had.size..subject.observations.size {
    any pasted in found { is_stored_as(pasted, subject.observations[i]) }
  }

  var skipped = 0
  for done, pasted in found {
    invariant every i in 0..done {
      is_repeat_at(found, i) or subject.has(:timing(found[i].timing))
    }

    if is_repeat_at(found, done)
        or not subject.add(pasted.label, pasted.scale, :timing(pasted.timing), kind: pasted.kind) {
      skipped += 1
    }
  }

  skipped
}

// Whether an earlier timing in the paste is at the same time, even one that's skipped itself.
fn is_repeat_at(found: [PastedTiming], position: Int) -> Bool {
  time = found[position].timing.time
  found[..position].any(it => repeats.are_at_one_time(it.timing.time, time))
}

spec fn add_nothing_to(found: [PastedTiming], subject: Star) -> Bool {
  every i, pasted in found {
    is_repeat_at(found, i) or subject.has(:timing(pasted.timing))
  }
}

spec fn is_stored_as(pasted: PastedTiming, stored: Observation) -> Bool {
  identical(stored.evidence, :timing(pasted.timing))
    and stored.scale == pasted.scale
    and stored.kind == pasted.kind
    and not stored.is_excluded
}

// A night with a blank name is called after its date.
pub fn add_night(
  edit subject: Star,
  pasted: Readings,
  name: Str,
  measure: Measure,
  kind: Kind = :primary,
) {
  spec had = old subject.observations
  spec night = star.Evidence.curve(Curve { measure, readings: pasted.found })
  claim identical(subject.rivals, old subject.rivals)
  claim if pasted.scale is none or pasted.found.is_empty() or (old subject).has(night) {
    identical(subject, old subject)
  } else {
    subject.observations.last() is some(stored)
      and identical(subject.observations, had + [stored])
      and identical(stored.evidence, night)
      and stored.scale == pasted.scale
      and stored.kind == kind
  }

  (some(scale), some(first)) = (pasted.scale, pasted.found.first()) else return
  label = if name.is_blank() {
    "Night of {dates.day_text(dates.julian_date(first.time))} UTC"
  } else {
    "{name.trim()}"
  }

  _ = subject.add(label, scale, :curve(pasted.curve(measure)), kind: kind)
}
