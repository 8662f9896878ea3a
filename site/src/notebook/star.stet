// All that a person has entered or chosen for one star. No result is kept here: each is worked out
// afresh from a Star, so an equal Star always gives equal results.
import json { Json }
import time
import ../sky/dates { Written }
import ../working/clock { TimeScale }
import ./repeats

pub type RightAscension = F64 where 0.0 <= it < 360.0
pub type Declination = F64 where -90.0 <= it <= 90.0
pub type Period = F64 where 0.02 <= it <= 10_000.0
pub type PeriodError = F64 where 1e-15 <= it <= 1000.0
pub type Phase = F64 where 0.05 <= it <= 0.95
pub type TimingError = F64 where 0.000001 <= it <= 1.0
pub type Brightness = F64 where -1e12 <= it <= 1e12

// Where the star is, in degrees, and the ephemeris to start from, in days. The epoch is a
// primary's, and `phase` is the share of a period by which a secondary follows one.
pub data Catalog {
  right_ascension: RightAscension,
  declination: Declination,
  epoch: Written,
  epoch_scale: TimeScale,
  period: Period,
  period_error: PeriodError,
  phase: Phase = 0.5,
}

pub table Measure | label: Str                       | unit: Str {
  magnitude       | "Magnitudes (larger is fainter)" | "mag"
  flux            | "Flux (larger is brighter)"      | "flux"
}

pub data Reading { time: Written, brightness: Brightness, line: Int, is_excluded: Bool = false }
pub data Curve { measure: Measure, readings: List<Reading> }
pub data Timing { time: Written, error: TimingError, is_error_assumed: Bool = false }
pub type Evidence = timing(Timing) | curve(Curve)

// The two eclipses of an orbit.
pub table Kind | label: Str  | plural: Str {
  primary      | "Primary"   | "primaries"
  secondary    | "Secondary" | "secondaries"
}

pub fn Kind.other(self) -> Kind {
  if self == :primary { :secondary } else { :primary }
}

// One eclipse that somebody watched.
pub data Observation {
  id: Int,
  label: Text,
  scale: TimeScale,
  evidence: Evidence,
  is_excluded: Bool = false,
  kind: Kind = :primary,
}

pub type JulianDate = F64 where 2_300_000.0 <= it <= 2_600_000.0

// A timing that a count was made from, with its heliocentric date and its kind then, and its whole
// cycles from the count's first mark. It `is_lapsed` while the timing is of the other kind. That's
// stored here, since the timing may be removed.
pub data Mark {
  id: Int,
  date: JulianDate,
  cycle: i32,
  kind: Kind = :primary,
  is_lapsed: Bool = false,
}

// How the first edition saved a rival: as extra cycles, or fewer, in whichever gap between timings
// has this heliocentric date in it.
pub data Slip { date: F64, cycles: i32 }

// Each count of the cycles has a letter. Count A is always there, and has no marks.
pub table Letter | label: Str {
  a              | "A"
  b              | "B"
  c              | "C"
  d              | "D"
  e              | "E"
}

// Only the first edition saved `slips`, and first_edition/old_saves.stet turns them into marks as a
// star is read. `asides` has the cycles that it showed for excluded timings, which hold while
// they're excluded. `phase` is the star's when the rival was kept, which it still counts from the
// epoch by.
pub data Rival {
  letter: Letter,
  marks: List<Mark> = [],
  asides: List<Mark> = [],
  slips: List<Slip> = [],
  phase: Phase = 0.5,
}

// The rival as if it had been made without the timings whose kinds have since been changed.
pub fn Rival.in_force(self) -> Rival {
  Rival {
    ..self,
    marks: @marks.filter(it => not it.is_lapsed),
    asides: @asides.filter(it => not it.is_lapsed),
  }
}

pub spec fn are_distinct(marks: [Mark]) -> Bool {
  every i in 0..marks.size {
    every j in 0..i { marks[i].id != marks[j].id }
  }
}

// Earlier timings were excluded at a stroke. `ids` has those that were in use until then, even if
// they've been ticked again or removed since.
pub data Cutoff { day: time.Date, ids: Set<Int> }

pub data Star {
  name: Text,
  catalog: Catalog,
  observations: List<Observation> = [],
  next_id: Int = 1,
  rivals: List<Rival> = [],
  adopted: Letter = :a,
  fits_phase: Bool = false,
  cutoff: Cutoff? = none,
}

pub Star is Json

// Only a file that was changed by hand can fail this.
pub fn Star.has_distinct_ids(self) -> Bool {
  claim if result {
    every rival in @rivals { are_distinct(rival.marks) }
  }

  @gave_out(@observations.map(it => it.id))
    and (@cutoff?.ids.all(id => id < @next_id) else true)
    and Set.of([Letter.a] + @rivals.map(it => it.letter)).size == @rivals.size + 1
    and @rivals.all(
      rival => @gave_out(rival.marks.map(it => it.id)) and @gave_out(rival.asides.map(it => it.id))
    )
}

// Whether these ids all differ, and none is still to be given to an observation.
fn Star.gave_out(self, ids: [Int]) -> Bool {
  Set.of(ids).size == ids.size and ids.all(id => id < @next_id)
}

// Returns false if the star has this evidence already, even on another clock or as the other
// kind. Counting it twice would make the period look better known than it is.
pub fn Star.add(
  edit self,
  label: Str,
  scale: TimeScale,
  evidence: Evidence,
  kind: Kind = :primary,
) -> Bool {
  claim identical(self, Star { ..old self, observations: @observations, next_id: @next_id })
  claim result == not (old self).has(evidence)
  claim if not result { identical(self, old self) }

  // It's stored as it was given, on that clock, in use, and under an id that's not given out again.
  claim if result {
    added = Observation { id: old @next_id, label, scale, evidence, is_excluded: false, kind }
    identical(@observations, old @observations + [added]) and @next_id > added.id
  }

  if @has(evidence) { return false }
  @observations.push(Observation { id: @next_id, label, scale, evidence, kind })
  @next_id += 1
  true
}

pub fn Star.has(self, evidence: Evidence) -> Bool { @original_of(evidence) is not none }

// The first observation that this evidence would repeat, in use or not.
pub fn Star.original_of(self, evidence: Evidence) -> read Observation? {
  @observations.first_where(other => repeats.are_one(other.evidence, evidence))
}

pub fn Star.remove(edit self, id: Int) {
  claim identical(self, Star { ..old self, observations: @observations })
  claim identical(@observations, (old @observations).filter(it => it.id != id))

  @observations.retain(it => it.id != id)
}

// Returns the new count's letter, or none if they're all taken.
pub fn Star.keep_rival(edit self, marks: [Mark]) -> Letter? {
  claim identical(self, Star { ..old self, rivals: @rivals })
  claim if result is some(letter) {
    is_permutation(@rivals, old @rivals + [Rival { letter, marks, phase: @catalog.phase }])
      and letter != :a
      and every other in old @rivals { other.letter != letter }
  } else {
    identical(self, old self)
      and every letter: Letter { letter == :a or @rivals.any(it => it.letter == letter) }
  }

  taken = @rivals.map(it => it.letter)
  letter = try Letter.all.first_where(it => it != :a and not taken.has(it))
  @rivals.push(Rival { letter, marks, phase: @catalog.phase })
  @rivals.sort_by(it => Int(it.letter))
  letter
}

pub fn Star.drop_rival(edit self, letter: Letter) {
  claim identical(self, Star { ..old self, rivals: @rivals, adopted: @adopted })
  claim identical(@rivals, (old @rivals).filter(it => it.letter != letter))

  @rivals.retain(it => it.letter != letter)
  if @adopted == letter { @adopted = :a }
}

// Says which clock an observation was written on. Its times stay as they were written.
pub fn Star.relabel(edit self, id: Int, scale: TimeScale) {
  claim identical(self, Star { ..old self, observations: @observations })
  claim @observations.size == old @observations.size
  claim every i, before in old @observations {
    identical(
      @observations[i],
      if before.id == id { Observation { ..before, scale } } else { before },
    )
  }

  for edit observation in @observations {
    if observation.id == id { observation.scale = scale }
  }
}

// Makes a primary a secondary, or a secondary a primary.
pub fn Star.switch_kind(edit self, id: Int) {
  claim identical(self, Star { ..old self, observations: @observations, rivals: @rivals })
  claim @observations.size == old @observations.size
  claim every i, before in old @observations {
    (@observations[i].kind != before.kind) == (before.id == id)
      and identical(@observations[i], Observation { ..before, kind: @observations[i].kind })
  }

  // No rival's cycles change. Its mark for this timing lapses, or comes back.
  claim @rivals.size == old @rivals.size
  claim every i, before in old @rivals {
    identical(@rivals[i], Rival { ..before, marks: @rivals[i].marks, asides: @rivals[i].asides })
      and differ_by_lapse(@rivals[i].marks, before.marks, id)
      and differ_by_lapse(@rivals[i].asides, before.asides, id)
  }

  for edit observation in @observations {
    if observation.id == id { observation.kind = observation.kind.other() }
  }

  for edit rival in @rivals {
    rival = Rival {
      ..rival,
      marks: with_lapse(rival.marks, id),
      asides: with_lapse(rival.asides, id),
    }
  }
}

fn with_lapse(marks: [Mark], id: Int) -> List<Mark> {
  marks.map(it => if it.id == id { Mark { ..it, is_lapsed: not it.is_lapsed } } else { it })
}

spec fn differ_by_lapse(after: [Mark], before: [Mark], id: Int) -> Bool {
  after.size == before.size and every i, was in before {
    identical(after[i], Mark { ..was, is_lapsed: was.is_lapsed != (was.id == id) })
  }
}

// Excludes an observation, or restores it if it was excluded.
pub fn Star.toggle(edit self, id: Int) {
  claim identical(self, Star { ..old self, observations: @observations })
  claim @observations.size == old @observations.size
  claim every i, before in old @observations {
    is_excluded = before.is_excluded != (before.id == id)
    identical(@observations[i], Observation { ..before, is_excluded })
  }

  for edit observation in @observations {
    if observation.id == id { observation.is_excluded = not observation.is_excluded }
  }
}

// Does the same for the reading at this position in a curve.
pub fn Star.toggle_reading(edit self, id: Int, position: Int) {
  claim identical(self, Star { ..old self, observations: @observations })
  claim @observations.size == old @observations.size
  claim every i, before in old @observations {
    identical(
      @observations[i],
      if before.id == id { before.with_toggled(position) } else { before },
    )
  }

  for edit observation in @observations {
    if observation.id == id { observation = observation.with_toggled(position) }
  }
}

fn Observation.with_toggled(self, position: Int) -> Observation {
  claim identical(result, Observation { ..self, evidence: result.evidence })
  claim if @evidence is :timing(_) { identical(result, self) }
  claim if @evidence is :curve(before) {
    result.evidence is :curve(after)
      and after.measure == before.measure
      and after.readings.size == before.readings.size
      and every i, was in before.readings {
        identical(after.readings[i], Reading {
          ..was,
          is_excluded: was.is_excluded != (i == position),
        })
      }
  }

  :curve(curve) = @evidence else return self
  reading = curve.readings.get(position) else return self
  var readings = copy curve.readings
  readings[position] = Reading { ..reading, is_excluded: not reading.is_excluded }
  Observation { ..self, evidence: :curve(Curve { ..curve, readings }) }
}

// Puts the cutoff at this day, in place of any other. `earlier` has the ids that are dated before
// it.
pub fn Star.cut_off(edit self, day: time.Date, earlier: Set<Int>) {
  claim identical(self, Star { ..old self, observations: @observations, cutoff: @cutoff })
  claim @cutoff?.day == day
  claim @observations.size == old @observations.size
  claim every i, before in old @observations {
    is_excluded = earlier.has(before.id) or is_out_by_hand(before, old @cutoff)
    identical(@observations[i], Observation { ..before, is_excluded })
  }

  // The cutoff answers for just those that it had to exclude.
  claim @cutoff is some(cutoff) and every id: Int {
    cutoff.ids.has(id) == any before in old @observations {
      before.id == id and earlier.has(id) and not is_out_by_hand(before, old @cutoff)
    }
  }

  @restore_earlier()
  taken = @observations.filter(it => earlier.has(it.id) and not it.is_excluded)
  @cutoff = Cutoff { day, ids: Set.of(taken.map(it => it.id)) }
  for edit observation in @observations {
    if earlier.has(observation.id) { observation.is_excluded = true }
  }
}

// Restores what the cutoff excluded, and nothing that was excluded by hand.
pub fn Star.restore_earlier(edit self) {
  claim identical(self, Star { ..old self, observations: @observations, cutoff: none })
  claim @observations.size == old @observations.size
  claim every i, before in old @observations {
    is_excluded = is_out_by_hand(before, old @cutoff)
    identical(@observations[i], Observation { ..before, is_excluded })
  }

  cutoff = @cutoff.take() else return
  for edit observation in @observations {
    if cutoff.ids.has(observation.id) { observation.is_excluded = false }
  }
}

pub spec fn is_out_by_hand(observation: Observation, cutoff: Cutoff?) -> Bool {
  observation.is_excluded and not (cutoff is some(it) and it.ids.has(observation.id))
}

// So no exclusion that was made by hand is lost, and no trace is left of a date that was tried.
pub proof fn restoring_earlier_timings_is_exact(star: Star, day: time.Date, earlier: Set<Int>) {
  require every i, one in star.observations {
    every j in 0..i { star.observations[j].id != one.id }
  }

  claim identical(uncut(cut(star, day, earlier)), uncut(star))
  claim if star.cutoff is none { identical(uncut(cut(star, day, earlier)), star) }
}

pub proof fn restoring_a_timing_is_exact(star: Star, id: Int) {
  claim identical(toggled(toggled(star, id), id), star)
}

pub proof fn restoring_a_reading_is_exact(star: Star, id: Int, position: Int) {
  claim identical(reading_toggled(reading_toggled(star, id, position), id, position), star)
}

pub proof fn switching_a_kind_back_is_exact(star: Star, id: Int) {
  claim identical(switched(switched(star, id), id), star)
}

// So timings can be restored in any order.
pub proof fn exclusions_commute(star: Star, first: Int, second: Int) {
  claim identical(toggled(toggled(star, first), second), toggled(toggled(star, second), first))
}

// So no trace is left of a clock that was tried on the way.
pub proof fn only_the_last_label_counts(star: Star, id: Int, tried: TimeScale, last: TimeScale) {
  claim identical(relabeled(relabeled(star, id, tried), id, last), relabeled(star, id, last))
}

fn cut(take star: Star, day: time.Date, earlier: Set<Int>) -> Star {
  star.cut_off(day, earlier)
  star
}

fn uncut(take star: Star) -> Star {
  star.restore_earlier()
  star
}

fn relabeled(take star: Star, id: Int, scale: TimeScale) -> Star {
  star.relabel(id, scale)
  star
}

fn switched(take star: Star, id: Int) -> Star {
  star.switch_kind(id)
  star
}

fn toggled(take star: Star, id: Int) -> Star {
  star.toggle(id)
  star
}

fn reading_toggled(take star: Star, id: Int, position: Int) -> Star {
  star.toggle_reading(id, position)
  star
}
