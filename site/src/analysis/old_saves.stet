// The first edition saved a rival as slips, and counted it afresh each time. This counts such a
// rival once more in that way, and keeps the answer as marks.
import ../notebook/star { Mark, Observation, Rival, Slip, Star, Timing }
import ../sky/dates { Written }
import ../working/quantity { whole }
import ./cycles
import ./eclipses { Eclipse, Ephemeris }
import ./kept
import ./mirror

pub fn up_to_date(take subject: Star) -> Star {
  if subject.rivals.all(it => it.slips.is_empty()) { return subject }
  ephemeris = eclipses.ephemeris(subject.catalog)
  (_, all) = eclipses.time_all(subject.observations.filter_map(as_first_timed), ephemeris.direction)
  for edit rival in subject.rivals {
    if not rival.slips.is_empty() { rival = with_marks(rival, all, ephemeris) }
  }

  subject
}

// A night becomes the timing that it gave then. Its uncertainty has no part in counting.
fn as_first_timed(observation: Observation) -> Observation? {
  :curve(curve) = observation.evidence else return observation
  samples = mirror.samples(curve, observation.scale, observation.label)
  middle = try mirror.first_edition_middle(samples, curve.measure, observation.scale)
  timing = Timing { time: try Written.of(:julian(middle)), error: 1.0 }
  Observation { ..observation, evidence: :timing(timing) }
}

fn with_marks(take rival: Rival, all: [Eclipse], ephemeris: Ephemeris) -> Rival {
  used = all.filter(it => not it.is_excluded)
  made_from = all
    .filter(it => not it.is_excluded or has_slip_waiting(it, used, rival.slips))
    .map(it => it.restored())
  marks = kept.marks(made_from, counted(made_from, rival.slips, ephemeris))

  // The rows are numbered from the epoch, and the marks from the first of them.
  shown = numbered(all, rival.slips, ephemeris)
  known = if used.is_empty() { numbered(made_from, rival.slips, ephemeris) } else { copy shown }
  row = known.first_where(it => not it.eclipse.is_excluded) else return Rival { ..rival, slips: [] }
  mark = marks.first_where(it => it.id == row.eclipse.id) else panic("a timing in use has a mark")
  first = row.orbit.count() - mark.cycle
  asides = shown.filter(it => it.eclipse.is_excluded).map(it => Mark {
    id: it.eclipse.id,
    date: it.eclipse.at_sun.number,
    cycle: i32(it.orbit.count() - first),
  })

  Rival { ..rival, marks, asides, slips: [] }
}

// A slip beyond the timings in use had no effect, until a timing on its far side was restored.
fn has_slip_waiting(eclipse: Eclipse, used: [Eclipse], slips: [Slip]) -> Bool {
  (some(first), some(last)) = (used.first(), used.last()) else return true
  date = eclipse.at_sun.number
  slips.any(it => date <= it.date < first.at_sun.number or last.at_sun.number <= it.date < date)
}

fn counted(all: [Eclipse], slips: [Slip], ephemeris: Ephemeris) -> List<Int> {
  cycles.gaps(all, ephemeris).map(gap => {
    extra = slips.filter(it => gap.from <= it.date < gap.to).sum(it => Int(it.cycles))
    max(0, gap.nearest.count() + extra)
  })
}

fn numbered(all: [Eclipse], slips: [Slip], ephemeris: Ephemeris) -> List<cycles.Row> {
  cycles.number(all, counted(all, slips, ephemeris).map(it => whole("", it, "")), ephemeris)
}
