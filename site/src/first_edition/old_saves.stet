// The first edition saved a rival as slips, and counted it afresh each time. This counts such a
// rival once more in that way, and keeps the answer as marks. It counts with today's eclipses.stet
// and cycles.stet, so a change to how those number a primary can renumber an old save.
//
// Two things that only old saves need are outside this folder. star.stet has a rival's `slips` and
// `asides`, since they're part of the saved form. And kept.stet numbers the asides, since they
// outlast the opening of the star, and hold each time that the rival is counted.
import ../analysis/cycles { Ends, Row }
import ../analysis/eclipses { Eclipse, Ephemeris }
import ../analysis/kept
import ../notebook/star { Mark, Observation, Rival, Slip, Star, Timing }
import ../sky/dates { Written }
import ../working/quantity { whole }
import ./old_nights

pub fn up_to_date(take subject: Star) -> Star {
  if subject.rivals.all(it => it.slips.is_empty()) { return subject }
  ephemeris = eclipses.ephemeris(subject.catalog)
  (_, all) = eclipses.time_all(subject.observations.filter_map(as_first_timed), ephemeris.direction)
  for edit rival in subject.rivals {
    if not rival.slips.is_empty() { rival = with_marks(rival, all, ephemeris) }
  }

  subject
}

// A night becomes the timing that it gave then. Its uncertainty has no part in counting.
fn as_first_timed(observation: Observation) -> Observation? {
  :curve(curve) = observation.evidence else return observation
  middle = try old_nights.middle_of(curve, observation.scale)
  timing = Timing { time: try Written.of(:julian(middle)), error: 1.0 }
  Observation { ..observation, evidence: :timing(timing) }
}

fn with_marks(take rival: Rival, all: [Eclipse], ephemeris: Ephemeris) -> Rival {
  used = all.filter(it => not it.is_excluded)
  made_from = all.filter(it => not it.is_excluded or has_slip_waiting(it, used, rival.slips))
  marks = kept.marks(made_from, counted(made_from, rival.slips, ephemeris))

  // The rows are numbered from the epoch, and the marks from the first of them.
  counts = counted(used, rival.slips, ephemeris).map(it => whole("", it, ""))
  shown = cycles.number(all, counts, ephemeris)
  first = first_cycle(shown, marks, ephemeris) else return Rival { ..rival, slips: [] }
  asides = shown.filter(it => it.eclipse.is_excluded).map(it => Mark {
    id: it.eclipse.id,
    date: it.eclipse.at_sun.number,
    cycle: i32(it.orbit.count() - first),
  })

  Rival { ..rival, marks, asides, slips: [] }
}

// The cycle number of the first mark, going by a row that has the number that the rival gives it.
fn first_cycle(rows: [Row], marks: [Mark], ephemeris: Ephemeris) -> Int? {
  if rows.first_where(it => not it.eclipse.is_excluded) is some(row) {
    mark = marks.first_where(it => it.id == row.eclipse.id) else panic("a timing in use has a mark")
    return row.orbit.count() - mark.cycle
  }

  // With none in use, every row has a mark, and counting would start at the nearest to the epoch.
  start = try cycles.nearest_to(rows.map(it => it.eclipse), ephemeris.epoch)
  rows[start].orbit.count() - marks[start].cycle
}

// A slip beyond the timings in use had no effect, until a timing on its far side was restored.
fn has_slip_waiting(eclipse: Eclipse, used: [Eclipse], slips: [Slip]) -> Bool {
  (some(first), some(last)) = (used.first(), used.last()) else return true
  date = eclipse.at_sun.number
  slips.any(it => date <= it.date < first.at_sun.number or last.at_sun.number <= it.date < date)
}

// The whole cycles from each of these eclipses to the next, whether or not they're excluded.
fn counted(all: [Eclipse], slips: [Slip], ephemeris: Ephemeris) -> List<Int> {
  List.filled_by(max(0, all.size - 1), i => {
    (from, to) = (all[i].at_sun, all[i + 1].at_sun)
    ends = Ends { from: all[i].kind, to: all[i + 1].kind }
    extra = slips.filter(it => from.number <= it.date < to.number).sum(it => Int(it.cycles))
    max(0, cycles.nearest_between(from, to, ends, ephemeris).count() + extra)
  })
}
