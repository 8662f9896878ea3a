// Leaves out the timings before a date, so that only the recent ones are fitted.
import time
import ../notebook/star { Observation, Star }
import ../sky/dates
import ./cycles { Row }

// `rows` are the star's, in any count. A night that isn't timed has none, so it's left alone.
pub fn exclude_before(edit subject: Star, day: time.Date, rows: [Row]) {
  claim identical(subject, Star {
    ..old subject,
    observations: subject.observations,
    cutoff: subject.cutoff,
  })

  claim subject.cutoff?.day == day
  claim subject.observations.size == old subject.observations.size
  claim every i, before in old subject.observations {
    is_earlier = any row in rows {
      row.eclipse.id == before.id and dates.day_of(row.eclipse.seen.number) < day
    }

    is_excluded = is_earlier or star.is_out_by_hand(before, old subject.cutoff)
    identical(subject.observations[i], Observation { ..before, is_excluded })
  }

  earlier = rows.filter(it => dates.day_of(it.eclipse.seen.number) < day)
  subject.cut_off(day, Set.of(earlier.map(it => it.eclipse.id)))
}

// How many of these rows are excluded because of the star's cutoff.
pub fn left_out(subject: Star, rows: [Row]) -> Int {
  cutoff = subject.cutoff else return 0
  rows.count(it => it.eclipse.is_excluded and cutoff.ids.has(it.eclipse.id))
}
