// Leaves out the timings before a date, so that only the recent ones are fitted.
import time
import ../notebook/star { Star }
import ../sky/dates
import ./cycles { Row }

// `rows` are the star's, in any count. A night that isn't timed has none, so it's left alone.
pub fn exclude_before(edit subject: Star, day: time.Date, rows: [Row]) {
  earlier = rows.filter(it => dates.day_of(it.eclipse.seen.number) < day)
  subject.cut_off(day, Set.of(earlier.map(it => it.eclipse.id)))
}

// How many of these rows are excluded because of the star's cutoff.
pub fn left_out(subject: Star, rows: [Row]) -> Int {
  cutoff = subject.cutoff else return 0
  rows.count(it => it.eclipse.is_excluded and cutoff.ids.has(it.eclipse.id))
}
