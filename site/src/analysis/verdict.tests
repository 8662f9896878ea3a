import ../notebook/star { Star }
import ./helpers { star_timed_at }

// Twelve timings, 100 cycles apart, each late by this many days.
fn star_late_by(days: fn(F64) -> F64) -> Star {
  star_timed_at(List.filled_by(12, i => 200.0 * F64(i) + days(F64(i))))
}

fn verdict_on(subject: Star) -> Verdict { reach(study.of(subject)) }

test "each shape of O−C gets its own verdict" {
  expect verdict_on(star_late_by(_ => 0.0)) == :on_time
  expect verdict_on(star_late_by(i => 0.001 * i)) == :drifted
  expect verdict_on(star_late_by(i => 0.0003 * i * i)) == :changed
  expect verdict_on(star_late_by(i => 0.02 * (2.0 * i).sin())) == :scattered
}

test "one mistyped time is never taken for a change in the star" {
  late = each(0..12)
  expect verdict_on(star_late_by(i => if i == F64(late) { 0.014 } else { 0.0 })) == :stray(late + 1)
}

test "a heliocentric time that's labeled JD is found out" {
  var timed = star_timed_at(List.filled_by(12, i => 200.0 * F64(i)), error: 0.0002)
  timed.relabel(2, :jd)
  timed.relabel(4, :jd)
  expect verdict_on(timed) == :wrong_clock([2, 4])
}

test "nothing is concluded from too few timings, or over a doubtful count" {
  expect verdict_on(star_timed_at([])) == :too_few
  expect verdict_on(star_timed_at([0.0, 20.0, 40.1])) == :too_few
  expect verdict_on(star_timed_at([0.0, 0.001, 20.0, 20.001])) == :too_few
  expect verdict_on(star_timed_at([0.0, 2.0, 4.0, 20004.6], period_error: 0.0001))
    == :count_in_doubt
}

test "lateness is split between the drift and what's left" {
  late = lateness(study.of(star_timed_at([0.0, 200.0, 400.06]))) else panic("no fit")
  expect (late.row.minutes.numeral, late.drift.numeral, late.remainder.numeral)
    == ("86.4", "72.0", "14.4")
}

test "a slight bend that many timings share isn't blamed on one of them" {
  days = List.filled_by(100, i => 200.0 * F64(i) + 0.0000015 * F64(i * i))
  expect verdict_on(star_timed_at(days)) == :changed
}

test "an eclipse that's twenty minutes late isn't lost among a hundred that were on time" {
  days = List.filled_by(100, i => 40.0 * F64(i) + if i == 99 { 0.0139 } else { 0.0 })
  expect verdict_on(star_timed_at(days)) == :stray(100)
}
