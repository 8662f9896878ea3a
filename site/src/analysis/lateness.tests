import ../notebook/star { Star }
import ./helpers { star_timed_at, with_secondaries }

test "lateness is split between the drift and what's left" {
  late = of(study.of(star_timed_at([0.0, 200.0, 400.06]))) else panic("no fit")
  expect (late.row.minutes.numeral, late.drift.numeral, late.remainder.numeral)
    == ("86.4", "72.0", "14.4")
}

test "a late secondary's lateness is split between the drift, the shift and what's left" {
  days = List.filled_by(12, i => 200.001 * F64(i) + if i is 2 | 11 { 1.01 } else { 0.0 })
  subject = Star { ..with_secondaries(star_timed_at(days), [3, 12]), fits_phase: true }
  late = of(study.of(subject)) else panic("no fit")
  expect (
    late.row.minutes.numeral,
    late.drift.numeral,
    late.shift?.minutes.numeral,
    late.remainder.numeral,
  ) == ("30.2", "15.8", "14.4", "0.0")
}
