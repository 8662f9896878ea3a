import random
import ../notebook/star { Star }
import ./helpers { star_timed_at, use_slipped, with_secondaries }
import ./study { Study }

type Extra = Int where -10 <= it <= 10
type FarExtra = Int where -14 <= it <= 14
type SeasonSize = Int where 2 <= it <= 6

// Two seasons of timings that are 100 cycles apart, with 20,000 cycles between the seasons. The
// catalog is far too sure of its period, by which that gap has `extra` cycles more.
fn miscounted_by(extra: Int, size: SeasonSize, error: F64, seed: u8) -> (Star, List<Int>) {
  var rng = random.new(seed)
  counts = List.filled_by(2 * size - 1, i => if i == size - 1 { 20_000 } else { 100 })
  period = 0.5 * (1.0 + F64(extra) / 20_000.0)
  days = List.filled_by(2 * size, i => period * F64(counts[..i].sum()) + error * rng.normal())
  (star_timed_at(days, period: 0.5, period_error: 0.0000005, error: error), counts)
}

// The χ² of the count in use, once each timing after this gap has been given `extra` cycles.
fn misfit_with_slip(found: Study, gap: Int, extra: Int) -> F64 {
  var points = quick_fit.points(found.adopted.used_rows())
  for edit point in points[gap + 1..] { point.cycle += F64(extra) }
  quick_fit.chi_square(points, found.doubts.shape)
}

// Far better is under a quarter of the χ², and better by three standard deviations.
fn expect_no_trusted_gap_is_beaten(found: Study) {
  freedom = max(1, found.gaps.size + 1 - found.doubts.shape.unknowns)
  for gap, count in found.adopted.whole_counts() {
    if not found.doubts.standings[gap].is_trusted { continue }
    usual = misfit_with_slip(found, gap, 0)
    for extra in max(-10, found.gaps[gap].ends.fewest() - count)..=10 {
      misfit = misfit_with_slip(found, gap, extra)
      is_beaten = misfit < usual / 4.0 and usual - misfit > 9.0 * max(1.0, misfit / F64(freedom))
      expect (gap, extra, is_beaten) == (gap, extra, false)
    }
  }
}

test "no gap is trusted while a slip of up to ten cycles fits far better, whichever count is used" (
  extra: FarExtra,
  size: SeasonSize,
  slips: [(u8, FarExtra); 2],
  seed: u8,
) {
  var subject = miscounted_by(extra, size, 0.0002, seed).0
  expect_no_trusted_gap_is_beaten(study.of(subject))
  for (place, cycles) in slips {
    use_slipped(edit subject, gap => if gap == Int(place) % (2 * size - 1) { cycles } else { 0 })
    expect_no_trusted_gap_is_beaten(study.of(subject))
  }
}

test "no gap is trusted while a slip fits far better, in a record with no order to it" (
  dates: [i16],
  extras: [Extra; 3],
) {
  var subject = star_timed_at(dates.map(it => 2.0003 * F64(it)))
  expect_no_trusted_gap_is_beaten(study.of(subject))
  use_slipped(edit subject, gap => extras.get(gap) else 0)
  expect_no_trusted_gap_is_beaten(study.of(subject))
}

test "the true count is the best one offered, for each slip of up to ten cycles" {
  (subject, counts) = miscounted_by(each(-10..=10), each(2, 3, 6), 0.0002, 0)
  expect study.of(subject).doubts.plausible == [counts]
}

// The rougher timings only show the count to within a few cycles.
test "a far slip is only settled if the ones next to it fit clearly worse" (
  extra: Extra,
  seed: u8,
) {
  var subject = miscounted_by(extra, 3, each(0.001, 0.008), seed).0
  offered = study.of(subject)
  best = offered.doubts.plausible[0]
  if offered.slips_for(best) is not [-9..=9] { return }
  subject.adopted = subject.keep_rival(offered.marks_for(best)) else panic("no room")
  found = study.of(subject)
  least = misfit_with_slip(found, 2, 0)
  is_clear =
    [-1, 1].all(side => misfit_with_slip(found, 2, side) - least > 9.0 * max(1.0, least / 4.0))
  if found.doubts.standings[2].is_trusted { expect is_clear }
}

test "no gap is trusted while a slip fits far better, among both kinds, with the phase held or fitted" (
  dates: [i16; 7],
  extras: [Extra; 3],
  fits_phase: Bool,
) {
  days = List.filled_by(7, i => 2.0003 * F64(dates[i]) + if i < 3 { 0.73 } else { 0.0 })
  var subject = Star { ..with_secondaries(star_timed_at(days), [1, 2, 3], phase: 0.35), fits_phase }
  expect_no_trusted_gap_is_beaten(study.of(subject))
  use_slipped(edit subject, gap => extras.get(gap) else 0)
  expect_no_trusted_gap_is_beaten(study.of(subject))
}

// The early season has only primaries, and the late one only secondaries.
test "a gap that only a held phase could settle is doubtful once the phase is fitted" {
  days = [0.0, 1000.0, 2000.0, 20001.0, 21001.0, 22001.0]
  var subject = with_secondaries(star_timed_at(days, period_error: 0.0001), [4, 5, 6])
  use_slipped(edit subject, gap => if gap == 2 { 1 } else { 0 })
  (subject.adopted, subject.fits_phase) = (:a, each(false, true))
  found = study.of(subject)
  expect found.doubts.standings[2] == if subject.fits_phase { :doubtful } else { :confirmed }
  expect found.rules_out(found.solutions[1]) != subject.fits_phase
}
