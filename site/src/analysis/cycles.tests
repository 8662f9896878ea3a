import ../notebook/star { Phase, Star }
import ./helpers { add_timing, star_timed_at, use_slipped, with_secondaries }
import ./study
import ./doubt

// `slips` has the extra cycles in each gap, for a rival count.
fn rows_of(take timed: Star, slips: [Int] = []) -> List<Text> {
  if not slips.is_empty() { use_slipped(edit timed, i => slips[i]) }
  study.of(timed).adopted.rows.map(row => "{row.cycle.numeral}: {row.minutes.numeral}")
}

test "eclipses are put in order and numbered on both sides of the epoch" {
  expect rows_of(star_timed_at([20.01, -6.005, 2.0])) == ["-3: -7.2", "1: 0.0", "10: 14.4"]
  expect rows_of(star_timed_at([])).is_empty()
}

test "a slow drift is followed past half a cycle" {
  expect rows_of(star_timed_at([0.0, 200.4, 400.8, 601.2])).last() == "300: 1728.0"
}

test "a slip moves everything on the far side of its gap" {
  timed = star_timed_at([-100.0, 0.0, 100.0, 102.0])
  expect rows_of(timed, slips: [0, 1, 0]) == ["-50: 0.0", "0: 0.0", "51: -2880.0", "52: -2880.0"]
  expect rows_of(timed, slips: [1, 0, 0]) == ["-51: 2880.0", "0: 0.0", "50: 0.0", "51: 0.0"]
}

test "no slip makes a later eclipse come first" {
  expect rows_of(star_timed_at([0.0, 2.0]), slips: [-5]) == ["0: 0.0", "0: 2880.0"]
}

test "an excluded timing keeps its row, but nothing is counted through it" {
  var timed = star_timed_at([0.0, 21.0, 44.0])
  expect rows_of(timed).last() == "23: -2880.0"
  timed.toggle(2)
  expect rows_of(timed) == ["0: 0.0", "11: -1440.0", "22: 0.0"]
  timed.toggle(1)
  timed.toggle(3)
  expect rows_of(timed) == ["0: 0.0", "11: -1440.0", "22: 0.0"]
}

test "a gap's uncertainty grows with its length" {
  timed = star_timed_at([0.0, 20000.6], period_error: 0.00006)
  ephemeris = eclipses.ephemeris(timed.catalog)
  (_, all) = eclipses.time_all(timed.observations, ephemeris.direction)

  // The period's share is 0.3 cycles, and the allowance for wandering 0.1.
  expect gaps(all, ephemeris).map(it => "{it.span.numeral} ± {it.spread.numeral}")
    == ["10000.300 ± 0.32"]
}

test "a gap's uncertainty allows for the timing at each end" {
  var timed = star_timed_at([0.0], error: 0.3)
  expect add_timing(edit timed, 2.0, error: 0.4)
  expect study.of(timed).gaps.map(it => it.spread.numeral) == ["0.25"]
}

// The light is 0.0057 days early then, so the timing that was read on Earth is really the later.
test "eclipses are put in order by their times at the Sun" {
  var timed = star_timed_at([1492.5, 1492.502])
  timed.relabel(1, :jd)
  expect study.of(timed).adopted.rows.map(it => it.eclipse.id) == [2, 1]
}

fn counts_of(subject: Star) -> List<Text> {
  found = study.of(subject)
  List.filled_by(
    found.gaps.size,
    i => found.gaps[i].counted_as(found.adopted.counts[i], found.ephemeris).numeral,
  )
}

test "a secondary's cycle number is a whole number plus the phase, on either side of the epoch" {
  timed = with_secondaries(star_timed_at([-3.3, -1.29, 2.0, 10000.7]), [1, 2, 4], phase: 0.35)
  expect rows_of(timed) == ["-1.65: 0.0", "-0.65: 14.4", "1: 0.0", "5000.35: 0.0"]
  expect counts_of(timed) == ["1", "1.65", "4999.35"]
  expect study.of(timed).doubts.standings.all(it => it == :firm)
  expect study.of(timed).epoch_gap is some(gap) and not doubt.is_off_beat(gap)
}

test "an excluded timing takes the nearest cycle of its own kind" {
  var timed = with_secondaries(star_timed_at([0.0, 1.8, 21.8, 22.0]), [2, 3], phase: 0.9)
  for id in each([2, 4].list(), [1, 3].list(), [1, 2, 3, 4].list()) { timed.toggle(id) }
  expect rows_of(timed) == ["0: 0.0", "0.9: 0.0", "10.9: 0.0", "11: 0.0"]
}

test "a gap isn't counted below zero, even if that would be nearer" {
  expect counts_of(with_secondaries(star_timed_at([0.0, 0.02]), [2], phase: 0.9)) == ["0.9"]
  expect counts_of(with_secondaries(star_timed_at([0.0, 0.02]), [1], phase: 0.1)) == ["0.9"]
}

type Step = Int where 1 <= it <= 500

test "each gap takes the nearest count that its kinds allow, and its standing is measured from that" (
  steps: [(Step, Bool); 4],
  phase: Phase,
) {
  days = List.filled_by(4, i => 0.014 * F64(steps[..i + 1].sum(it => Int(it.0))))
  found = study.of(
    with_secondaries(star_timed_at(days), [1, 2, 3, 4].filter(id => steps[id - 1].1), phase: phase)
  )
  phases = steps.map(it => if it.1 { F64(phase) } else { 0.0 })
  for i, gap in found.gaps {
    length = (days[i + 1] - days[i]) / 2.0
    allowed = List.filled_by(8, n => F64(n - 2) + phases[i + 1] - phases[i]).filter(it => it >= 0.0)
    miss = allowed.map(it => (it - length).abs()).min() else panic("none is allowed")
    count = gap.counted_as(found.adopted.counts[i], found.ephemeris).number
    expect allowed.any(it => it.is_near(count, 1e-11))
      and (count - length).abs().is_near(miss, 1e-9)
    expect count.is_near(
      found.adopted.rows[i + 1].cycle.number - found.adopted.rows[i].cycle.number,
      1e-10,
    )
    if not miss.is_near(0.2, 1e-9) {
      expect (found.doubts.standings[i] == :off_beat) == (miss > 0.2)
    }
  }
}
