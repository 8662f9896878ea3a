import ../notebook/star { Star, Timing }
import ./helpers { epoch, star_timed_at, use_slipped }
import ./study

// `slips` has the extra cycles in each gap, for a rival count.
fn rows_of(take timed: Star, slips: [Int] = []) -> List<Text> {
  if not slips.is_empty() { use_slipped(edit timed, i => slips[i]) }
  study.of(timed).adopted.rows.map(row => "{row.cycle.numeral}: {row.minutes.numeral}")
}

test "eclipses are put in order and numbered on both sides of the epoch" {
  expect rows_of(star_timed_at([20.01, -6.005, 2.0])) == ["-3: -7.2", "1: 0.0", "10: 14.4"]
  expect rows_of(star_timed_at([])).is_empty()
}

test "a slow drift is followed past half a cycle" {
  expect rows_of(star_timed_at([0.0, 200.4, 400.8, 601.2])).last() == "300: 1728.0"
}

test "a slip moves everything on the far side of its gap" {
  timed = star_timed_at([-100.0, 0.0, 100.0, 102.0])
  expect rows_of(timed, slips: [0, 1, 0]) == ["-50: 0.0", "0: 0.0", "51: -2880.0", "52: -2880.0"]
  expect rows_of(timed, slips: [1, 0, 0]) == ["-51: 2880.0", "0: 0.0", "50: 0.0", "51: 0.0"]
}

test "no slip makes a later eclipse come first" {
  expect rows_of(star_timed_at([0.0, 2.0]), slips: [-5]) == ["0: 0.0", "0: 2880.0"]
}

test "an excluded timing keeps its row, but nothing is counted through it" {
  var timed = star_timed_at([0.0, 21.0, 44.0])
  expect rows_of(timed).last() == "23: -2880.0"
  timed.toggle(2)
  expect rows_of(timed) == ["0: 0.0", "11: -1440.0", "22: 0.0"]
  timed.toggle(1)
  timed.toggle(3)
  expect rows_of(timed) == ["0: 0.0", "11: -1440.0", "22: 0.0"]
}

test "a gap's uncertainty grows with its length" {
  timed = star_timed_at([0.0, 20000.6], period_error: 0.00006)
  ephemeris = eclipses.ephemeris(timed.catalog)
  (_, all) = eclipses.time_all(timed.observations, ephemeris.direction)

  // The period's share is 0.3 cycles, and the allowance for wandering 0.1.
  expect gaps(all, ephemeris).map(it => "{it.span.numeral} ± {it.spread.numeral}")
    == ["10000.300 ± 0.32"]
}

test "a gap's uncertainty allows for the timing at each end" {
  var timed = star_timed_at([0.0], error: 0.3)
  expect timed.add("", :hjd, :timing(Timing { time: :julian(epoch + 2.0), error: 0.4 }))
  expect study.of(timed).gaps.map(it => it.spread.numeral) == ["0.25"]
}

// The light is 0.0057 days early then, so the timing that was read on Earth is really the later.
test "eclipses are put in order by their times at the Sun" {
  var timed = star_timed_at([1492.5, 1492.502])
  timed.relabel(1, :jd)
  expect study.of(timed).adopted.rows.map(it => it.eclipse.id) == [2, 1]
}
