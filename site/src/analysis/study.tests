import ./doubt { Standing }
import ./helpers { star_timed_at }

fn standings(subject: Star) -> List<Standing> { of(subject).doubts.standings }

test "a short gap is firm, and a long one is doubtful" {
  timed = star_timed_at([0.0, 10.0, 20010.6], period_error: 0.00006)
  expect standings(timed) == [:firm, :doubtful]
  expect of(timed).doubts.plausible == [[5, 10000], [5, 10001]]
}

test "a long run of timings settles a gap that the catalog can't" {
  timed = star_timed_at([0.0, 1000.03, 2000.06, 22000.66], period_error: 0.00006)
  expect standings(timed) == [:firm, :firm, :confirmed]
}

test "gaps that can only slip together are doubtful too" {
  timed = star_timed_at([0.0, 20000.0, 40000.0], period_error: 0.0001)
  expect standings(timed) == [:doubtful, :doubtful]
  expect of(timed).doubts.plausible == [[10000, 10000], [9999, 9999], [10001, 10001]]
}

test "an overconfident catalog doesn't hide a slip that fits far better" {
  // The true period is 2.0002 days, so the long gap has 10,000 cycles and not 10,001.
  var timed = star_timed_at([0.0, 200.02, 400.04, 20402.04, 20602.06])
  expect standings(timed) == [:firm, :firm, :doubtful, :firm]

  timed.adopted = timed.keep_rival(of(timed).slips_for([100, 100, 10000, 100])) else panic("full")
  found = of(timed)
  expect found.doubts.standings == [:firm, :firm, :confirmed, :firm]
  expect found.adopted.line?.period.numeral == "2.00020000000"
  expect found.solutions.map(it => found.rules_out(it)) == [true, false]
  expect found.letter_of([100, 100, 10000, 100]) == :b
}

test "a search that stops short settles nothing" {
  timed = star_timed_at([0.0, 2.0, 22.0, 202.0, 2002.0, 20002.0], period_error: 0.05)
  expect standings(timed) == [:firm, :firm, :doubtful, :doubtful, :doubtful]
}

test "a secondary eclipse is called out" {
  expect standings(star_timed_at([0.0, 20.0, 41.0])) == [:firm, :off_beat]
}

test "a star with no gaps has no doubts" {
  expect standings(star_timed_at([])).is_empty() and standings(star_timed_at([2.0])).is_empty()
}
