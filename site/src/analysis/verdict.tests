import random
import ../notebook/star { Star, TimingError }
import ./helpers { star_timed_at, with_secondaries }

// Twelve timings, 100 cycles apart, each late by this many days.
fn star_late_by(days: fn(F64) -> F64) -> Star {
  star_timed_at(List.filled_by(12, i => 200.0 * F64(i) + days(F64(i))))
}

fn verdict_on(subject: Star) -> Verdict { reach(study.of(subject)) }

test "each shape of O−C gets its own verdict" {
  expect verdict_on(star_late_by(_ => 0.0)) == :on_time
  expect verdict_on(star_late_by(i => 0.001 * i)) == :drifted
  expect verdict_on(star_late_by(i => 0.0003 * i * i)) == :changed
  expect verdict_on(star_late_by(i => 0.02 * (2.0 * i).sin())) == :scattered
}

test "one mistyped time is never taken for a change in the star" {
  late = each(0..12)
  expect verdict_on(star_late_by(i => if i == F64(late) { 0.014 } else { 0.0 })) == :stray(late + 1)
}

test "a heliocentric time that's labeled JD is found out" {
  var timed = star_timed_at(List.filled_by(12, i => 200.0 * F64(i)), error: 0.0002)
  timed.relabel(2, :jd)
  timed.relabel(4, :jd)
  expect verdict_on(timed) == :wrong_clock([2, 4])
}

test "nothing is concluded from too few timings, or over a doubtful count" {
  expect verdict_on(star_timed_at([])) == :too_few
  expect verdict_on(star_timed_at([0.0, 20.0, 40.1])) == :too_few
  expect verdict_on(star_timed_at([0.0, 0.001, 20.0, 20.001])) == :too_few
  expect verdict_on(star_timed_at([0.0, 2.0, 4.0, 20004.6], period_error: 0.0001))
    == :count_in_doubt
}

test "a slight bend that many timings share isn't blamed on one of them" {
  days = List.filled_by(100, i => 200.0 * F64(i) + 0.0000015 * F64(i * i))
  expect verdict_on(star_timed_at(days)) == :changed
}

test "an eclipse that's twenty minutes late isn't lost among a hundred that were on time" {
  days = List.filled_by(100, i => 40.0 * F64(i) + if i == 99 { 0.0139 } else { 0.0 })
  expect verdict_on(star_timed_at(days)) == :stray(100)
}

type Count = Int where 12 <= it <= 400

// A steady star whose timings claim 0.001 days, and really scatter by `scatter`. Those at the
// positions in `late` are half an hour late.
fn with_blunders(count: Count, scatter: F64, late: [Int], seed: Int) -> Star {
  var rng = random.new(seed)
  star_timed_at(List.filled_by(count, i => {
    40.0 * F64(i) + scatter * rng.normal() + if late.has(i) { 0.021 } else { 0.0 }
  }))
}

test "a blunder is named in a record of any length, if the star is steady without it" (
  count: Count,
  place: u8,
  is_rough: Bool,
  seed: u8,
) {
  late = Int(place) % count
  var subject = with_blunders(count, if is_rough { 0.0016 } else { 0.001 }, [late], seed)
  with_it = verdict_on(subject)
  subject.toggle(late + 1)
  if verdict_on(subject) is :on_time | :drifted { expect with_it == :stray(late + 1) }
}

test "two blunders are never passed over, or put down to one" (count: Count, place: u8, seed: u8) {
  first = Int(place) % (count - 1)
  var subject = with_blunders(count, 0.001, [first, first + 1], seed)
  with_them = verdict_on(subject)
  for id in [first + 1, first + 2] { subject.toggle(id) }

  // Noise alone gives one star in some hundreds a bend of three standard deviations.
  if verdict_on(subject) is :on_time | :drifted { expect with_them == :scattered }
}

// The light is 8 minutes early on day 400, which is 12 times these timings' uncertainty.
test "a wrong clock is named in a record of any length" (count: Count) {
  var timed = star_timed_at(List.filled_by(count, i => 40.0 * F64(i)), error: 0.00045)
  timed.relabel(11, :jd)
  expect verdict_on(timed) == :wrong_clock([11])
}

test "two blunders at one end of a long record aren't a change, and one doesn't hide a change" {
  expect verdict_on(with_blunders(286, 0.001, [1, 2], 0)) == :scattered
  days =
    List.filled_by(200, i => 40.0 * F64(i) + 1e-5 * F64(i * i) + if i == 70 { 0.014 } else { 0.0 })
  expect verdict_on(star_timed_at(days)) == :changed
}

type Position = Int where 0 <= it < 200

// Without its blunder, this star's bend stands at 17 standard deviations.
test "a blunder doesn't hide a change that's smaller than itself" (late: Position, seed: u8) {
  var rng = random.new(seed)
  days = List.filled_by(200, i => {
    40.0 * F64(i) + 4e-7 * F64(i * i) + 0.001 * rng.normal() + if i == late { 0.018 } else { 0.0 }
  })

  expect verdict_on(star_timed_at(days)) == :changed
}

// The same twelve, but those with these ids are secondaries that come `shift` days after phase 0.5.
fn eccentric(ids: [Int], shift: F64, days: fn(F64) -> F64) -> Star {
  timed =
    star_late_by(i => days(i) + if ids.any(id => F64(id - 1) == i) { 1.0 + shift } else { 0.0 })
  with_secondaries(timed, ids)
}

fn fitted(subject: Star) -> Star { Star { ..subject, fits_phase: true } }

test "with the phase fitted, each shape of O−C gets its own verdict, whatever the shift" {
  (ids, shift) = (each([2, 5, 6, 9].list(), [10, 11, 12].list()), each(0.0, 0.05))
  expect verdict_on(fitted(eccentric(ids, shift, _ => 0.0))) == :on_time
  expect verdict_on(fitted(eccentric(ids, shift, i => 0.001 * i))) == :drifted
  expect verdict_on(fitted(eccentric(ids, shift, i => 0.0005 * i * i))) == :changed
  expect verdict_on(fitted(eccentric(ids, shift, i => 0.02 * (2.0 * i).sin()))) == :scattered
  late = each(4, 10)
  expect verdict_on(fitted(eccentric(ids, shift, i => if i == F64(late) { 0.014 } else { 0.0 })))
    == :stray(late + 1)
}

test "a wrong clock is found out among displaced secondaries" {
  days = List.filled_by(12, i => 200.0 * F64(i) + if i % 3 == 0 { 1.03 } else { 0.0 })
  var timed = fitted(with_secondaries(star_timed_at(days, error: 0.0002), [1, 4, 7, 10]))
  timed.relabel(4, :jd)
  expect verdict_on(timed) == :wrong_clock([4])
}

test "of the only two secondaries, it's the one that's far from the entered phase that's the stray" {
  late = each(3, 8)
  subject = fitted(eccentric([4, 9], 0.0, i => if i == F64(late) { 0.02 } else { 0.0 }))
  expect verdict_on(subject) == :stray(late + 1)
}

test "a fitted phase takes one more timing to test the period" {
  four = with_secondaries(star_timed_at([0.0, 21.0, 61.0, 100.0]), [2, 3])
  five = with_secondaries(star_timed_at([0.0, 21.0, 61.0, 100.0, 120.0]), [2, 3])
  expect [four, fitted(four), fitted(five)].map(verdict_on) == [:on_time, :too_few, :on_time]
}

test "a displacement is told from a change, and doesn't hide one" {
  (middle, spread) = ([5, 6, 7, 8], [2, 5, 8, 11])
  expect verdict_on(eccentric(middle, 0.005, _ => 0.0)) == :displaced(:steady)
  expect verdict_on(eccentric(spread, -0.02, i => 0.001 * i)) == :displaced(:steady)
  expect verdict_on(eccentric(spread, 0.02, i => 0.0003 * i * i)) == :displaced(:changing)
  expect verdict_on(eccentric(spread, 0.003, i => 0.0003 * i * i)) == :changed
  expect verdict_on(eccentric(spread, 0.02, i => 0.02 * (2.0 * i).sin())) == :scattered
  expect verdict_on(eccentric(spread, 0.002, _ => 0.0)) == :on_time
  expect verdict_on(eccentric([5], 0.02, _ => 0.0)) == :stray(5)
}

test "a shift isn't blamed if fitting it would leave the count in doubt" {
  (period_error, wanted) = each((0.000001, Verdict.displaced(:steady)), (0.0001, Verdict.scattered))
  days = [0.0, 1000.0, 2000.0, 3000.0, 20001.05, 21001.05, 22001.05, 23001.05]
  held = verdict_on(with_secondaries(star_timed_at(days, period_error: period_error), [5, 6, 7, 8]))
  expect held == wanted
}

type Tenths = Int where -100 <= it <= 100

test "the secondaries are displaced just when fitting their phase would show it" (
  shift: Tenths,
  bend: Tenths,
  seed: u8,
) {
  var rng = random.new(seed)
  noise = List.filled_by(12, _ => 0.001 * rng.normal())
  subject = eccentric(
    [4, 6, 7, 9],
    0.0001 * F64(shift),
    i => 0.000003 * F64(bend) * i * i + noise[i.to_int_clamped()],
  )
  trial = study.of(fitted(subject))
  (held, then) = (judge(study.of(subject).adopted, trial.ephemeris), reach(trial))
  is_better = (held is :changed | :scattered and then is :on_time | :drifted)
    or (held == :scattered and then == :changed)
  found = then.model().shift_in(trial.adopted) else panic("no shift")
  is_shifted = found.days.number.abs() > 3.0 * found.days_error.number
  expect verdict_on(subject)
    == if is_better and is_shifted { :displaced(then.model()) } else { held }
}

// Timings every 100 days from HJD 2458500, and then one more.
fn on_time_until(count: Int, last: F64, error: TimingError) -> Star {
  days = List.filled_by(count, i => 8500.0 + 100.0 * F64(i)) + [last - helpers.epoch]
  star_timed_at(days, period_error: 0.00001, error: error)
}

test "one late eclipse isn't blamed on the clocks of timings that were on time" {
  expect verdict_on(on_time_until(29, 2461400.014, 0.0025)) == :stray(30)
}

test "a late timing's own clock is blamed only if changing it would bring the timing into line" {
  cases: List<(F64, TimingError, Verdict)> = [
    (2461360.0083, 0.002, :stray(29)),
    (2461360.0083, 0.0015, :stray(29)),
    (2461360.0, 0.001, :wrong_clock([29])),
  ]

  (last, error, wanted) = cases[each(0..3)]
  var subject = on_time_until(28, last, error)
  subject.relabel(29, :jd)
  expect verdict_on(subject) == wanted
}

test "three clocks that really slipped are all named" {
  var subject = on_time_until(28, 2461300.0, 0.0005)
  for id in [4, 15, 26] { subject.relabel(id, :jd) }
  expect verdict_on(subject) == :wrong_clock([4, 15, 26])
}

fn blamed_by(conclusion: Verdict) -> List<Int> {
  match conclusion {
    :wrong_clock(ids) => ids
    :stray(id) => [id]
    else => []
  }
}

// How many standard deviations a timing is from what the others predict, by the worked fit.
fn deviations_out(take subject: Star, id: Int) -> F64 {
  subject.toggle(id)
  solution = study.of(subject).adopted
  row = solution.rows.first_where(it => it.eclipse.id == id) else panic("no such timing")
  (time, minutes) = Model.steady.predict(solution, row.cycle, row.eclipse.kind) else panic("no fit")
  spread = (row.eclipse.error.number.powi(2) + (minutes.number / 1440.0).powi(2)).sqrt()
  (row.eclipse.at_sun.number - time.number).abs() / spread
}

// Draws a steady star whose timings are each within their uncertainty, but for one that's up to
// twelve times that late or early. Returns it, with the id of that one.
fn with_one_bad(seed: Int) -> (Star, Int) {
  var rng = random.new(seed)
  (count, error) = (12 + rng.below(30), 0.0005 * F64(1 + rng.below(6)))
  bad = if rng.below(2) == 0 { count - 1 } else { rng.below(count) }
  days = List.filled_by(count, i => {
    reach = if i == bad { 12.0 } else { 1.0 }
    100.0 * F64(i) + 2.0 * F64(rng.below(50)) + reach * error * (2.0 * rng.float() - 1.0)
  })

  var subject = star_timed_at(days, error: TimingError.of(error) else panic("too large"))
  if rng.below(2) == 0 { subject.relabel(bad + 1, :jd) }
  (subject, bad + 1)
}

test "no good timing is blamed for a bad one, whose clock is blamed just if that mends it" {
  set_time_limit(120s)
  var clocks = 0, strays = 0
  for seed in 0..600 {
    (subject, bad) = with_one_bad(seed)
    conclusion = verdict_on(subject)
    if blamed_by(conclusion).is_empty() { continue }
    expect (seed, blamed_by(conclusion)) == (seed, [bad])

    var advised = subject
    advised.relabel(bad, if subject.observations[bad - 1].scale == :jd { :hjd } else { :jd })
    is_mended = verdict_on(advised) is :on_time | :drifted
    out = deviations_out(advised, bad)

    // The worked uncertainties are rounded, so they can't decide at just three.
    if conclusion is :wrong_clock(_) {
      expect (seed, is_mended and out < 3.01) == (seed, true)
      clocks += 1
    } else {
      expect (seed, is_mended and out < 2.99) == (seed, false)
      strays += 1
    }
  }

  expect clocks > 20 and strays > 100
}

test "of two timings that only check each other, the one whose clock would mend it is blamed" {
  slipped = each(5, 6)
  var subject = star_timed_at([0.0, 2.0, 4.0, 6.0, 382.0, 384.0], error: 0.0005)
  subject.relabel(slipped, :jd)
  expect verdict_on(subject) == :wrong_clock([slipped])
}

test "of the only two secondaries, a good one's clock isn't changed to match a late one" {
  late = each(3, 8)
  for thousandths in [-11, -10, -9, 9, 10, 11] {
    days = 0.001 * F64(thousandths)
    subject = fitted(eccentric([4, 9], 0.0, i => if i == F64(late) { days } else { 0.0 }))
    expect blamed_by(verdict_on(subject)) == [late + 1]
  }
}
