import ../notebook/star { Star }
import ./helpers { eccentric_star, line_through, star_timed_at, uneven_star, with_secondaries }

test "the line agrees with the normal equations" {
  line = line_through(uneven_star()) else panic("no fit")
  expect line.period.numeral == "2.00003937038" and line.period_error.numeral == "0.00000354"
  expect line.epoch.printed() == "2449999.984931 HJD (UTC)"
  expect line.quality.chi_square.number.is_near(904.013, 0.02)
  expect line.time_of(whole("", 3000, "")).numeral == "2456000.103042"

  // This is 5.496 in full, and 5.494 from the three figures that its inputs are shown to.
  expect line.error_of(whole("", 3000, "")).printed() == "5.49 min"
}

test "a perfect fit keeps the uncertainty that its timings claim" {
  line = line_through(star_timed_at([0.0, 200.0, 400.0])) else panic("no fit")
  expect line.period.number == 2.0 and line.period_error.numeral == "0.00000707"
}

test "an excluded timing has no say" {
  var timed = star_timed_at([0.0, 200.1, 400.0])
  timed.toggle(2)
  expect line_through(timed)?.epoch.numeral == "2450000.000000"
}

test "one eclipse gives no period, however many people timed it" {
  expect line_through(star_timed_at([])) is none
  expect line_through(star_timed_at([2.0, 2.001, 2.002])) is none
}

test "a later prediction is never surer than an earlier one" (ahead: u16, further: u16) {
  line = line_through(uneven_star()) else panic("no fit")
  sooner = line.error_of(whole("", 2600 + Int(ahead), ""))
  later = line.error_of(whole("", 2600 + Int(ahead) + Int(further), ""))
  expect 0.0 < sooner.number <= later.number
}

test "with the phase fitted, the line and its shift agree with the normal equations" {
  line = line_through(eccentric_star()) else panic("no fit")
  expect line.period.numeral == "2.00003930178" and line.period_error.numeral == "0.00000343"
  expect line.epoch.numeral == "2449999.984961" and line.quality.freedom.numeral == "5"
  expect line.quality.chi_square.number.is_near(1042.78, 0.02)
  found = line.split?.shift else panic("no shift")
  expect [found.minutes, found.minutes_error, found.phase, found.phase_error].map(it => it.numeral)
    == ["13.8", "10", "0.35480", "0.0035"]

  (kind, cycle, time, error) = each(
    (Kind.primary, "3000", 2456000.1028666, 5.249),
    (Kind.secondary, "3000.35", 2456000.8124826, 10.963),
  )
  number = quantity.given("", cycle, :plain(""), :chosen, "")
  expect line.time_of(number, kind: kind).number.is_near(time, 0.000001)
  expect line.error_of(number, kind: kind).number.is_near(error, 0.005 * error)
}

test "the phase is only fitted with two different eclipses of each kind in use" {
  ways: List<(List<F64>, Bool)> = [
    ([0.0, 20.0, 3.0, 41.0, 60.0], true),
    ([0.0, 20.0, 3.0, 3.001, 60.0], false),
    ([0.0, 0.001, 3.0, 41.0], false),
    ([0.0, 20.0, 3.0], false),
  ]

  for (days, is_fitted) in ways {
    var timed = with_secondaries(star_timed_at(days), [3, 4])
    held = line_through(timed)
    timed.fits_phase = true
    expect (line_through(timed)?.split is not none) == is_fitted and held?.split is none
    if not is_fitted { expect line_through(timed) == held }
    timed.toggle(3)
    expect line_through(timed)?.split is none
  }
}

test "a shift is shown as finely as it's known" {
  timed = with_secondaries(star_timed_at([0.0, 1.0001, 21.0001, 22.0], error: 0.00001), [2, 3])
  found = line_through(Star { ..timed, fits_phase: true })?.split?.shift else panic("no shift")
  expect [found.minutes, found.minutes_error, found.phase, found.phase_error].map(it => it.numeral)
    == ["0.144", "0.014", "0.5000500", "0.0000050"]
}
