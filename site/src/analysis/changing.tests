import ../notebook/star { Star }
import ./helpers {
  add_timing, eccentric_star, line_through, star_timed_at, uneven_star, with_secondaries,
}

test "the parabola agrees with the normal equations" {
  curve = fit(line_through(uneven_star()) else panic("no line")) else panic("no parabola")
  cycle = quantity.whole("", 3000, "")
  expect curve.rate.printed() == "381.5 ms/yr" and curve.rate_error.printed() == "33 ms/yr"
  expect curve.significance.printed() == "11.7 σ" and curve.quality.chi_square.numeral == "19.50"
  expect curve.time_of(cycle).number.is_near(2456000.1158869, 0.0000015)
  expect curve.error_of(cycle).printed() == "1.84 min"
  (then, error) = curve.period_at(cycle)
  expect then.number.is_near(2.00007446999, 1e-10) and error.numeral == "0.00000307"
}

test "two eclipses give no parabola" {
  expect fit(line_through(star_timed_at([0.0, 0.001, 20.0])) else panic("no line")) is none
}

test "with the phase fitted, the parabola and its shift agree with the normal equations" {
  curve = fit(line_through(eccentric_star()) else panic("no line")) else panic("no parabola")
  expect curve.rate.numeral == "384.4" and curve.rate_error.numeral == "27"
  expect curve.significance.numeral == "14.3" and curve.quality.chi_square.numeral == "20.01"
  found = curve.shift else panic("no shift")
  expect [found.minutes, found.minutes_error, found.phase, found.phase_error].map(it => it.numeral)
    == ["28.2", "1.9", "0.35978", "0.00065"]
  (then, margin) = curve.period_at(quantity.whole("", 3000, ""))
  expect then.number.is_near(2.00007473397, 1e-10) and margin.numeral == "0.00000253"

  (kind, cycle, time, error) = each(
    (Kind.primary, "3000", 2456000.1159809, "1.55"),
    (Kind.secondary, "3000.35", 2456000.8355652, "2.88"),
  )
  number = quantity.given("", cycle, :plain(""), :chosen, "")
  expect curve.time_of(number, kind: kind).number.is_near(time, 0.0000015)
  expect curve.error_of(number, kind: kind).numeral == error
}

test "two pairs of eclipses with one middle can't tell a bend from a shift" {
  (last, has_fit) = each((602.0, false), (604.0, true))
  var timed = with_secondaries(star_timed_at([0.0, 201.01, 401.0, last]), [2, 3])
  expect add_timing(edit timed, 0.001, error: 0.0007)
  line = line_through(Star { ..timed, fits_phase: true }) else panic("no line")
  expect (fit(line) is not none) == has_fit
}
