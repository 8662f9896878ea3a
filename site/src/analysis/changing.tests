import ./helpers { line_through, star_timed_at, uneven_star }

test "the parabola agrees with the normal equations" {
  curve = fit(line_through(uneven_star()) else panic("no line")) else panic("no parabola")
  cycle = quantity.whole("", 3000, "")
  expect curve.rate.printed() == "381.5 ms/yr" and curve.rate_error.printed() == "33 ms/yr"
  expect curve.significance.printed() == "11.7 σ" and curve.quality.chi_square.numeral == "19.50"
  expect curve.time_of(cycle).number.is_near(2456000.1158869, 0.0000015)
  expect curve.error_of(cycle).printed() == "1.84 min"
  (then, error) = curve.period_at(cycle)
  expect then.number.is_near(2.00007446999, 1e-10) and error.numeral == "0.00000307"
}

test "two eclipses give no parabola" {
  expect fit(line_through(star_timed_at([0.0, 0.001, 20.0])) else panic("no line")) is none
}
