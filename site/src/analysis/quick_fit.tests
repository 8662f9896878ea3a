// The claims on doubtful gaps take these two functions on trust.
import ./helpers { eccentric_star, uneven_star }
import ./study

test "the quick misfit agrees with the normal equations" {
  timings = points(study.of(uneven_star()).adopted.rows)
  expect chi_square(timings).is_near(904.013, 0.02)
  expect chi_square(timings, :parabola).is_near(19.50, 0.01)
}

test "so does the one with a shift" {
  timings = points(study.of(eccentric_star()).adopted.used_rows())
  expect chi_square(timings, :shifted_line).is_near(1042.78, 0.01)
  expect chi_square(timings, :shifted_parabola).is_near(20.013, 0.001)
}

// The margin is 9, or 9 times the best fit's χ² for each degree of freedom if that's more.
test is_ruled_out {
  10.0, 1.0, 6  => false
  10.1, 1.0, 6  => true
  65.0, 20.0, 6 => false
  65.1, 20.0, 6 => true
  0.0, 50.0, 6  => false
  9.1, 0.0, 2   => true
}
