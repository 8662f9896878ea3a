import ../notebook/star { TimingError }

type Count = Int where 0 <= it <= 3000
type Step { count: Count, lateness: i8, error: TimingError, is_secondary: Bool = false }

fn expect_as_from_scratch(steps: [Step], first_cycle: Int, shape: Shape) {
  var points = [Point { cycle: F64(first_cycle), time: 0.0, weight: 1e6 }].list()
  var counts = List<Int>()
  for step in steps {
    // After a secondary, the next primary is in a later orbit.
    is_back = points[points.size - 1].phase > 0.0 and not step.is_secondary
    counts.push(step.count + if is_back { 1 } else { 0 })
    phase = if step.is_secondary { 0.35 } else { 0.0 }
    time = 0.7 * (F64(counts.sum()) + phase) + 0.001 * F64(step.lateness)
    points.push(Point { cycle: 0.0, time, weight: step.error.powi(-2), phase })
  }

  // A shift is only fitted if both kinds are there.
  if shape.has_shift and steps.all(it => not it.is_secondary) { return }
  found = of(counts, points, shape)
  expect found.size == steps.sum(it => 10 + min(10, it.count))
  for slip in found {
    wanted = quick_fit.chi_square(quick_fit.recounted(points, slip.applied_to(counts)), shape)
    expect slip.misfit.is_near(wanted, 0.01 + 1e-6 * wanted)
  }
}

test "each slip has the χ² that fitting it from scratch gives" (
  steps: [Step],
  first_cycle: i16,
  shape: Shape,
) {
  expect_as_from_scratch(steps, first_cycle, shape)
}

test "no digits are lost for very sharp timings that are far from the epoch" {
  sharp = Step { count: 1, lateness: 0, error: 0.000001 }
  steps = [
    sharp,
    Step { ..sharp, count: 0, lateness: -1 },
    Step { count: 0, lateness: 0, error: 0.8 },
  ]
  expect_as_from_scratch(steps, -2173, :parabola)
}

// With one cycle more in the last gap, the primaries and the secondaries have the same middle.
test "a slip that makes a bend look like a shift fits no better for it" {
  points = [(0.0, 0.0, 0.0), (7.5, 7.51, 0.5), (20.5, 20.53, 0.5), (27.0, 28.0, 0.0)].map(
    ((cycle, time, phase)) => Point { cycle, time, weight: 1e6 / (1.1 + cycle), phase }
  )
  slip = of([7, 13, 7], points, :shifted_parabola)
      .first_where(it => (it.position, it.extra) == (2, 1))
    else panic("not tried")
  slipped = quick_fit.recounted(points, [7, 13, 8])
  wanted = quick_fit.chi_square(slipped, :shifted_line)
  expect wanted > 1.0 and slip.misfit.is_near(wanted, 1e-6)
  expect quick_fit.chi_square(slipped, :shifted_parabola).is_near(wanted, 1e-6)
}
