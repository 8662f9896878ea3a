import ./helpers { line_through, star_timed_at, uneven_star }

test "the line agrees with the normal equations" {
  line = line_through(uneven_star()) else panic("no fit")
  expect line.period.numeral == "2.00003937038" and line.period_error.numeral == "0.00000354"
  expect line.epoch.printed() == "2449999.984931 HJD (UTC)"
  expect line.quality.chi_square.number.is_near(904.013, 0.02)
  expect line.time_of(whole("", 3000, "")).numeral == "2456000.103042"

  // This is 5.496 in full, and 5.494 from the three figures that its inputs are shown to.
  expect line.error_of(whole("", 3000, "")).printed() == "5.49 min"
}

test "a perfect fit keeps the uncertainty that its timings claim" {
  line = line_through(star_timed_at([0.0, 200.0, 400.0])) else panic("no fit")
  expect line.period.number == 2.0 and line.period_error.numeral == "0.00000707"
}

test "an excluded timing has no say" {
  var timed = star_timed_at([0.0, 200.1, 400.0])
  timed.toggle(2)
  expect line_through(timed)?.epoch.numeral == "2450000.000000"
}

test "one eclipse gives no period, however many people timed it" {
  expect line_through(star_timed_at([])) is none
  expect line_through(star_timed_at([2.0, 2.001, 2.002])) is none
}

test "a later prediction is never surer than an earlier one" (ahead: u16, further: u16) {
  line = line_through(uneven_star()) else panic("no fit")
  sooner = line.error_of(whole("", 2600 + Int(ahead), ""))
  later = line.error_of(whole("", 2600 + Int(ahead) + Int(further), ""))
  expect 0.0 < sooner.number <= later.number
}
