import ../notebook/star { Catalog, Period, PeriodError, Star, Timing, TimingError }

pub const epoch = 2450000.0

// A star with heliocentric timings at these numbers of days after its epoch. Their ids start at 1.
pub fn star_timed_at(
  days: [F64],
  period: Period = 2.0,
  period_error: PeriodError = 0.000001,
  error: TimingError = 0.001,
) -> Star {
  catalog = Catalog {
    right_ascension: 45.0,
    declination: 15.0,
    epoch: :julian(epoch),
    epoch_scale: :hjd,
    period,
    period_error,
  }

  var made = Star { name: "Test", catalog }
  for day in days {
    _ = made.add("", :hjd, :timing(Timing { time: :julian((epoch + day).round_to(6)), error }))
  }

  made
}
