import ../notebook/star { Catalog, Kind, Period, PeriodError, Phase, Star, Timing, TimingError }
import ./cycles
import ./eclipses
import ./steady { Steady }
import ./study

pub const epoch = 2450000.0

// Adds a heliocentric timing at this many days after the epoch. Returns false if it's a repeat.
pub fn add_timing(
  edit subject: Star,
  day: F64,
  error: TimingError = 0.001,
  kind: Kind = :primary,
) -> Bool {
  timing = Timing { time: :julian((epoch + day).round_to(6)), error }
  subject.add("", :hjd, :timing(timing), kind: kind)
}

// A star with heliocentric timings at these numbers of days after its epoch. Their ids start at 1.
pub fn star_timed_at(
  days: [F64],
  period: Period = 2.0,
  period_error: PeriodError = 0.000001,
  error: TimingError = 0.001,
) -> Star {
  catalog = Catalog {
    right_ascension: 45.0,
    declination: 15.0,
    epoch: :julian(epoch),
    epoch_scale: :hjd,
    period,
    period_error,
  }

  var made = Star { name: "Test", catalog }
  for day in days { _ = add_timing(edit made, day, error: error) }
  made
}

// The same, but the timings with these ids are secondaries.
pub fn with_secondaries(take subject: Star, ids: [Int], phase: Phase = 0.5) -> Star {
  subject.catalog.phase = phase
  for edit it in subject.observations {
    if ids.has(it.id) { it.kind = Kind.secondary }
  }

  subject
}

// Keeps a rival that has this many more cycles than count A in each gap, and uses it.
pub fn use_slipped(edit subject: Star, extra: fn(Int) -> Int) {
  found = study.of(subject)
  counts = List.filled_by(
    found.gaps.size,
    i => max(found.gaps[i].ends.fewest(), found.gaps[i].nearest.count() + extra(i)),
  )
  subject.adopted = subject.keep_rival(found.marks_for(counts)) else panic("no room")
}

pub fn line_through(timed: Star) -> Steady? {
  ephemeris = eclipses.ephemeris(timed.catalog)
  (_, all) = eclipses.time_all(timed.observations, ephemeris.direction)
  counts = cycles.gaps(all, ephemeris).map(it => it.nearest)
  steady.fit(cycles.number(all, counts, ephemeris), ephemeris, fits_phase: timed.fits_phase)
}

// Six timings of unequal weight. The fits' tests compare with the answers of the normal equations
// and their full covariance matrix, which were worked out separately in exact fractions.
pub fn uneven_star() -> Star {
  timings: List<(F64, TimingError)> = [
    (-999.991, 0.003), (0.001, 0.001), (80.002, 0.002), (1800.012, 0.0005), (3000.035, 0.001),
    (5200.088, 0.0002),
  ]
  var made = star_timed_at([])
  for (day, error) in timings { _ = add_timing(edit made, day, error: error) }

  made
}

// The same, with three secondaries among eight timings, and their phase fitted.
pub fn eccentric_star() -> Star {
  var made = uneven_star()
  made.toggle(3)
  secondaries: List<(F64, TimingError)> = [(80.722, 0.002), (3500.761, 0.0005), (4400.784, 0.001)]
  for (day, error) in secondaries {
    _ = add_timing(edit made, day, error: error, kind: :secondary)
  }

  (made.catalog.phase, made.fits_phase) = (0.35, true)
  made
}
