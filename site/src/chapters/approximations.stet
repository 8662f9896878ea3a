// The appendix: what the workbench takes for granted.
import ../parts/contents { Heading }

table Topic | title: Str {
  working   | "The working"
  clocks    | "Clocks"
  light     | "Light travel time"
  mirror    | "Mid-eclipse"
  nights    | "Which nights are timed"
  cycles    | "Cycle counts"
  fits      | "Periods"
  secondary | "Secondary eclipses"
  verdict   | "The verdict"
  coming    | "Predictions"
  lessons   | "The teaching stars"
}

pub view Approximations() {
  <Heading of={:approximations}>
    "The workbench is meant for timings that are good to some tens of seconds. "
    "Here is everything that it takes for granted."
  </Heading>
  for topic in Topic.all {
    <h2>{topic.title}</h2>
    <p>{statement(topic)}</p>
  }
}

fn statement(topic: Topic) -> Str {
  match topic {
    :working => """
      Each step is rounded as it's shown, and the next step uses just those digits. So a calculator
      gets the same answer, apart from a tie in the last digit. Digits in gray are finer than the
      uncertainty, and are only there to keep rounding out of later steps. Angles are in degrees,
      and each ± is one standard deviation.
      """
    :clocks => """
      Periods are fitted in HJD (UTC), as most archives are. UTC has had 27 leap seconds since 1972,
      and those stay in, so don't trust a bend of under a minute. A BJD (TDB) is moved to UTC by the
      table of leap seconds, taking 1972's value for any earlier date. The barycenter is treated as
      the Sun, which is wrong by up to 5 s.
      """
    :light => """
      The Earth follows a fixed ellipse, by the Astronomical Almanac's short formulas. That's good to
      about 0.2 s around the present. The star is infinitely far off, and doesn't move. A night of
      readings is corrected once, at its mid-eclipse.
      """
    :mirror => """
      This is Kwee and van Woerden's method of 1956, run twice so that the trial mirrors are
      centered. The eclipse is assumed to be symmetric, and needs five readings on each side. All
      pairs count equally, but those that fall in a long gap, or far outside the eclipse, are left
      out. A gap is long if it's over four times the average spacing, and over two and a half times
      the usual pause between bursts of frames. Of a burst, it's mostly the first and last frames
      that count. Spots, haze and drifting comparison stars make the real error larger than the
      stated one, which is never less than rounding to the readings' last decimal place would give.
      If a night has two dips of like size, the deeper is timed.
      """
    :nights => """
      A night is timed only if its fall and its rise are both over four times its scatter, or six
      times if it has over 50 readings. The scatter is the average distance of a reading from the line
      between its neighbors, over the whole night or around the dip, whichever is larger. The fall and
      the rise are measured on the median of each three readings in a row, so one reading alone is
      never an eclipse, and nor is a step of one in the last digit. A lone reading that's off by over
      two thirds of the night's range is left out, and named. The rule can't tell an eclipse from a
      cloud that dims two readings or more. About one night of pure noise in a thousand gets through,
      or one in a hundred if part of it is much noisier. A real eclipse that's fainter than this is
      refused.
      """
    :cycles => """
      A gap is counted in whole cycles, give or take the entered phase if just one of its ends is a
      secondary. It's firm if no second count is within three standard deviations, allowing for the
      period to wander by one part in 100,000. Every starting period in that range is tried, and so
      is a slip of up to ten cycles in each gap. One that cuts χ² to a quarter, and rules out the
      count in use, makes its gap doubtful even if the starting period forbids it. Larger slips
      aren't tried. A count is ruled out if a steady period's χ² is worse than the best by 9, or by
      more if the best fits poorly too. If no count fits a steady period, and a changing one cuts χ²
      to a quarter, they're compared by that instead. With four to six timings, a count that's among
      the best by either stays in the running. A rival keeps the cycles that it counted between the
      timings it was made from. Any other timing takes the nearest cycle by that rival's own period.
      """
    :fits => """
      Both fits are by weighted least squares, with each timing's error independent of the others'.
      A changing period changes at an even rate. Sudden jumps, and the wobble from a third star,
      aren't modeled, and part of either can pass for a parabola.
      """
    :secondary => """
      Each timing is of the kind that you gave it, and the epoch is a primary's. A held phase is taken
      as exact. A fitted one is a single shift that all the secondaries share, so an orbit that turns
      over the years isn't modeled. Fitting it needs two different eclipses of each kind in use, and
      cycle numbers keep the entered phase. If you change a timing's kind, a rival acts as if it had
      been made without that timing. The advice assumes that you can tell the two kinds apart.
      """
    :verdict => """
      A model fits if the timings scatter about it by no more than twice their uncertainties. The
      star is said to have changed if a parabola fits, with a bend of three standard deviations, and
      nothing duller will do: a doubtful count, up to eight mislabeled clocks, or one stray timing.
      A held phase is tried as a fitted one too, and the secondaries are said to be displaced if
      that does better with a shift of over three standard deviations. However many timings there
      are, a star isn't called steady while one of them is five standard deviations from the line
      through the others. If leaving out one timing lets a steady period fit, no other's clock is
      blamed. Its own is blamed only if changing that brings it within three standard deviations of
      that line.
      """
    :coming => """
      An uncertainty holds only if the model and the count are right. An eclipse settles a count if
      every two rivals differ by five standard deviations, for a timing as good as your latest. It
      can be watched if, at mid-eclipse, the star is 20° up and the Sun 12° down. It's recommended
      if that's so by every count in the running, or by at least one if the stretch has no such
      eclipse. Altitudes ignore refraction and precession, and are good to about a degree.
      """
    :lessons => """
      All five are invented, along with their observations. They're named for constellations that are
      no longer in use: the Cat, the Owl, the Reindeer, the Wasp and the Quadrant.
      """
  }
}
