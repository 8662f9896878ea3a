// Predicts eclipses, and finds those that would best tell rival counts apart.
import ../notebook/star { Kind, Letter }
import ../sky/correction
import ../sky/horizon { Site, Sky }
import ../working/quantity { Quantity, recipe, whole, work }
import ./cycles
import ./shift { Shift }
import ./study { Solution, Study }

pub table Model | label: Str {
  steady        | "Steady period"
  changing      | "Changing period"
}

// The kinds of eclipse to predict.
pub table Shown | label: Str    | only: Kind? {
  primaries     | "Primaries"   | :primary
  secondaries   | "Secondaries" | :secondary
  both          | "Both kinds"  | none
}

pub fn Shown.has(self, kind: Kind) -> Bool { @only is none or @only == kind }

fn Shown.kinds(self) -> List<Kind> { Kind.all.filter(it => @has(it)) }

// `orbit` is the whole part of `cycle`. `error` is in minutes. There's a `sky` if the observer has
// given a site.
pub type Prediction {
  pub readonly letter: Letter,
  pub readonly kind: Kind,
  pub readonly orbit: Int,
  pub readonly cycle: Quantity,
  pub readonly at_sun: Quantity,
  pub readonly on_earth: Quantity,
  pub readonly error: Quantity,
  pub readonly sky: Sky?,
}
  // The time to look is the time at the Sun, with its one light travel time taken off.
  claim correction.is_on(@at_sun, :hjd) and correction.is_on(@on_earth, :jd)
  claim correction.is_moved_to_earth(@on_earth, @at_sun)

// How far apart the two rivals that are hardest to tell apart would be.
pub data Contrast { minutes: Quantity, strength: Quantity }

// One eclipse by the adopted count, and the nearest of its kind by each other count. `watchable`
// has those by counts in the running that are still to come, in a sky that's known to be good. It
// `suits_all` if that's every such count, or if there's no site to judge by.
pub data Occasion {
  adopted: Prediction,
  others: List<Prediction>,
  contrast: Contrast?,
  watchable: List<Prediction>,
  suits_all: Bool,
}

spec fn Occasion.is_of_one_kind(self) -> Bool {
  every other in @others { other.kind == @adopted.kind }
}

// Starts at a Julian date on Earth, and runs for a number of days.
pub data Outlook { start: F64, days: F64, model: Model, site: Site?, shown: Shown = :primaries }

pub const most_occasions = 1200

// A timing decides between rivals whose predictions are this many standard deviations apart.
pub const decisive = 5.0

const separation = recipe(
  "Time between two rivals' eclipses",
  "Δ(T₁, T₂, P) = 1440 * abs(T₁ - T₂ - P * round((T₁ - T₂) / P))",
  "min",
  :places(2),
  note: "Whole periods are left out, since one eclipse looks just like the next.",
)

const strength = recipe(
  "Power to tell two rivals apart",
  "n(Δ, σ₁, σ₂, σ) = Δ / sqrt(σ₁^2 + σ₂^2 + (1440 * σ)^2)",
  "σ",
  :places(1),
  note: """
    This allows for both predictions' uncertainties, and for a new timing as good as your latest.
    """,
)

// The eclipses of the kinds that are shown, in order of time.
pub fn occasions(found: Study, outlook: Outlook) -> List<Occasion> {
  claim every occasion in result {
    outlook.shown.has(occasion.adopted.kind) and occasion.is_of_one_kind()
  }

  letters = to_tell_apart(found)
  var all = List<Occasion>()
  for adopted in in_order(outlook.shown.kinds().flat_map(kind => coming(found, outlook, kind))) {
    if all.size == most_occasions or (outlook.is_over_by(adopted) and not all.is_empty()) { break }
    all.push(occasion_of(adopted, found, outlook, letters))
  }

  all
}

fn in_order(all: [Prediction]) -> List<Prediction> { all.sorted_by(it => it.on_earth.number) }

fn Outlook.is_over_by(self, next: Prediction) -> Bool { next.on_earth.number > @start + @days }

// The eclipses of one kind, by the count in use.
fn coming(found: Study, outlook: Outlook, kind: Kind) -> List<Prediction> {
  claim every next in result { next.kind == kind }

  line = found.adopted.line else return []
  var orbit = next_orbit(found, outlook, kind) else return []
  var all = List<Prediction>(), after = outlook.start
  while all.size < most_occasions {
    next = predict(found, found.adopted, outlook, orbit, kind) else break

    // A long period may have no eclipse in the outlook, so the next one is always given.
    is_too_far = outlook.is_over_by(next) and not all.is_empty()
    if is_too_far or not 0.0 <= next.on_earth.number - after < 2.0 * line.period.number { break }

    after = next.on_earth.number
    all.push(next)
    orbit += 1
  }

  all
}

// The whole cycles of the first eclipse of this kind that's still to come.
fn next_orbit(found: Study, outlook: Outlook, kind: Kind) -> Int? {
  first = try nearest(found, found.adopted, outlook, outlook.start, kind)
  first.orbit + if first.on_earth.number < outlook.start { 1 } else { 0 }
}

// The occasions to choose advice from. The last of each kind has passed by the count in use, but a
// rival's eclipse may still be there to watch.
pub fn candidates(timetable: [Occasion], found: Study, outlook: Outlook) -> List<Occasion> {
  if timetable.is_empty() { return [] }
  passed = outlook.shown.kinds().filter_map(
    kind => predict(found, found.adopted, outlook, (try next_orbit(found, outlook, kind)) - 1, kind)
  )

  // A parabola that turns back can put the cycle before at a later date.
  lingering = in_order(passed.filter(it => it.on_earth.number < outlook.start))
    .map(it => occasion_of(it, found, outlook, to_tell_apart(found)))
  lingering.filter(it => not it.watchable.is_empty()) + timetable
}

// An occasion is at the adopted count's time. If that's ruled out, there'd be nothing to see.
fn to_tell_apart(found: Study) -> List<Letter> {
  if found.rules_out(found.adopted) { [] } else { contenders(found) }
}

fn occasion_of(adopted: Prediction, found: Study, outlook: Outlook, letters: [Letter]) -> Occasion {
  claim identical(result.adopted, adopted) and result.is_of_one_kind()

  others = found.solutions
    .filter(it => it.letter != adopted.letter)
    .filter_map(it => nearest(found, it, outlook, adopted.at_sun.number, adopted.kind))
  running = ([adopted] + others).filter(it => letters.has(it.letter))
  watchable =
    running.filter(it => it.sky?.seeing() == :good and it.on_earth.number >= outlook.start)
  Occasion {
    adopted,
    others,
    contrast: weakest_contrast(found, running),
    watchable,
    suits_all: outlook.site is none or watchable.size == letters.size,
  }
}

// The counts that are worth telling apart: those that differ, and that the timings still allow.
pub fn contenders(found: Study) -> List<Letter> {
  found.solutions
    .filter(
      it => it.line is not none
        and found.letter_of(it.whole_counts()) == it.letter
        and not found.rules_out(it)
    )
    .map(it => it.letter)
}

// A cycle's heliocentric date, and its uncertainty in minutes.
pub fn Model.predict(
  self,
  solution: Solution,
  cycle: Quantity,
  kind: Kind,
) -> (Quantity, Quantity)? {
  match self {
    :steady =>
      solution.line.map(it => (it.time_of(cycle, kind: kind), it.error_of(cycle, kind: kind)))
    :changing =>
      solution.parabola.map(it => (it.time_of(cycle, kind: kind), it.error_of(cycle, kind: kind)))
  }
}

// There's only one if the phase is fitted.
pub fn Model.shift_in(self, solution: Solution) -> Shift? {
  match self {
    :steady => solution.line?.split?.shift
    :changing => solution.parabola?.shift
  }
}

fn predict(
  found: Study,
  solution: Solution,
  outlook: Outlook,
  orbit: Int,
  kind: Kind,
) -> Prediction? {
  claim if result is some(next) { next.kind == kind }

  // The time and its uncertainty are for the same cycle and kind, by the fit that was asked for.
  claim if result is some(next) {
    match outlook.model {
      :steady => solution.line is some(fit)
        and identical(
          (next.at_sun, next.error),
          (fit.time_of(next.cycle, kind: kind), fit.error_of(next.cycle, kind: kind)),
        )
      :changing => solution.parabola is some(fit)
        and identical(
          (next.at_sun, next.error),
          (fit.time_of(next.cycle, kind: kind), fit.error_of(next.cycle, kind: kind)),
        )
    }
  }

  // Its sky is the one at its own time.
  claim if result is some(next) and outlook.site is some(site) {
    identical(next.sky, some(horizon.sky_at(next.on_earth, found.ephemeris.direction, site)))
  }

  number = if kind == :primary {
    whole("Cycle number", orbit, "The eclipse that's being predicted.")
  } else {
    whole("Whole cycles", orbit, "The primary before the eclipse that's being predicted.")
  }

  cycle = cycles.cycle_in(number, kind, found.ephemeris)
  (at_sun, error) = try outlook.model.predict(solution, cycle, kind)
  on_earth = correction.to_earth(at_sun, found.ephemeris.direction)
  sky = outlook.site.map(site => horizon.sky_at(on_earth, found.ephemeris.direction, site))
  Prediction { letter: solution.letter, kind, orbit, cycle, at_sun, on_earth, error, sky }
}

// A parabola that's carried too far can turn back before it reaches the date. Then this is none.
fn nearest(
  found: Study,
  solution: Solution,
  outlook: Outlook,
  date: F64,
  kind: Kind,
) -> Prediction? {
  claim if result is some(next) { next.kind == kind }

  line = try solution.line
  phase = found.ephemeris.phase_of(kind)
  var orbit = try ((date - line.epoch.number) / line.period.number - phase).round().to_int()
  for _ in 0..6 {
    guess = try predict(found, solution, outlook, orbit, kind)
    miss = (date - guess.at_sun.number) / line.period.number
    if miss.abs() <= 0.501 { return guess }
    orbit += try miss.round().to_int(-1_000_000, 1_000_000)
  }

  none
}

fn weakest_contrast(found: Study, predictions: [Prediction]) -> Contrast? {
  period = try found.adopted.line?.period
  latest = try found.adopted.rows.last_where(it => not it.eclipse.is_excluded)
  var contrasts = List<Contrast>()
  for i, first in predictions {
    for second in predictions[i + 1..] {
      minutes = work(separation, [first.at_sun, second.at_sun, period])
      power = work(strength, [minutes, first.error, second.error, latest.eclipse.error])
      contrasts.push(Contrast { minutes, strength: power })
    }
  }

  contrasts.min_by(it => it.strength.number)
}

pub fn Occasion.power(self) -> F64 { @contrast?.strength.number else 0.0 }

// The eclipses that can be watched whichever count is right. Failing those, it's the ones that can
// be if some count is.
fn recommended(all: [Occasion]) -> List<Occasion> {
  telling = all.filter(it => it.contrast is not none)
  is_any_sure = telling.any(it => it.suits_all)
  telling.filter(it => if is_any_sure { it.suits_all } else { not it.watchable.is_empty() })
}

// The most telling comes first. Of equals, the sooner does.
pub fn most_telling(all: [Occasion]) -> List<Occasion> {
  recommended(all).sorted_by(it => -it.power())
}

pub fn first_decisive(all: [Occasion]) -> Occasion? {
  recommended(all).first_where(it => it.power() >= decisive)
}

// Whether three standard deviations on each side cover the whole cycle.
pub fn Prediction.is_lost(self, found: Study) -> Bool {
  6.0 * @error.number > 1440.0 * found.ephemeris.period.number
}

pub proof fn excluded_rows_move_no_prediction(
  a: Solution,
  b: Solution,
  model: Model,
  cycle: Quantity,
  kind: Kind,
) {
  require a.agrees_with(b)

  claim if model.predict(a, cycle, kind) returns x and model.predict(b, cycle, kind) returns y {
    identical(x, y)
  }
}
