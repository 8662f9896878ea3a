// Numbers the eclipses. Cycles are counted gap by gap, and not each from the epoch, so that a doubt
// belongs to the one gap that causes it. The counting is all in whole cycles, from the primary
// that begins each orbit, and a secondary's phase is added last.
import ../notebook/star { Kind }
import ../working/quantity { Quantity, Recipe, date_recipe, given, recipe, work, work_exactly }
import ./eclipses { Eclipse, Ephemeris }

// The kinds of eclipse at the two ends of a gap.
pub data Ends { from: Kind, to: Kind }

// The stretch between two heliocentric dates, measured in starting periods. Its count is a whole
// number, such as `nearest`, plus `fraction`, which is the phase at its end less that at its start.
pub data Gap {
  from: F64,
  to: F64,
  ends: Ends,
  fraction: F64,
  span: Quantity,
  spread: Quantity,
  nearest: Quantity,
}

// An eclipse with its cycle number, which is the whole number `orbit` plus `phase`. `offset` is its
// O−C in days, and `minutes` is the same.
pub type Row {
  pub readonly eclipse: Eclipse,
  pub readonly orbit: Quantity,
  pub readonly phase: F64,
  pub readonly cycle: Quantity,
  pub readonly offset: Quantity,
  pub readonly minutes: Quantity,
}
  claim if @eclipse.kind == :primary { identical(@cycle, @orbit) }

// An eclipse at a heliocentric date, whose whole cycles are settled.
pub data Post { date: Quantity, kind: Kind, orbit: Quantity }

const gap_span = recipe("Periods in a gap", "q(t₂, t₁, P₀) = (t₂ - t₁) / P₀", "cycles", :places(3))

const gap_spread = recipe(
  "Uncertainty of a gap's count",
  "σ(q, σₚ, σ₁, σ₂, P₀) = sqrt((q * σₚ)^2 + (q * P₀ * 0.00001)^2 + σ₁^2 + σ₂^2) / P₀",
  "cycles",
  :figures(2),
  note: """
    The period's uncertainty builds up over the gap. The second term lets the star itself wander by
    one part in 100,000.
    """,
)

const nearest_count = recipe("Nearest whole count", "n(q) = round(q)", "cycles", :places(0))
const count_forward = recipe("Cycle number", "E(n, E₁) = E₁ + n", "", :places(0))
const count_back = recipe("Cycle number", "E(n, E₂) = E₂ - n", "", :places(0))

const whole_cycles = "Whole cycles"

const nearest_to_secondary = recipe(
  whole_cycles,
  "n(q, φ) = max(0, round(q - φ))",
  "cycles",
  :places(0),
  note: "From a primary to a secondary is a whole number of cycles, and the phase.",
)

const nearest_to_primary = recipe(
  whole_cycles,
  "n(q, φ) = max(1, round(q + φ))",
  "cycles",
  :places(0),
  note: "From a secondary to a primary is a whole number of cycles, less the phase.",
)

const nearest_from_epoch = recipe(whole_cycles, "n(q, φ) = round(q - φ)", "cycles", :places(0))
const gap_to_secondary = recipe("Cycles in a gap", "m(n, φ) = n + φ", "cycles", :places(0))
const gap_to_primary = recipe("Cycles in a gap", "m(n, φ) = n - φ", "cycles", :places(0))
const secondary_cycle = recipe("Cycle number", "E(N, φ) = N + φ", "", :places(0))

const count_to_secondary = recipe(
  whole_cycles,
  "N(t, t₁, E₁, P, φ) = E₁ + round((t - t₁) / P - φ)",
  "",
  :places(0),
  note: "This takes the nearest secondary, counting from a primary.",
)

const count_to_primary = recipe(
  "Cycle number",
  "E(t, t₁, N₁, P, φ) = N₁ + round((t - t₁) / P + φ)",
  "",
  :places(0),
  note: "This takes the nearest primary, counting from a secondary.",
)

const secondary_from_epoch = recipe(
  whole_cycles,
  "N(t, T₀, P₀, φ) = round((t - T₀) / P₀ - φ)",
  "",
  :places(0),
  note: "Counting starts from the timing that's nearest to the epoch.",
)

const count_from_epoch = recipe(
  "Cycle number",
  "E(t, T₀, P₀) = round((t - T₀) / P₀)",
  "",
  :places(0),
  note: "Counting starts from the timing that's nearest to the epoch.",
)

const count_aside = recipe(
  "Cycle number",
  "E(t, t₁, E₁, P₀) = E₁ + round((t - t₁) / P₀)",
  "",
  :places(0),
  note: "An excluded timing is counted from its nearest neighbor, and nothing is counted from it.",
)

pub const calculated = date_recipe("Calculated time", "C(E, T₀, P₀) = T₀ + P₀ * E", :hjd)
const late_by = recipe("Observed minus calculated", "y(O, C) = O - C", "d", :places(6))

const late_by_minutes =
  recipe("Observed minus calculated", "y(O, C) = (O - C) * 1440", "min", :places(1))

// The gaps between the eclipses that aren't excluded, which have to be in order.
pub fn gaps(all: [Eclipse], ephemeris: Ephemeris) -> List<Gap> {
  used = all.filter(it => not it.is_excluded)
  List.filled_by(
    max(0, used.size - 1),
    i => gap(used[i].at_sun, used[i].error, used[i].kind, used[i + 1], ephemeris),
  )
}

// The gap from the epoch to the timing that counting starts at.
pub fn epoch_gap(all: [Eclipse], ephemeris: Ephemeris) -> Gap? {
  used = all.filter(it => not it.is_excluded)
  no_error = given("Uncertainty of the epoch", "0", :plain("d"), :chosen, "It's taken as exact.")
  end = used[try nearest_to(used, ephemeris.epoch)]
  found = gap(ephemeris.epoch, no_error, :primary, end, ephemeris)
  if end.kind == :primary { return found }

  // Unlike the others, this gap may run backward.
  Gap { ..found, nearest: work(nearest_from_epoch, [found.span, ephemeris.phase]) }
}

fn gap(
  start: Quantity,
  start_error: Quantity,
  start_kind: Kind,
  end: Eclipse,
  ephemeris: Ephemeris,
) -> Gap {
  span = work(gap_span, [end.at_sun, start, ephemeris.period])
  ends = Ends { from: start_kind, to: end.kind }
  Gap {
    from: start.number,
    to: end.at_sun.number,
    ends,
    fraction: ends.fraction(ephemeris),
    span,
    spread: work(gap_spread, [
      span,
      ephemeris.period_error,
      start_error,
      end.error,
      ephemeris.period,
    ]),
    nearest: nearest_allowed(span, ends, ephemeris),
  }
}

// The same stretch, if its ends were of these kinds.
pub fn Gap.between(self, ends: Ends, ephemeris: Ephemeris) -> Gap {
  Gap {
    ..self,
    ends,
    fraction: ends.fraction(ephemeris),
    nearest: nearest_allowed(@span, ends, ephemeris),
  }
}

fn Ends.fraction(self, ephemeris: Ephemeris) -> F64 {
  ephemeris.phase_of(@to) - ephemeris.phase_of(@from)
}

fn nearest_allowed(span: Quantity, ends: Ends, ephemeris: Ephemeris) -> Quantity {
  match (ends.from, ends.to) {
    (:primary, :secondary) => work(nearest_to_secondary, [span, ephemeris.phase])
    (:secondary, :primary) => work(nearest_to_primary, [span, ephemeris.phase])
    else => work(nearest_count, [span])
  }
}

// The fewest whole cycles that don't take a gap's count below zero.
pub fn Ends.fewest(self) -> Int {
  if @from == :secondary and @to == :primary { 1 } else { 0 }
}

// The gap's count as it's shown, given its whole cycles.
pub fn Gap.counted_as(self, whole: Quantity, ephemeris: Ephemeris) -> Quantity {
  claim if @ends.from == @ends.to { identical(result, whole) }

  match (@ends.from, @ends.to) {
    (:primary, :secondary) => with_phase(gap_to_secondary, whole, ephemeris)
    (:secondary, :primary) => with_phase(gap_to_primary, whole, ephemeris)
    else => whole
  }
}

// The cycle number of this kind of eclipse in an orbit.
pub fn cycle_in(orbit: Quantity, kind: Kind, ephemeris: Ephemeris) -> Quantity {
  if kind == :primary { orbit } else { with_phase(secondary_cycle, orbit, ephemeris) }
}

// The answer has as many places as the phase was entered with.
fn with_phase(method: Recipe, whole: Quantity, ephemeris: Ephemeris) -> Quantity {
  work(quantity.to_places(method, ephemeris.phase_places()), [whole, ephemeris.phase])
}

// What's counted for a primary is its cycle number, but for a secondary it's only the whole part.
pub fn for_kind(method: Recipe, kind: Kind) -> Recipe {
  if kind == :primary { method } else { quantity.retitled(method, whole_cycles) }
}

// The position of the eclipse that's nearest to a heliocentric date.
pub fn nearest_to(all: [Eclipse], date: Quantity) -> Int? {
  distances = all.map(it => (it.at_sun.number - date.number).abs())
  distances.find(try distances.min())
}

pub fn nearest_between(
  start: Quantity,
  end: Quantity,
  ends: Ends,
  ephemeris: Ephemeris,
) -> Quantity {
  nearest_allowed(work(gap_span, [end, start, ephemeris.period]), ends, ephemeris)
}

// From each row to the next, the whole cycles go up by those of that gap's count.
pub spec fn step_by(used: [Row], counts: [Quantity]) -> Bool {
  every i in 1..used.size {
    used[i].orbit.shown_count() - used[i - 1].orbit.shown_count()
      == counts.get(i - 1)?.shown_count()
  }
}

// `counts` has the whole cycles in each gap. Every eclipse gets a row, whether or not it's
// excluded.
pub fn number(all: [Eclipse], counts: [Quantity], ephemeris: Ephemeris) -> List<Row> {
  claim result.size == all.size
  claim every i, eclipse in all { identical(result[i].eclipse, eclipse) }
  claim step_by(result.filter(it => not it.eclipse.is_excluded), counts)

  // Those in use get the rows that they'd have if the others weren't there.
  claim identical(
    result.filter(it => not it.eclipse.is_excluded),
    number_used(all.filter(it => not it.is_excluded), counts, ephemeris),
  )

  used = number_used(all.filter(it => not it.is_excluded), counts, ephemeris)
  with_excluded(all, used, ephemeris, eclipse => aside(eclipse, used, ephemeris))
}

// Puts a row for each excluded eclipse among the rows of those in use, which stay as they are.
pub fn with_excluded(
  all: [Eclipse],
  used: [Row],
  ephemeris: Ephemeris,
  orbit_of: fn(Eclipse) -> Quantity,
) -> List<Row> {
  proved require identical(used.map(it => it.eclipse), all.filter(it => not it.is_excluded))
  claim result.size == all.size
  claim every i, eclipse in all { identical(result[i].eclipse, eclipse) }
  claim identical(result.filter(it => not it.eclipse.is_excluded), used)
  claim every made in result {
    if made.eclipse.is_excluded { identical(made.orbit, orbit_of(made.eclipse)) }
  }

  var numbered = List<Row>(), passed = 0
  for done, eclipse in all {
    invariant numbered.size == done
    invariant every i in 0..done { identical(numbered[i].eclipse, all[i]) }
    invariant passed == all[..done].count(it => not it.is_excluded)
    invariant identical(numbered.filter(it => not it.eclipse.is_excluded), used[..passed])

    if eclipse.is_excluded {
      numbered.push(row(eclipse, orbit_of(eclipse), ephemeris))
    } else {
      proof place_among_used(all, done)
      numbered.push(used[passed])
      passed += 1
    }
  }

  numbered
}

// An eclipse's place among those in use is how many of them come before it.
proof fn place_among_used(all: [Eclipse], at: Int) {
  require 0 <= at < all.size, not all[at].is_excluded

  spec place = all[..at].count(it => not it.is_excluded)
  claim identical(all.filter(it => not it.is_excluded).get(place), some(all[at]))
}

fn number_used(used: [Eclipse], counts: [Quantity], ephemeris: Ephemeris) -> List<Row> {
  claim identical(result.map(it => it.eclipse), used)
  claim step_by(result, counts)

  if used.is_empty() { return [] }
  start = nearest_to(used, ephemeris.epoch) else panic("a date isn't a number")
  rows(
    used,
    chain(used.map(it => it.at_sun), used.map(it => it.kind), counts, start, ephemeris),
    ephemeris,
  )
}

pub fn rows(all: [Eclipse], numbers: [Quantity], ephemeris: Ephemeris) -> List<Row> {
  List.filled_by(all.size, i => row(all[i], numbers[i], ephemeris))
}

fn row(eclipse: Eclipse, orbit: Quantity, ephemeris: Ephemeris) -> Row {
  cycle = cycle_in(orbit, eclipse.kind, ephemeris)
  expected = work(calculated, [cycle, ephemeris.epoch, ephemeris.period])
  Row {
    eclipse,
    orbit,
    phase: ephemeris.phase_of(eclipse.kind),
    cycle,
    offset: work(late_by, [eclipse.at_sun, expected]),
    minutes: work(late_by_minutes, [eclipse.at_sun, expected]),
  }
}

// Numbers the date at `start` from the epoch, and the others from that by the cycles between them.
pub fn chain(
  dates: [Quantity],
  kinds: [Kind],
  counts: [Quantity],
  start: Int,
  ephemeris: Ephemeris,
) -> List<Quantity> {
  claim result.size == dates.size
  claim every i in 1..dates.size { is_step(result, counts, i) }

  var cycles = List.filled(dates.size, from_epoch(dates[start], kinds[start], ephemeris))
  for i in start + 1..dates.size {
    invariant every k in start + 1..i { is_step(cycles, counts, k) }

    cycles[i] = forward(cycles[i - 1], counts[i - 1], kinds[i])
  }

  for i in reverse 0..start {
    invariant every k in i + 1..dates.size { is_step(cycles, counts, k) }

    cycles[i] = back(cycles[i + 1], counts[i], kinds[i])
  }

  cycles
}

spec fn is_step(cycles: [Quantity], counts: [Quantity], to: Int) -> Bool {
  1 <= to < cycles.size
    and cycles[to].shown_count() - cycles[to - 1].shown_count() == counts.get(to - 1)?.shown_count()
}

pub fn forward(cycle: Quantity, count: Quantity, kind: Kind) -> Quantity {
  work_exactly(for_kind(count_forward, kind), [count, cycle], cycle.count() + count.count())
}

fn back(cycle: Quantity, count: Quantity, kind: Kind) -> Quantity {
  work_exactly(for_kind(count_back, kind), [count, cycle], cycle.count() - count.count())
}

fn from_epoch(date: Quantity, kind: Kind, ephemeris: Ephemeris) -> Quantity {
  match kind {
    :primary => work(count_from_epoch, [date, ephemeris.epoch, ephemeris.period])
    :secondary =>
      work(secondary_from_epoch, [date, ephemeris.epoch, ephemeris.period, ephemeris.phase])
  }
}

fn aside(eclipse: Eclipse, used: [Row], ephemeris: Ephemeris) -> Quantity {
  neighbor = nearest_to(used.map(it => it.eclipse), eclipse.at_sun)
    else return from_epoch(eclipse.at_sun, eclipse.kind, ephemeris)
  post(used[neighbor].eclipse, used[neighbor].orbit)
    .count_to(eclipse, ephemeris.period, count_aside, ephemeris)
}

pub fn post(eclipse: Eclipse, orbit: Quantity) -> Post {
  Post { date: eclipse.at_sun, kind: eclipse.kind, orbit }
}

// The whole cycles of the nearest eclipse of the right kind. `alike` is the recipe for two of one
// kind.
pub fn Post.count_to(
  self,
  eclipse: Eclipse,
  period: Quantity,
  alike: Recipe,
  ephemeris: Ephemeris,
) -> Quantity {
  inputs: List<Quantity> = [eclipse.at_sun, @date, @orbit, period]
  match (@kind, eclipse.kind) {
    (:primary, :secondary) => work(count_to_secondary, inputs + [ephemeris.phase])
    (:secondary, :primary) => work(count_to_primary, inputs + [ephemeris.phase])
    else => work(for_kind(alike, @kind), inputs)
  }
}

pub spec fn have_same_in_use(a: [Eclipse], b: [Eclipse]) -> Bool {
  identical(a.filter(it => not it.is_excluded), b.filter(it => not it.is_excluded))
}

pub spec fn have_same_rows_in_use(a: [Row], b: [Row]) -> Bool {
  identical(a.filter(it => not it.eclipse.is_excluded), b.filter(it => not it.eclipse.is_excluded))
}

pub proof fn excluded_eclipses_end_no_gap(a: [Eclipse], b: [Eclipse], ephemeris: Ephemeris) {
  require have_same_in_use(a, b)

  claim identical(gaps(a, ephemeris), gaps(b, ephemeris))
  claim identical(epoch_gap(a, ephemeris), epoch_gap(b, ephemeris))
}
