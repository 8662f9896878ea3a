// Numbers the eclipses. Cycles are counted gap by gap, and not each from the epoch, so that a doubt
// belongs to the one gap that causes it.
import ../working/quantity { Quantity, date_recipe, given, recipe, work, work_exactly }
import ./eclipses { Eclipse, Ephemeris }

// The stretch between two heliocentric dates, measured in starting periods.
pub data Gap { from: F64, to: F64, span: Quantity, spread: Quantity, nearest: Quantity }

// An eclipse with its cycle number. `offset` is its O−C in days, and `minutes` is the same.
pub data Row { eclipse: Eclipse, cycle: Quantity, offset: Quantity, minutes: Quantity }

const gap_span = recipe("Periods in a gap", "q(t₂, t₁, P₀) = (t₂ - t₁) / P₀", "cycles", :places(3))

const gap_spread = recipe(
  "Uncertainty of a gap's count",
  "σ(q, σₚ, σ₁, σ₂, P₀) = sqrt((q * σₚ)^2 + (q * P₀ * 0.00001)^2 + σ₁^2 + σ₂^2) / P₀",
  "cycles",
  :figures(2),
  note: """
    The period's uncertainty builds up over the gap. The second term lets the star itself wander by
    one part in 100,000.
    """,
)

const nearest_count = recipe("Nearest whole count", "n(q) = round(q)", "cycles", :places(0))
const count_forward = recipe("Cycle number", "E(n, E₁) = E₁ + n", "", :places(0))
const count_back = recipe("Cycle number", "E(n, E₂) = E₂ - n", "", :places(0))

const count_from_epoch = recipe(
  "Cycle number",
  "E(t, T₀, P₀) = round((t - T₀) / P₀)",
  "",
  :places(0),
  note: "Counting starts from the timing that's nearest to the epoch.",
)

const count_aside = recipe(
  "Cycle number",
  "E(t, t₁, E₁, P₀) = E₁ + round((t - t₁) / P₀)",
  "",
  :places(0),
  note: "An excluded timing is counted from its nearest neighbor, and nothing is counted from it.",
)

pub const calculated = date_recipe("Calculated time", "C(E, T₀, P₀) = T₀ + P₀ * E", :hjd)
const late_by = recipe("Observed minus calculated", "y(O, C) = O - C", "d", :places(6))

const late_by_minutes =
  recipe("Observed minus calculated", "y(O, C) = (O - C) * 1440", "min", :places(1))

// The gaps between the eclipses that aren't excluded, which have to be in order.
pub fn gaps(all: [Eclipse], ephemeris: Ephemeris) -> List<Gap> {
  used = all.filter(it => not it.is_excluded)
  List.filled_by(
    max(0, used.size - 1),
    i => gap(used[i].at_sun, used[i].error, used[i + 1], ephemeris),
  )
}

// The gap from the epoch to the timing that counting starts at.
pub fn epoch_gap(all: [Eclipse], ephemeris: Ephemeris) -> Gap? {
  used = all.filter(it => not it.is_excluded)
  no_error = given("Uncertainty of the epoch", "0", :plain("d"), :chosen, "It's taken as exact.")
  gap(ephemeris.epoch, no_error, used[try nearest_to(used, ephemeris.epoch)], ephemeris)
}

fn gap(start: Quantity, start_error: Quantity, end: Eclipse, ephemeris: Ephemeris) -> Gap {
  span = work(gap_span, [end.at_sun, start, ephemeris.period])
  Gap {
    from: start.number,
    to: end.at_sun.number,
    span,
    spread: work(gap_spread, [
      span,
      ephemeris.period_error,
      start_error,
      end.error,
      ephemeris.period,
    ]),
    nearest: work(nearest_count, [span]),
  }
}

fn nearest_to(used: [Eclipse], date: Quantity) -> Int? {
  distances = used.map(it => (it.at_sun.number - date.number).abs())
  distances.find(try distances.min())
}

pub fn nearest_between(start: Quantity, end: Quantity, ephemeris: Ephemeris) -> Quantity {
  work(nearest_count, [work(gap_span, [end, start, ephemeris.period])])
}

// From each row to the next, the cycle number goes up by that gap's count.
pub spec fn step_by(used: [Row], counts: [Quantity]) -> Bool {
  every i in 1..used.size {
    used[i].cycle.shown_count() - used[i - 1].cycle.shown_count()
      == counts.get(i - 1)?.shown_count()
  }
}

// `counts` has the cycles in each gap. Every eclipse gets a row, whether or not it's excluded.
pub fn number(all: [Eclipse], counts: [Quantity], ephemeris: Ephemeris) -> List<Row> {
  claim result.size == all.size
  claim every i, eclipse in all { identical(result[i].eclipse, eclipse) }
  claim step_by(result.filter(it => not it.eclipse.is_excluded), counts)

  // Those in use get the rows that they'd have if the others weren't there.
  claim identical(
    result.filter(it => not it.eclipse.is_excluded),
    number_used(all.filter(it => not it.is_excluded), counts, ephemeris),
  )

  used = number_used(all.filter(it => not it.is_excluded), counts, ephemeris)
  with_excluded(all, used, ephemeris, eclipse => aside(eclipse, used, ephemeris))
}

// Puts a row for each excluded eclipse among the rows of those in use, which stay as they are.
pub fn with_excluded(
  all: [Eclipse],
  used: [Row],
  ephemeris: Ephemeris,
  cycle_of: fn(Eclipse) -> Quantity,
) -> List<Row> {
  proved require identical(used.map(it => it.eclipse), all.filter(it => not it.is_excluded))
  claim result.size == all.size
  claim every i, eclipse in all { identical(result[i].eclipse, eclipse) }
  claim identical(result.filter(it => not it.eclipse.is_excluded), used)
  claim every made in result {
    if made.eclipse.is_excluded { identical(made.cycle, cycle_of(made.eclipse)) }
  }

  var numbered = List<Row>(), passed = 0
  for done, eclipse in all {
    invariant numbered.size == done
    invariant every i in 0..done { identical(numbered[i].eclipse, all[i]) }
    invariant passed == all[..done].count(it => not it.is_excluded)
    invariant identical(numbered.filter(it => not it.eclipse.is_excluded), used[..passed])

    if eclipse.is_excluded {
      numbered.push(row(eclipse, cycle_of(eclipse), ephemeris))
    } else {
      proof place_among_used(all, done)
      numbered.push(used[passed])
      passed += 1
    }
  }

  numbered
}

// An eclipse's place among those in use is how many of them come before it.
proof fn place_among_used(all: [Eclipse], at: Int) {
  require 0 <= at < all.size, not all[at].is_excluded

  spec place = all[..at].count(it => not it.is_excluded)
  claim identical(all.filter(it => not it.is_excluded).get(place), some(all[at]))
}

fn number_used(used: [Eclipse], counts: [Quantity], ephemeris: Ephemeris) -> List<Row> {
  claim identical(result.map(it => it.eclipse), used)
  claim step_by(result, counts)

  if used.is_empty() { return [] }
  start = nearest_to(used, ephemeris.epoch) else panic("a date isn't a number")
  rows(used, chain(used.map(it => it.at_sun), counts, start, ephemeris), ephemeris)
}

pub fn rows(all: [Eclipse], numbers: [Quantity], ephemeris: Ephemeris) -> List<Row> {
  List.filled_by(all.size, i => row(all[i], numbers[i], ephemeris))
}

fn row(eclipse: Eclipse, cycle: Quantity, ephemeris: Ephemeris) -> Row {
  expected = work(calculated, [cycle, ephemeris.epoch, ephemeris.period])
  Row {
    eclipse,
    cycle,
    offset: work(late_by, [eclipse.at_sun, expected]),
    minutes: work(late_by_minutes, [eclipse.at_sun, expected]),
  }
}

// Numbers the date at `start` from the epoch, and the others from that by the cycles between them.
pub fn chain(
  dates: [Quantity],
  counts: [Quantity],
  start: Int,
  ephemeris: Ephemeris,
) -> List<Quantity> {
  claim result.size == dates.size
  claim every i in 1..dates.size { is_step(result, counts, i) }

  var cycles = List.filled(dates.size, from_epoch(dates[start], ephemeris))
  for i in start + 1..dates.size {
    invariant every k in start + 1..i { is_step(cycles, counts, k) }

    cycles[i] = forward(cycles[i - 1], counts[i - 1])
  }

  for i in reverse 0..start {
    invariant every k in i + 1..dates.size { is_step(cycles, counts, k) }

    cycles[i] = back(cycles[i + 1], counts[i])
  }

  cycles
}

spec fn is_step(cycles: [Quantity], counts: [Quantity], to: Int) -> Bool {
  1 <= to < cycles.size
    and cycles[to].shown_count() - cycles[to - 1].shown_count() == counts.get(to - 1)?.shown_count()
}

pub fn forward(cycle: Quantity, count: Quantity) -> Quantity {
  work_exactly(count_forward, [count, cycle], cycle.count() + count.count())
}

fn back(cycle: Quantity, count: Quantity) -> Quantity {
  work_exactly(count_back, [count, cycle], cycle.count() - count.count())
}

fn from_epoch(date: Quantity, ephemeris: Ephemeris) -> Quantity {
  work(count_from_epoch, [date, ephemeris.epoch, ephemeris.period])
}

fn aside(eclipse: Eclipse, used: [Row], ephemeris: Ephemeris) -> Quantity {
  neighbor = nearest_to(used.map(it => it.eclipse), eclipse.at_sun)
    else return from_epoch(eclipse.at_sun, ephemeris)
  work(count_aside, [
    eclipse.at_sun,
    used[neighbor].eclipse.at_sun,
    used[neighbor].cycle,
    ephemeris.period,
  ])
}

pub spec fn have_same_in_use(a: [Eclipse], b: [Eclipse]) -> Bool {
  identical(a.filter(it => not it.is_excluded), b.filter(it => not it.is_excluded))
}

pub spec fn have_same_rows_in_use(a: [Row], b: [Row]) -> Bool {
  identical(a.filter(it => not it.eclipse.is_excluded), b.filter(it => not it.eclipse.is_excluded))
}

pub proof fn excluded_eclipses_end_no_gap(a: [Eclipse], b: [Eclipse], ephemeris: Ephemeris) {
  require have_same_in_use(a, b)

  claim identical(gaps(a, ephemeris), gaps(b, ephemeris))
  claim identical(epoch_gap(a, ephemeris), epoch_gap(b, ephemeris))
}
