// Numbers the eclipses for a rival count. Its marks keep the cycles that it gave them, and every
// other timing is fitted in around those, by the count's own period.
import ../notebook/star { Mark, Rival, are_distinct }
import ../working/quantity { Quantity, given, recipe, work, work_exactly }
import ./cycles { Ends, Post, Row }
import ./eclipses { Eclipse, Ephemeris }
import ./steady

// A rival's count of just the eclipses in use. `asides` are those of its asides that still hold.
data Tally { posts: List<Post>, asides: List<Mark>, rows: List<Row>, counts: List<Quantity> }

const slipped_count = recipe("Slipped count", "n(n₀, k) = n₀ + k", "cycles", :places(0))
const cycles_between = recipe("Cycles in a gap", "n(E₂, E₁) = E₂ - E₁", "cycles", :places(0))

const moved_count = recipe(
  "Cycle number",
  "E(E₀, k) = E₀ + k",
  "",
  :places(0),
  note: "The nearest cycle would have left a gap beside this timing with a count below zero.",
)

const own_period = recipe(
  "This count's own period",
  "P(t₂, t₁, E₂, E₁) = (t₂ - t₁) / (E₂ - E₁)",
  "d",
  :figures(12),
  note: "From two of the timings that the count was made from.",
)

const count_onward = recipe(
  "Cycle number",
  "E(t, t₁, E₁, P) = E₁ + round((t - t₁) / P)",
  "",
  :places(0),
  note: "This count wasn't made from this timing, so it takes the nearest cycle.",
)

// The marks of a count that has these whole cycles in the gaps between these eclipses.
pub fn marks(used: [Eclipse], counts: [Int]) -> List<Mark> {
  claim result.map(it => it.id) == used.map(it => it.id)
  claim every i, eclipse in used { identical(result[i].date, eclipse.at_sun.number) }
  claim every i, eclipse in used { result[i].kind == eclipse.kind }
  claim every i in 1..result.size { result[i].cycle - result[i - 1].cycle == counts.get(i - 1) }

  var all = List<Mark>(), cycle = 0
  for i, eclipse in used {
    if i > 0 { cycle += counts[i - 1] }
    all.push(Mark {
      id: eclipse.id,
      date: eclipse.at_sun.number,
      cycle: i32(cycle),
      kind: eclipse.kind,
    })
  }

  all
}

// Any two timings that the rival was made from are as many whole cycles apart as it stored.
pub spec fn keep_cycles_of(rows: [Row], rival: Rival) -> Bool {
  every first in rows {
    every second in rows {
      every from in rival.marks {
        every to in rival.marks {
          if is_held(first, from, rival) and is_held(second, to, rival) {
            second.orbit.shown_count() - first.orbit.shown_count() == to.cycle - from.cycle
          }
        }
      }
    }
  }
}

// A mark holds even for an excluded timing, unless an old save has an aside for that.
spec fn is_held(row: Row, mark: Mark, rival: Rival) -> Bool {
  row.eclipse.id == mark.id and not (row.eclipse.is_excluded and has_aside(rival, mark.id))
}

spec fn has_aside(rival: Rival, id: Int) -> Bool {
  any aside in rival.asides { aside.id == id }
}

// Returns the whole cycles in each gap between the eclipses in use, and a row for every eclipse.
pub fn number(rival: Rival, all: [Eclipse], ephemeris: Ephemeris) -> (List<Quantity>, List<Row>) {
  require not rival.marks.is_empty()
  claim result.1.size == all.size
  claim every i, eclipse in all { identical(result.1[i].eclipse, eclipse) }
  claim if are_distinct(rival.marks) { keep_cycles_of(result.1, rival) }
  claim cycles.step_by(result.1.filter(it => not it.eclipse.is_excluded), result.0)

  // Those in use get the counts and the rows that they'd have if the others weren't there.
  spec alone = number_used(rival, all.filter(it => not it.is_excluded), ephemeris)
  claim identical(result.0, alone.counts)
  claim identical(result.1.filter(it => not it.eclipse.is_excluded), alone.rows)

  tally = number_used(rival, all.filter(it => not it.is_excluded), ephemeris)
  if all.all(it => not it.is_excluded) { return (tally.counts, tally.rows) }

  var numbers = number_around(tally.posts, rival.marks, all, ephemeris)
  number_asides(edit numbers, rival, tally)
  (tally.counts, cycles.with_excluded(all, tally.rows, ephemeris, it => orbit_of(it, numbers)))
}

// Only a rival from the first edition has asides. They're numbered here, and not as its save is
// opened, since each holds just while its timing is excluded, and counts from today's first post.
fn number_asides(edit numbers: Map<Int, Quantity>, rival: Rival, tally: Tally) {
  claim every id: Int {
    tally.asides.any(it => it.id == id) or identical(numbers.get(id), (old numbers).get(id))
  }

  detail = "As they stood for this excluded timing, when an earlier workbench saved the star."
  for aside in tally.asides {
    apart = Int(aside.cycle) - rival.marks[0].cycle
    count = given("Cycles counted", "{apart}", :plain("cycles"), :entered, detail)
    numbers[aside.id] = cycles.forward(tally.posts[0].orbit, count, aside.kind)
  }
}

fn number_used(rival: Rival, used: [Eclipse], ephemeris: Ephemeris) -> Tally {
  claim identical(result.rows.map(it => it.eclipse), used)
  claim stand_at(result.posts, rival.marks)
  claim every aside in result.asides { has_aside(rival, aside.id) }
  claim if are_distinct(rival.marks) { are_at_posts(result.rows, result.posts, rival) }
  claim cycles.step_by(result.rows, result.counts)

  asides = rival.asides.filter(aside => used.all(it => it.id != aside.id))
  (posts, counts) = stand_posts(rival.marks, asides, used, ephemeris.as_kept(rival.phase))
  numbers = number_around(posts, rival.marks, used, ephemeris)
  rows =
    cycles.rows(used, in_order(used, used.map(it => orbit_of(it, numbers)), rival.marks), ephemeris)
  Tally { posts, asides, rows, counts: gap_counts(rows, rival.marks, counts) }
}

fn orbit_of(eclipse: Eclipse, numbers: Map<Int, Quantity>) -> Quantity {
  numbers.get(eclipse.id) else panic("not numbered")
}

// The nearest cycles of two kinds can cross. Then the timings with no mark make way.
fn in_order(used: [Eclipse], nearest: [Quantity], marked: [Mark]) -> List<Quantity> {
  require nearest.size == used.size
  claim result.size == used.size
  claim every i, eclipse in used {
    every mark in marked { eclipse.id != mark.id or identical(result[i], nearest[i]) }
  }

  if used.all(it => it.kind == :primary) { return nearest }
  held = Set.of(marked.map(it => it.id))
  orbits = uncrossed(used, nearest.map(it => it.count()), held)
  List.filled_by(used.size, i => {
    if held.has(used[i].id) or orbits[i] == nearest[i].count() { return nearest[i] }
    extra = quantity.whole(
      "Cycles moved",
      orbits[i] - nearest[i].count(),
      "To keep the eclipses in order.",
    )
    work_exactly(cycles.for_kind(moved_count, used[i].kind), [nearest[i], extra], orbits[i])
  })
}

fn uncrossed(used: [Eclipse], take orbits: List<Int>, held: Set<Int>) -> List<Int> {
  fewest =
    List.filled_by(used.size - 1, i => Ends { from: used[i].kind, to: used[i + 1].kind }.fewest())
  for i, count in fewest {
    if not held.has(used[i + 1].id) { orbits[i + 1] = max(orbits[i + 1], orbits[i] + count) }
  }

  for i, count in reverse fewest {
    if not held.has(used[i].id) { orbits[i] = min(orbits[i], orbits[i + 1] - count) }
  }

  orbits
}

spec fn are_at_posts(rows: [Row], posts: [Post], rival: Rival) -> Bool {
  posts.size == rival.marks.size and every row in rows {
    every i, mark in rival.marks {
      if is_held(row, mark, rival) { identical(row.orbit, posts[i].orbit) }
    }
  }
}

spec fn stand_at(posts: [Post], marked: [Mark]) -> Bool {
  posts.size == marked.size and every i, mark in marked {
    posts[i].orbit.shown_count() - posts[0].orbit.shown_count() == mark.cycle - marked[0].cycle
  }
}

// Returns a post for each mark, and the cycles from each to the next. Once a mark's timing is
// excluded or removed, its post stands at the date that was stored.
fn stand_posts(
  marked: [Mark],
  asides: [Mark],
  used: [Eclipse],
  ephemeris: Ephemeris,
) -> (List<Post>, List<Quantity>) {
  claim stand_at(result.0, marked)
  claim result.1.size == marked.size - 1
  claim every i, count in result.1 { count.shown_count() == marked[i + 1].cycle - marked[i].cycle }

  timed = Map.of(used, it => (it.id, it.at_sun))
  detail = "This count was made from it, and keeps its place."
  dates = marked.map(
    mark => timed.get(mark.id)
      else given("A timing that's not in use", "{mark.date}", :date(:hjd), :timing, detail)
  )

  counts = List.filled_by(marked.size - 1, i => {
    ends = Ends { from: marked[i].kind, to: marked[i + 1].kind }
    nearest = cycles.nearest_between(dates[i], dates[i + 1], ends, ephemeris)
    slipped_to(Int(marked[i + 1].cycle) - marked[i].cycle, nearest)
  })

  start = List
    .filled_by(marked.size, i => i)
    .min_by(
      i => (
        asides.any(it => it.id == marked[i].id),
        (marked[i].date - ephemeris.epoch.number).abs(),
      )
    )
  numbers =
    cycles.chain(dates, marked.map(it => it.kind), counts, start else panic("no marks"), ephemeris)
  (
    List.filled_by(dates.size, i => Post {
      date: dates[i],
      kind: marked[i].kind,
      orbit: numbers[i],
    }),
    counts,
  )
}

fn slipped_to(count: Int, nearest: Quantity) -> Quantity {
  claim result.shown_count() == count

  extra = count - nearest.count()
  if extra == 0 { return nearest }
  slip = given("Slip", "{extra}", :plain("cycles"), :entered, "For the count kept in chapter 4.")
  work_exactly(slipped_count, [nearest, slip], count)
}

// The whole cycles of each eclipse, by its id.
fn number_around(
  posts: [Post],
  marked: [Mark],
  all: [Eclipse],
  ephemeris: Ephemeris,
) -> Map<Int, Quantity> {
  require posts.size == marked.size
  claim if are_distinct(marked) { has_posts(result, posts, marked) }

  var numbers = Map<Int, Quantity>(), earlier = List<Eclipse>(), later = List<Eclipse>()
  for i, mark in marked {
    invariant if are_distinct(marked) { has_posts(numbers, posts, marked[..i]) }

    numbers[mark.id] = posts[i].orbit
  }

  for eclipse in all {
    invariant if are_distinct(marked) { has_posts(numbers, posts, marked) }
    invariant if are_distinct(marked) {
      are_unmarked(earlier, marked) and are_unmarked(later, marked)
    }

    if numbers.has(eclipse.id) { continue }
    next = posts.partition_point(it => it.date.number <= eclipse.at_sun.number)
    if next == 0 {
      earlier.push(eclipse)
    } else if next == posts.size {
      later.push(eclipse)
    } else {
      before = posts[next - 1]
      period = period_between(before, posts[next], ephemeris)
      numbers[eclipse.id] =
        period.map(it => before.count_to(eclipse, it, count_onward, ephemeris)) else before.orbit
    }
  }

  // Beyond the marks, counting goes on gap by gap. As in count A, it's only from timings in use.
  (first, last) = (posts[0], posts[posts.size - 1])
  period = if period_between(first, last, ephemeris) is some(own)
      and steady.is_credible(own, ephemeris) {
    own
  } else {
    ephemeris.period
  }

  used = all
    .filter(it => not it.is_excluded)
    .filter_map(it => numbers.get(it.id).map(orbit => cycles.post(it, orbit)))
  count_outward(edit numbers, used.first() else first, earlier.reversed(), period, ephemeris)
  count_outward(edit numbers, used.last() else last, later, period, ephemeris)
  numbers
}

spec fn has_posts(numbers: Map<Int, Quantity>, posts: [Post], marked: [Mark]) -> Bool {
  marked.size <= posts.size
    and every i, mark in marked { identical(numbers.get(mark.id), some(posts[i].orbit)) }
}

spec fn are_unmarked(all: [Eclipse], marked: [Mark]) -> Bool {
  every eclipse in all {
    every mark in marked { eclipse.id != mark.id }
  }
}

fn count_outward(
  edit numbers: Map<Int, Quantity>,
  start: Post,
  onward: [Eclipse],
  period: Quantity,
  ephemeris: Ephemeris,
) {
  claim every id: Int {
    onward.any(it => it.id == id) or identical(numbers.get(id), (old numbers).get(id))
  }

  var from = start
  for eclipse in onward {
    orbit = from.count_to(eclipse, period, count_onward, ephemeris)
    numbers[eclipse.id] = orbit
    if not eclipse.is_excluded { from = cycles.post(eclipse, orbit) }
  }
}

fn period_between(first: Post, last: Post, ephemeris: Ephemeris) -> Quantity? {
  from = cycles.cycle_in(first.orbit, first.kind, ephemeris)
  to = cycles.cycle_in(last.orbit, last.kind, ephemeris)
  if to.number <= from.number { return none }
  work(own_period, [last.date, first.date, to, from])
}

// A gap that's still as it was when the count was made opens into its slip.
fn gap_counts(used: [Row], marked: [Mark], counts: [Quantity]) -> List<Quantity> {
  claim cycles.step_by(used, result)

  var unchanged = Map<(Int, Int), Quantity>()
  for i, count in counts { unchanged[(marked[i].id, marked[i + 1].id)] = count }
  List.filled_by(max(0, used.size - 1), i => {
    (from, to) = (used[i], used[i + 1])
    apart = to.orbit.count() - from.orbit.count()
    if unchanged.get((from.eclipse.id, to.eclipse.id)) is some(count) and count.count() == apart {
      return count
    }

    work_exactly(cycles_between, [to.orbit, from.orbit], apart)
  })
}
