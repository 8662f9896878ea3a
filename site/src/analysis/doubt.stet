// Decides which cycle counts can be trusted. A count here is a gap's whole cycles, to which the gap
// adds its own fraction if its ends are of two kinds.
import ./cycles { Gap, Row }
import ./quick_fit { Point, Shape }
import ./slips

pub table Standing | label: Str           | is_trusted: Bool {
  firm             | "Firm"               | true
  confirmed        | "Settled by the fit" | true
  doubtful         | "Doubtful"           | false
  off_beat         | "Not a whole number" | false
}

// The cycles in each gap, and how badly a period fits if they're right.
data Candidate { counts: List<Int>, misfit: F64 }

// `plausible` has the counts that fit about as well as the best does, with that one first. `shape`
// is the fit that they were compared by.
pub data Doubts { standings: List<Standing>, plausible: List<List<Int>>, shape: Shape }

// Past this many trial periods on each side, the search stops short and settles nothing.
const most_trials = 1000

// With fewer timings than this to spare, a wrong count often fits a parabola by chance. Then that
// can raise a doubt, but can't settle one.
const least_spare = 4

// `adopted` has the cycles in each gap, as they were counted for the rows in use. `line` is the
// shape of a steady period, with the shift if that's fitted.
pub fn assess(gaps: [Gap], adopted: [Int], used: [Row], line: Shape) -> Doubts {
  claim result.shape.has_shift == line.has_shift
  claim result.standings.size == gaps.size
  spec timings = quick_fit.points(used)
  claim every i, gap in gaps {
    if adopted.get(i) is some(count) {
      is_unopposed = (every counts in result.plausible { counts.get(i) == count })
        and not is_beaten(adopted, i, timings, result.shape)
      is_fair(result.standings[i], gap, count, is_unopposed)
    }
  }

  // No doubt is hidden by not trying it. If a gap is trusted, each slip of that gap that the
  // starting period allows fits clearly worse than the best count does.
  claim not result.plausible.is_empty()
  claim every i, gap in gaps {
    every count: Int {
      if result.standings[i] is :firm | :confirmed
          and is_allowed_slip(gap, count)
          and adopted.get(i) != count {
        any counts: List<Int> {
          slips_only(counts, gaps, i, count)
            and fits_clearly_worse(counts, result.plausible[0], timings, result.shape)
        }
      }
    }
  }

  points = quick_fit.points(used)
  (stretched, is_complete) = by_trial_periods(gaps)
  (shape, plausible) = by_either_shape(adopted, stretched, gaps, points, line)
  beaten = beaten_gaps(adopted, points, shape)

  var standings = List<Standing>()
  for i, gap in gaps {
    is_contested = beaten.has(i) or plausible.any(counts => counts[i] != adopted[i])
    standings.push(standing_of(gap, adopted[i], is_contested, is_complete))
  }

  prove every i in 0..gaps.size {
    if standings[i] is :firm | :confirmed {
      every counts in plausible { counts.get(i) == adopted.get(i) }
    }
  }

  Doubts { standings, plausible, shape }
}

// A wrong count can straighten the bend of a changing star. So if no count fits a steady period,
// and one fits a changing period far better, they're compared by that.
fn by_either_shape(
  adopted: [Int],
  stretched: [List<Int>],
  gaps: [Gap],
  points: [Point],
  line: Shape,
) -> (Shape, List<List<Int>>) {
  claim weighs_allowed_slips(result.1, gaps, points, result.0)

  parabola = line.bent()
  straight = search(adopted, stretched, gaps, points, line)
  misfit = misfit_of(straight[0], points, line)
  spare = points.size - parabola.unknowns
  if spare <= 0 or quick_fit.excess(misfit, points.size, line) <= quick_fit.worst_excess {
    return (line, straight)
  }

  bent = search(adopted, stretched, gaps, points, parabola)
  if not is_far_better(misfit_of(bent[0], points, parabola), misfit, points.size, parabola) {
    return (line, straight)
  }

  if spare >= least_spare { return (parabola, bent) }
  others = bent.filter(it => not straight.has(it))
  (line, straight + others)
}

// The best fitting of these counts, and of those that slip one gap of count A or the one in use.
fn search(
  adopted: [Int],
  stretched: [List<Int>],
  gaps: [Gap],
  points: [Point],
  shape: Shape,
) -> List<List<Int>> {
  claim weighs_allowed_slips(result, gaps, points, shape)

  nearest = gaps.map(it => it.nearest.count())
  var forbidden = by_better_slips(nearest, points, shape)
  if adopted != nearest { forbidden += by_better_slips(adopted, points, shape) }

  spec slipped = by_allowed_slips(gaps)
  tried = Set.of([adopted.list()] + stretched + by_allowed_slips(gaps) + forbidden)
  plausible = best_fitting(tried, points, shape)
  prove every counts in slipped { tried.has(counts) }
  prove every counts in slipped {
    plausible.has(counts) or fits_clearly_worse(counts, plausible[0], points, shape)
  }

  plausible
}

// Each slip that the starting period allows is plausible, or fits clearly worse than the best.
spec fn weighs_allowed_slips(
  plausible: [List<Int>],
  gaps: [Gap],
  points: [Point],
  shape: Shape,
) -> Bool {
  not plausible.is_empty() and every i, gap in gaps {
    every count: Int {
      if is_allowed_slip(gap, count) {
        any counts: List<Int> {
          slips_only(counts, gaps, i, count)
            and (plausible.has(counts) or fits_clearly_worse(counts, plausible[0], points, shape))
        }
      }
    }
  }
}

fn is_far_better(misfit: F64, usual: F64, count: Int, shape: Shape) -> Bool {
  misfit < usual / 4.0 and quick_fit.is_ruled_out(usual, misfit, count, shape)
}

// Whether some slip of the gap at this position fits far better than these counts do.
spec fn is_beaten(counts: [Int], position: Int, points: [Point], shape: Shape) -> Bool {
  any slip in slips.of(counts, points, shape) {
    slip.position == position
      and is_far_better(slip.misfit, misfit_of(counts, points, shape), points.size, shape)
  }
}

// What each standing promises. `is_unopposed` says that all the plausible counts have this one, and
// that no slip of it fits far better.
spec fn is_fair(given: Standing, gap: Gap, count: Int, is_unopposed: Bool) -> Bool {
  nearest = gap.nearest.shown_count()
  is_uneven =
    (gap.span.number - (gap.nearest.number + gap.fraction)).abs() > 0.2 and not allows(gap, nearest)
  is_only_choice =
    count == nearest and not allows(gap, nearest - 1) and not allows(gap, nearest + 1)
  match given {
    :off_beat => is_uneven
    :firm => not is_uneven and is_unopposed and is_only_choice
    :confirmed => not is_uneven and is_unopposed and not is_only_choice
    :doubtful => not is_uneven and not (is_unopposed and is_only_choice)
  }
}

// The starting period allows a count that's within three standard deviations of the gap's length.
spec fn allows(gap: Gap, count: Int) -> Bool {
  Int.min_value() <= count <= Int.max_value()
    and (F64(count) + gap.fraction - gap.span.number).abs() < 3.0 * gap.spread.number
}

spec fn is_allowed_slip(gap: Gap, count: Int) -> Bool {
  count >= gap.ends.fewest()
    and (count - gap.nearest.shown_count()).abs() == 1
    and allows(gap, count)
}

// These are the nearest counts, but for `count` in one gap.
spec fn slips_only(counts: [Int], gaps: [Gap], position: Int, count: Int) -> Bool {
  counts.size == gaps.size and every i, gap in gaps {
    counts[i] == if i == position { count } else { gap.nearest.shown_count() }
  }
}

spec fn fits_clearly_worse(counts: [Int], best: [Int], points: [Point], shape: Shape) -> Bool {
  (misfit, least) = (misfit_of(counts, points, shape), misfit_of(best, points, shape))
  quick_fit.is_ruled_out(misfit, least, points.size, shape)
}

fn standing_of(gap: Gap, count: Int, is_contested: Bool, is_complete: Bool) -> Standing {
  claim is_fair(result, gap, count, not is_contested)

  is_open = has_second_choice(gap) or count != gap.nearest.count()
  standing(is_off_beat(gap), is_contested, is_open, is_complete)
}

table standing(is_uneven: Bool, is_contested: Bool, is_open: Bool, is_complete: Bool) -> Standing {
  true | _    | _     | _     => :off_beat
  _    | true | _     | _     => :doubtful
  _    | _    | true  | false => :doubtful
  _    | _    | true  | true  => :confirmed
  _    | _    | false | _     => :firm
}

fn is_within_reach(gap: Gap, count: Int) -> Bool {
  (F64(count) + gap.fraction - gap.span.number).abs() < 3.0 * gap.spread.number
}

// Whether the starting period allows some count other than the nearest.
pub fn has_second_choice(gap: Gap) -> Bool {
  is_within_reach(gap, gap.nearest.count() - 1) or is_within_reach(gap, gap.nearest.count() + 1)
}

pub fn is_off_beat(gap: Gap) -> Bool {
  (gap.span.number - (gap.nearest.number + gap.fraction)).abs() > 0.2
    and not is_within_reach(gap, gap.nearest.count())
}

// A wrong period miscounts several gaps at once, and slipping one at a time wouldn't find that. So
// this tries all that the starting period allows, in steps of a quarter cycle over the whole
// record.
fn by_trial_periods(gaps: [Gap]) -> (List<List<Int>>, Bool) {
  longest = gaps.max_by(it => it.span.number) else return ([], true)
  reach = min(0.5, 3.0 * longest.spread.number / max(1.0, longest.span.number))
  step = 0.25 / max(1.0, gaps.sum(it => it.span.number))
  needed = (reach / step).to_int_clamped()
  trials = min(needed, most_trials)
  found = List.filled_by(2 * trials + 1, i => {
    stretch = 1.0 + F64(i - trials) * step
    gaps.map(gap => {
      count = (gap.span.number * stretch - gap.fraction).round().to_int_clamped()
      if count >= gap.ends.fewest() and is_within_reach(gap, count) {
        count
      } else {
        gap.nearest.count()
      }
    })
  })

  (found, needed <= most_trials)
}

fn by_allowed_slips(gaps: [Gap]) -> List<List<Int>> {
  claim every i in 0..gaps.size {
    every count: Int { has_slip(result, gaps, i, count) }
  }

  nearest = gaps.map(it => it.nearest.count())
  var found = List<List<Int>>()
  for i, gap in gaps {
    for side, count in [nearest[i] - 1, nearest[i] + 1] {
      invariant every k in 0..i {
        has_slip(found, gaps, k, nearest[k] - 1) and has_slip(found, gaps, k, nearest[k] + 1)
      }

      invariant side < 1 or has_slip(found, gaps, i, nearest[i] - 1)
      invariant side < 2 or has_slip(found, gaps, i, nearest[i] + 1)

      if count < gap.ends.fewest() or not is_within_reach(gap, count) { continue }
      var counts = copy nearest
      counts[i] = count
      prove slips_only(counts, gaps, i, count)
      found.push(counts)
    }
  }

  found
}

// A catalog can be too sure of itself, so a slip that it forbids still counts if it fits far
// better. Then so do those that fit about as well, or the best would seem settled.
fn by_better_slips(counts: [Int], points: [Point], shape: Shape) -> List<List<Int>> {
  all = slips.of(counts, points, shape)
  least = all.map(it => it.misfit).min() else return []
  if not is_far_better(least, misfit_of(counts, points, shape), points.size, shape) { return [] }
  all
    .filter(it => not quick_fit.is_ruled_out(it.misfit, least, points.size, shape))
    .map(it => it.applied_to(counts))
}

// The positions of the gaps that a slip would fit far better, even if it isn't the best slip.
fn beaten_gaps(counts: [Int], points: [Point], shape: Shape) -> Set<Int> {
  claim every position: Int {
    result.has(position) == is_beaten(counts, position, points, shape)
  }

  usual = misfit_of(counts, points, shape)
  better = slips.of(counts, points, shape)
    .filter(it => is_far_better(it.misfit, usual, points.size, shape))
  Set.of(better.map(it => it.position))
}

spec fn has_slip(found: [List<Int>], gaps: [Gap], position: Int, count: Int) -> Bool {
  if gaps.get(position) is some(gap) and is_allowed_slip(gap, count) {
    any counts in found { slips_only(counts, gaps, position, count) }
  }
}

fn best_fitting(tried: Set<List<Int>>, points: [Point], shape: Shape) -> List<List<Int>> {
  claim not result.is_empty()
  claim every counts in tried {
    result.has(counts) or fits_clearly_worse(counts, result[0], points, shape)
  }

  var candidates = List<Candidate>()
  for counts in tried {
    invariant every it in candidates {
      misfit_of(it.counts, points, shape) returns _
        and identical(it.misfit, misfit_of(it.counts, points, shape))
    }

    invariant every done in tried {
      _rest.has(done) or any it in candidates { it.counts == done }
    }

    candidates.push(Candidate { counts, misfit: misfit_of(counts, points, shape) })
  }

  // Rounding leaves equally good counts in the order that they were tried.
  candidates.sort_by(it => it.misfit.round_to(2))
  best = candidates[0].misfit
  prove not quick_fit.is_ruled_out(best, best, points.size, shape)
  prove every it in candidates {
    misfit_of(it.counts, points, shape) returns _
      and identical(it.misfit, misfit_of(it.counts, points, shape))
  }

  close = candidates.filter(it => not quick_fit.is_ruled_out(it.misfit, best, points.size, shape))
  prove close.size > 0 and identical(close[0], candidates[0])
  prove every it in candidates {
    close.any(other => other.counts == it.counts)
      or fits_clearly_worse(it.counts, close[0].counts, points, shape)
  }

  close.map(it => it.counts)
}

fn misfit_of(counts: [Int], points: [Point], shape: Shape) -> F64 {
  quick_fit.chi_square(quick_fit.recounted(points, counts), shape)
}
