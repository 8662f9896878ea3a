// Decides which cycle counts can be trusted.
import ./cycles { Gap, Row }
import ./quick_fit { Point }

pub table Standing | label: Str           | is_trusted: Bool {
  firm             | "Firm"               | true
  confirmed        | "Settled by the fit" | true
  doubtful         | "Doubtful"           | false
  off_beat         | "Not a whole number" | false
}

// The cycles in each gap, and how badly a steady period fits if they're right.
data Candidate { counts: List<Int>, misfit: F64 }

// `plausible` has the counts that fit about as well as the best does, with that one first.
pub data Doubts { standings: List<Standing>, plausible: List<List<Int>> }

// Past this many trial periods on each side, the search stops short and settles nothing.
const most_trials = 1000

// `adopted` has the cycles in each gap, as they were counted for the rows.
pub fn assess(gaps: [Gap], adopted: [Int], rows: [Row]) -> Doubts {
  claim result.standings.size == gaps.size

  points = quick_fit.points(rows.filter(it => not it.eclipse.is_excluded))
  (stretched, is_complete) = by_trial_periods(gaps)
  var tried = Set<List<Int>>()
  for counts in [adopted.list()] + stretched + by_single_slips(gaps, points) {
    _ = tried.add(counts)
  }

  plausible = best_fitting(tried, points)

  var standings = List<Standing>()
  for i, gap in gaps {
    is_contested = plausible.any(counts => counts[i] != adopted[i])
    is_open = has_second_choice(gap) or adopted[i] != gap.nearest.count()
    standings.push(standing(is_off_beat(gap), is_contested, is_open, is_complete))
  }

  Doubts { standings, plausible }
}

table standing(is_uneven: Bool, is_contested: Bool, is_open: Bool, is_complete: Bool) -> Standing {
  true | _    | _     | _     => :off_beat
  _    | true | _     | _     => :doubtful
  _    | _    | true  | false => :doubtful
  _    | _    | true  | true  => :confirmed
  _    | _    | false | _     => :firm
}

fn is_within_reach(gap: Gap, count: Int) -> Bool {
  (F64(count) - gap.span.number).abs() < 3.0 * gap.spread.number
}

// Whether the starting period allows some count other than the nearest.
pub fn has_second_choice(gap: Gap) -> Bool {
  is_within_reach(gap, gap.nearest.count() - 1) or is_within_reach(gap, gap.nearest.count() + 1)
}

pub fn is_off_beat(gap: Gap) -> Bool {
  (gap.span.number - gap.nearest.number).abs() > 0.2
    and not is_within_reach(gap, gap.nearest.count())
}

// A wrong period miscounts several gaps at once, and slipping one at a time wouldn't find that. So
// this tries all that the starting period allows, in steps of a quarter cycle over the whole
// record.
fn by_trial_periods(gaps: [Gap]) -> (List<List<Int>>, Bool) {
  longest = gaps.max_by(it => it.span.number) else return ([], true)
  reach = min(0.5, 3.0 * longest.spread.number / max(1.0, longest.span.number))
  step = 0.25 / max(1.0, gaps.sum(it => it.span.number))
  needed = (reach / step).to_int_clamped()
  trials = min(needed, most_trials)
  found = List.filled_by(2 * trials + 1, i => {
    stretch = 1.0 + F64(i - trials) * step
    gaps.map(gap => {
      count = (gap.span.number * stretch).round().to_int_clamped()
      if is_within_reach(gap, count) { count } else { gap.nearest.count() }
    })
  })

  (found, needed <= most_trials)
}

// A catalog can be too sure of itself, so a slip that it forbids still counts if it fits far
// better.
fn by_single_slips(gaps: [Gap], points: [Point]) -> List<List<Int>> {
  nearest = gaps.map(it => it.nearest.count())
  usual = misfit_of(nearest, points)
  var found = List<List<Int>>()
  for i, gap in gaps {
    for count in [nearest[i] - 1, nearest[i] + 1] {
      if count < 0 { continue }
      var counts = copy nearest
      counts[i] = count
      misfit = misfit_of(counts, points)
      is_far_better = misfit < usual / 4.0 and quick_fit.is_ruled_out(usual, misfit, points.size)
      if is_far_better or is_within_reach(gap, count) { found.push(counts) }
    }
  }

  found
}

fn best_fitting(tried: Set<List<Int>>, points: [Point]) -> List<List<Int>> {
  var candidates = List<Candidate>()
  for counts in tried {
    candidates.push(Candidate { counts, misfit: misfit_of(counts, points) })
  }

  // Rounding leaves equally good counts in the order that they were tried.
  candidates.sort_by(it => it.misfit.round_to(2))
  best = candidates[0].misfit
  candidates
    .filter(it => not quick_fit.is_ruled_out(it.misfit, best, points.size))
    .map(it => it.counts)
}

fn misfit_of(counts: [Int], points: [Point]) -> F64 {
  var recounted = points.list()
  for i, count in counts { recounted[i + 1].cycle = recounted[i].cycle + F64(count) }
  quick_fit.chi_square(recounted)
}

pub proof fn excluded_rows_settle_no_doubt(gaps: [Gap], adopted: [Int], a: [Row], b: [Row]) {
  require cycles.have_same_rows_in_use(a, b)

  claim if assess(gaps, adopted, a) returns x and assess(gaps, adopted, b) returns y {
    identical(x, y)
  }
}
