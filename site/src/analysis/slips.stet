// Measures how each slip of one gap would fit. There are twenty to a gap, so the timings on each
// side of it are summed up beforehand, and a slip takes no longer in a long record than in a short.
import ./cycles { Ends }
import ./quick_fit { Point, Shape }

const farthest = 10

// `extra` more cycles in the gap at this position, and the χ² that comes of that.
pub data TriedSlip { position: Int, extra: Int, misfit: F64 }

// Five rows that any line or parabola fits just as it does a whole run of timings. Their columns
// are the shift's, 1, the cycle, its square and the time, and only the upper triangle is ever
// filled. With no shift, the first row and column stay empty.
type Summary { rows: [[F64; 5]; 5] = [[0.0; 5]; 5] }

const square_column = 3

// Givens rotations, which keep the digits that sums of squares would lose.
fn Summary.add(edit self, take row: [F64; 5]) {
  for i in 0..5 {
    if row[i] == 0.0 { continue }
    length = (@rows[i][i] * @rows[i][i] + row[i] * row[i]).sqrt()
    if length == 0.0 { continue }
    (cosine, sine) = (@rows[i][i] / length, row[i] / length)
    for j in i..5 {
      kept = cosine * @rows[i][j] + sine * row[j]
      row[j] = cosine * row[j] - sine * @rows[i][j]
      @rows[i][j] = kept
    }
  }
}

// A summary of the first timing, then one of the first two, and so on.
fn running_summaries(points: [Point], shape: Shape) -> List<Summary> {
  var all = List<Summary>(), summary = Summary {}
  for point in points {
    root = point.weight.sqrt()
    shift = if shape.has_shift and point.kind() == :secondary { root } else { 0.0 }
    summary.add([
      shift,
      root,
      root * point.cycle,
      root * point.cycle * point.cycle,
      root * point.time,
    ])
    all.push(summary)
  }

  all
}

// The squares of cycles that are far from the weightiest timings would drown their bend.
fn centered(points: [Point]) -> List<Point> {
  middle = (points.sum(it => it.weight * it.cycle) / points.sum(it => it.weight)).round()
  points.map(it => Point { ..it, cycle: it.cycle - middle })
}

// The χ² of both runs together, once the later one's cycle numbers have gone up by `extra`.
fn joined_misfit(earlier: Summary, later: Summary, extra: F64, shape: Shape, eclipses: Int) -> F64 {
  var both = earlier
  for [shift, one, cycle, square, time] in later.rows {
    both.add([shift, one, cycle + extra * one, square + extra * (2.0 * cycle + extra * one), time])
  }

  // A fit can't find more unknowns than there are eclipses.
  var columns = min(shape.unknowns, eclipses) + if shape.has_shift { 0 } else { 1 }
  if shape.has_shift and eclipses == 4 and both.hides_bend() { columns = square_column }
  both.rows[columns..].sum(row => row[4] * row[4])
}

fn Summary.hides_bend(self) -> Bool {
  squares = @rows.map(row => row[square_column] * row[square_column])
  squares[square_column] <= quick_fit.rounding_share * squares.sum()
}

pub fn of(counts: [Int], points: [Point], shape: Shape) -> List<TriedSlip> {
  // Each gap is slipped by up to ten cycles either way, though never below zero.
  claim every position, count in counts {
    every extra in -10..=10 { is_tried(result, points, position, count, extra) }
  }

  recounted = centered(quick_fit.recounted(points, counts))
  (earlier, later) =
    (running_summaries(recounted, shape), running_summaries(recounted.reversed(), shape))
  steps = List.filled_by(counts.size, i => steps_in(ends_of(points, i), counts[i])).sum()
  var all = List<TriedSlip>()
  for position, count in counts {
    ends = ends_of(points, position)
    other_steps = steps - steps_in(ends, count)
    for extra in -farthest..=farthest {
      invariant every done in 0..position {
        every tried in -10..=10 { is_tried(all, points, done, counts[done], tried) }
      }

      invariant every tried in -10..extra { is_tried(all, points, position, count, tried) }

      if extra == 0 or count + extra < ends.fewest() { continue }

      eclipses = other_steps + steps_in(ends, count + extra) + 1
      misfit = joined_misfit(
        earlier[position],
        later[counts.size - 1 - position],
        F64(extra),
        shape,
        eclipses,
      )
      all.push(TriedSlip { position, extra, misfit })
    }
  }

  all
}

fn ends_of(points: [Point], position: Int) -> Ends {
  Ends { from: points[position].kind(), to: points[position + 1].kind() }
}

// This is 1 if a gap with these whole cycles goes on to another eclipse, and otherwise 0.
fn steps_in(ends: Ends, count: Int) -> Int {
  if count == 0 and ends.from == ends.to { 0 } else { 1 }
}

spec fn is_tried(all: [TriedSlip], points: [Point], position: Int, count: Int, extra: Int) -> Bool {
  extra == 0
    or count + extra < ends_of(points, position).fewest()
    or any it in all { it.position == position and it.extra == extra }
}

pub fn TriedSlip.applied_to(self, take counts: List<Int>) -> List<Int> {
  counts[@position] += @extra
  counts
}
