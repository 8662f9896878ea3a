// Asks whether a steady period fits, and if it doesn't, whether a few timings are to blame.
//
// An attempt is held to one of two bars. The usual bar is the scatter that any star is allowed, and
// it's for choosing whom to blame. The strict bar is for deciding that anyone is to blame at all,
// since a search that may move or drop timings can nearly always improve a fit.
import ../sky/sun { Direction }
import ./attempts { Attempt, Omission }
import ./cycles { Row }
import ./quick_fit { Shape }
import ./shift
import ./steady { Quality }

// The strict bar asks for scatter that's well under `quick_fit.worst_excess`.
const good_excess = 2.0

// A χ² that's within this of another is as good, to within two standard deviations.
const two_deviations_squared = 4.0

const most_wrong_clocks = 8

pub type Culprit = clocks(ids: List<Int>) | timing(id: Int)

// `whole` is the attempt on all the rows in use, and `omissions` are its own. `parabola` says how
// well a changing period fits them, and `has_bend` whether that would be believed.
pub type Inquiry {
  used: [Row],
  direction: Direction,
  parabola: Quality,
  has_bend: Bool,
  whole: Attempt,
  omissions: List<Omission>,
}

pub fn Inquiry.new(
  used: [Row],
  shape: Shape,
  direction: Direction,
  parabola: Quality,
  has_bend: Bool,
) -> Inquiry {
  whole = Attempt(quick_fit.points(used), shape)
  omissions = whole.omissions()
  Inquiry { used, direction, parabola, has_bend, whole, omissions }
}

pub fn Inquiry.finds_nothing_amiss(self) -> Bool {
  not (@whole.is_poor() or @has_bend or @has_blunder())
}

pub fn Inquiry.finds_true_bend(self) -> Bool { @has_bend and not @whole.owes_bend_to_blunders() }

pub fn Inquiry.culprit(self) -> Culprit? {
  ids = @wrong_clocks() else return @blame_one([try @stray()])

  // Changing a few good clocks can make up for one bad timing, so that one comes first.
  suspects = @spoilers()
  if suspects.is_empty() { :clocks(ids) } else { @blame_one(suspects) }
}

fn Inquiry.has_blunder(self) -> Bool { @whole.is_blunder(attempts.best_of(@omissions)) }

fn Inquiry.meets_usual_bar(self, attempt: Attempt) -> Bool {
  not attempt.is_poor() and not @keeps_bend(attempt)
}

// To explain a bend away, an attempt also has to do about as well as the parabola does.
fn Inquiry.meets_strict_bar(self, attempt: Attempt, most_excess: F64 = good_excess) -> Bool {
  attempt.misfit <= most_excess * @parabola.freedom.number
    and (not @has_bend or attempt.misfit <= @parabola.chi_square.number + two_deviations_squared)
    and not attempt.has_blunder()
}

fn Inquiry.keeps_bend(self, attempt: Attempt) -> Bool {
  @has_bend and attempt.is_beaten_by_parabola()
}

// The ids of the few timings, if any, that would meet the strict bar on the other clock.
fn Inquiry.wrong_clocks(self) -> List<Int>? {
  shifts = List.filled_by(@used.size, i => @to_other_clock(i))
  var attempt = copy @whole, moved = List<Int>()
  for _ in 0..min(most_wrong_clocks, (@used.size - 1) / 4) {
    unmoved = List.filled_by(@used.size, i => i).filter(i => not moved.has(i))
    best = try unmoved.min_by(i => attempt.with_moved(i, shifts[i]).misfit)
    attempt = attempt.with_moved(best, shifts[best])
    moved.push(best)
    if @meets_strict_bar(attempt) { return moved.sorted().map(i => @used[i].eclipse.id) }
  }

  none
}

// How many days later a timing would be at the Sun, if it had been on the other clock.
fn Inquiry.to_other_clock(self, position: Int) -> F64 {
  eclipse = @used[position].eclipse
  days = sun.light_time(eclipse.seen, @direction).number / 86400.0
  if eclipse.scale.is_corrected { days } else { -days }
}

// The position of the worst timing, if the others meet the strict bar and keep no bend. This is for
// when no clocks would do, so nothing has yet shown that anyone is to blame.
fn Inquiry.stray(self) -> Int? {
  worst = attempts.best_of(@omissions)
  others = @whole.after(worst)

  // A blunder is plain by itself, so the others may scatter as much as any star's do.
  most_excess = if @whole.is_blunder(worst) { quick_fit.worst_excess } else { good_excess }
  if not @meets_strict_bar(others, most_excess: most_excess) or @keeps_bend(others) { return none }
  @ranked(@ties_with(worst))[0].position
}

// The positions of the timings, if any, without which the others would meet the usual bar. The best
// has to leave no blunder, and it's followed by those that do about as well. This is for when
// clocks would be blamed, so the bar is lower than a stray's.
fn Inquiry.spoilers(self) -> List<Int> {
  ranked = @ranked(@omissions)
  best = ranked.first_where(it => @meets_usual_bar(@whole.after(it))) else return []
  if @whole.after(best).has_blunder() { return [] }
  ranked
    .filter(it => it.misfit <= best.misfit + two_deviations_squared)
    .filter(it => @meets_usual_bar(@whole.after(it)))
    .map(it => it.position)
}

// These omissions, with the best first. One that leaves too few of a kind to fit the phase is
// measured with the phase held, or the shift would absorb the error of the timing that's left.
fn Inquiry.ranked(self, omissions: [Omission]) -> List<Omission> {
  omissions
    .map(it => {
      needs_held_phase = it.shape.has_shift
        and not shift.can_be_fitted(@used[..it.position] + @used[it.position + 1..])
      if needs_held_phase { @whole.omission(it.position, :line) } else { it }
    })
    .sorted_by(it => it.misfit)
}

// With a fitted shift, a kind's only two timings can't be told apart until they're ranked.
fn Inquiry.ties_with(self, omission: Omission) -> List<Omission> {
  kind = @used[omission.position].eclipse.kind
  alike = @omissions.filter(it => @used[it.position].eclipse.kind == kind)
  if omission.shape.has_shift and alike.size == 2 { alike } else { [omission] }
}

// Each suspect would explain the misfit alone. A clock is blamed only if changing it would meet the
// usual bar, and bring its timing within three standard deviations of the line through the others.
fn Inquiry.blame_one(self, suspects: [Int]) -> Culprit {
  for position in suspects {
    mended = @whole.with_moved(position, @to_other_clock(position))
    others = @omissions[position]
    is_still_out =
      quick_fit.is_ruled_out(mended.misfit, others.misfit, @used.size - 1, others.shape)
    if not is_still_out and @meets_usual_bar(mended) {
      return :clocks([@used[position].eclipse.id])
    }
  }

  :timing(@used[suspects[0]].eclipse.id)
}
