// Works out everything about a star, for each of its rival counts.
import ../notebook/star { Letter, Mark, Rival, Star }
import ../working/quantity { Quantity }
import ./changing { Changing }
import ./cycles { Ends, Gap, Row }
import ./doubt { Doubts }
import ./eclipses { Eclipse, Ephemeris, Night }
import ./kept
import ./quick_fit { Shape }
import ./shift
import ./steady { Steady }

// What follows from one count of the cycles. `counts` has the whole cycles in each gap.
pub data Solution {
  key letter: Letter,
  counts: List<Quantity>,
  rows: List<Row>,
  line: Steady?,
  parabola: Changing?,
}

pub data Study {
  ephemeris: Ephemeris,
  nights: List<Night>,
  gaps: List<Gap>,
  epoch_gap: Gap?,
  solutions: List<Solution>,
  adopted: Solution,
  doubts: Doubts,
}

pub fn of(subject: Star) -> Study {
  claim identical(result.ephemeris, eclipses.ephemeris(subject.catalog))

  // Each count has a row for every stored timing and every night that's timed, and no others.
  claim every solution in result.solutions { has_every_row(solution, subject, result.nights) }
  claim any solution in result.solutions { identical(solution, result.adopted) }

  // Count A comes first, and then each stored rival, with the cycles that it stored.
  claim result.solutions.size == subject.rivals.size + 1
  claim result.solutions[0].follows(Rival { letter: :a })
  claim every i, rival in subject.rivals { result.solutions[i + 1].follows(rival.in_force()) }

  // A count's phase is fitted just if that was chosen, and it has the eclipses for it.
  claim every solution in result.solutions {
    solution.line is none
      or solution.is_phase_fitted()
        == (subject.fits_phase and shift.can_be_fitted(solution.used_rows()))
  }

  // The doubts are about the count that was chosen, and the gaps between its timings in use.
  claim if any solution in result.solutions { solution.letter == subject.adopted } {
    result.adopted.letter == subject.adopted
  }

  claim identical(
    result.gaps,
    cycles.gaps(result.adopted.rows.map(it => it.eclipse), result.ephemeris),
  )
  claim identical(
    result.doubts,
    doubt.assess(
      result.gaps,
      result.adopted.whole_counts(),
      result.adopted.used_rows(),
      result.adopted.line_shape(),
    ),
  )

  ephemeris = eclipses.ephemeris(subject.catalog)
  (nights, all) = eclipses.time_all(subject.observations, ephemeris.direction)
  gaps = cycles.gaps(all, ephemeris)
  rivals = [Rival { letter: :a }] + subject.rivals.map(it => it.in_force())
  solutions = rivals.map(rival => solve(rival, all, gaps, ephemeris, subject.fits_phase))
  adopted = solutions.first_where(it => it.letter == subject.adopted) else solutions[0]
  doubts = doubt.assess(gaps, adopted.whole_counts(), adopted.used_rows(), adopted.line_shape())
  Study {
    ephemeris,
    nights,
    gaps,
    epoch_gap: cycles.epoch_gap(all, ephemeris),
    solutions,
    adopted,
    doubts,
  }
}

spec fn has_every_row(solution: Solution, subject: Star, nights: [Night]) -> Bool {
  eclipses.account_for(solution.rows.map(it => it.eclipse), nights, subject.observations)
}

spec fn Solution.follows(self, rival: Rival) -> Bool {
  @letter == rival.letter
    and cycles.step_by(@rows.filter(it => not it.eclipse.is_excluded), @counts)
    and if star.are_distinct(rival.marks) { kept.keep_cycles_of(@rows, rival) }
}

fn solve(
  rival: Rival,
  all: [Eclipse],
  gaps: [Gap],
  ephemeris: Ephemeris,
  fits_phase: Bool,
) -> Solution {
  claim identical(result.rows.map(it => it.eclipse), all)
  claim result.follows(rival)
  claim result.line is none
    or result.is_phase_fitted() == (fits_phase and shift.can_be_fitted(result.used_rows()))
  claim steady.fit(result.rows, ephemeris, fits_phase: fits_phase) returns _
    and identical(result.line, steady.fit(result.rows, ephemeris, fits_phase: fits_phase))
  claim if result.line is some(fitted) {
    changing.fit(fitted) returns _ and identical(result.parabola, changing.fit(fitted))
  } else {
    result.parabola is none
  }

  claim if rival.marks.is_empty() {
    identical(result.counts, gaps.map(it => it.nearest))
      and identical(result.rows, cycles.number(all, result.counts, ephemeris))
  } else {
    kept.number(rival, all, ephemeris) returns _
      and identical((result.counts, result.rows), kept.number(rival, all, ephemeris))
  }

  (counts, rows) = if rival.marks.is_empty() {
    nearest = gaps.map(it => it.nearest)
    (nearest, cycles.number(all, nearest, ephemeris))
  } else {
    kept.number(rival, all, ephemeris)
  }

  line = steady.fit(rows, ephemeris, fits_phase: fits_phase)
  parabola = if line is some(fitted) { changing.fit(fitted) } else { none }
  Solution { letter: rival.letter, counts, rows, line, parabola }
}

pub fn Solution.whole_counts(self) -> List<Int> { @counts.map(it => it.count()) }

// The same count, as it would be if the person chose to fit the phase.
pub fn Solution.with_phase_fitted(self, ephemeris: Ephemeris) -> Solution {
  line = steady.fit(@rows, ephemeris, fits_phase: true)
  parabola = if line is some(fitted) { changing.fit(fitted) } else { none }
  Solution { ..self, line, parabola }
}

pub fn Solution.is_phase_fitted(self) -> Bool { @line?.split is not none }

pub fn Solution.line_shape(self) -> Shape {
  if @is_phase_fitted() { :shifted_line } else { :line }
}

pub fn Solution.used_rows(self) -> List<Row> { @rows.filter(it => not it.eclipse.is_excluded) }

pub fn Solution.in_use(self) -> Solution { Solution { ..self, rows: @used_rows() } }

// The letter of the rival that has these cycles in its gaps, if one is kept.
pub fn Study.letter_of(self, counts: [Int]) -> Letter? {
  @solutions.first_where(it => it.whole_counts() == counts)?.letter
}

// The marks of a rival that has these cycles in the gaps.
pub fn Study.marks_for(self, counts: [Int]) -> List<Mark> {
  claim result.map(it => it.id) == @adopted.used_rows().map(it => it.eclipse.id)
  claim every i in 1..result.size { result[i].cycle - result[i - 1].cycle == counts.get(i - 1) }

  kept.marks(@adopted.used_rows().map(it => it.eclipse), counts)
}

// How many more cycles these are than count A has, in each gap where they differ.
pub fn Study.slips_for(self, counts: [Int]) -> List<Int> {
  List.filled_by(@gaps.size, i => counts[i] - @gaps[i].nearest.count()).filter(it => it != 0)
}

// The ends of a gap that's not a whole number, each of which would mend it by being the other kind.
pub fn Study.ends_to_switch(self, position: Int) -> List<Eclipse> {
  gap = @gaps[position]
  if not doubt.is_off_beat(gap) { return [] }
  used = @adopted.used_rows()
  choices = [
    (used[position].eclipse, Ends { ..gap.ends, from: gap.ends.from.other() }),
    (used[position + 1].eclipse, Ends { ..gap.ends, to: gap.ends.to.other() }),
  ]
  choices.filter(it => not doubt.is_off_beat(gap.between(it.1, @ephemeris))).map(it => it.0)
}

// Whether the search found this count implausible, and another that's kept fits clearly better.
pub fn Study.rules_out(self, solution: Solution) -> Bool {
  if @doubts.plausible.has(solution.whole_counts()) { return false }
  (shape, count) = (@doubts.shape, @gaps.size + 1)
  misfit = solution.misfit(shape) else return false
  @solutions.any(
    other => other.misfit(shape) is some(rival)
      and quick_fit.is_ruled_out(misfit.number, rival.number, count, shape)
  )
}

// With too few cycles for a parabola, the line fits as well as any would.
pub fn Solution.misfit(self, shape: Shape) -> Quantity? {
  if shape.is_bent and @parabola is some(curve) { return curve.quality.chi_square }
  @line?.quality.chi_square
}

// The two differ in nothing but the rows of excluded eclipses.
pub spec fn Solution.agrees_with(self, other: Solution) -> Bool {
  cycles.have_same_rows_in_use(@rows, other.rows)
    and identical(self, Solution { ..other, rows: @rows })
}

// This covers count A and every rival: their cycles, their O−C and both of their fits.
pub proof fn excluded_eclipses_have_no_part(
  rival: Rival,
  a: [Eclipse],
  b: [Eclipse],
  gaps: [Gap],
  ephemeris: Ephemeris,
  fits_phase: Bool,
) {
  require cycles.have_same_in_use(a, b)

  claim if solve(rival, a, gaps, ephemeris, fits_phase) returns x
      and solve(rival, b, gaps, ephemeris, fits_phase) returns y {
    x.agrees_with(y)
  }

  if solve(rival, a, gaps, ephemeris, fits_phase) returns x
      and solve(rival, b, gaps, ephemeris, fits_phase) returns y {
    steady.excluded_rows_are_not_fitted(x.rows, y.rows, ephemeris, fits_phase)
  }
}
