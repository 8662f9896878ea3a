// Works out everything about a star, for each of its rival counts.
import ../notebook/star { Letter, Rival, Slip, Star }
import ../working/quantity { Quantity }
import ./changing { Changing }
import ./cycles { Gap, Row }
import ./doubt { Doubts }
import ./eclipses { Eclipse, Ephemeris, Night }
import ./quick_fit
import ./steady { Steady }

// What follows from one count of the cycles. `counts` has the cycles in each gap.
pub data Solution {
  key letter: Letter,
  counts: List<Quantity>,
  rows: List<Row>,
  line: Steady?,
  parabola: Changing?,
}

pub data Study {
  ephemeris: Ephemeris,
  nights: List<Night>,
  gaps: List<Gap>,
  epoch_gap: Gap?,
  solutions: List<Solution>,
  adopted: Solution,
  doubts: Doubts,
}

pub fn of(subject: Star) -> Study {
  ephemeris = eclipses.ephemeris(subject.catalog)
  (nights, all) = eclipses.time_all(subject.observations, ephemeris.direction)
  gaps = cycles.gaps(all, ephemeris)
  rivals = [Rival { letter: :a, slips: [] }] + subject.rivals
  solutions = rivals.map(rival => solve(rival, all, gaps, ephemeris))
  adopted = solutions.first_where(it => it.letter == subject.adopted) else solutions[0]
  doubts = doubt.assess(gaps, adopted.whole_counts(), adopted.rows)
  Study {
    ephemeris,
    nights,
    gaps,
    epoch_gap: cycles.epoch_gap(all, ephemeris),
    solutions,
    adopted,
    doubts,
  }
}

fn solve(rival: Rival, all: [Eclipse], gaps: [Gap], ephemeris: Ephemeris) -> Solution {
  counts = gaps.map(gap => gap.counted(rival.slips))
  rows = cycles.number(all, counts, ephemeris)
  line = steady.fit(rows, ephemeris)
  parabola = if line is some(fitted) { changing.fit(fitted) } else { none }
  Solution { letter: rival.letter, counts, rows, line, parabola }
}

pub fn Solution.whole_counts(self) -> List<Int> { @counts.map(it => it.count()) }

pub fn Solution.used_rows(self) -> List<Row> { @rows.filter(it => not it.eclipse.is_excluded) }

// The letter of the rival that has these cycles in its gaps, if one is kept.
pub fn Study.letter_of(self, counts: [Int]) -> Letter? {
  @solutions.first_where(it => it.whole_counts() == counts)?.letter
}

// The slips that put these cycles in the gaps.
pub fn Study.slips_for(self, counts: [Int]) -> List<Slip> {
  var slips = List<Slip>()
  for i, gap in @gaps {
    extra = counts[i] - gap.nearest.count()
    if extra != 0 {
      slips.push(Slip { date: (gap.from + gap.to) / 2.0, cycles: i32(extra) })
    }
  }

  slips
}

// Whether another of the counts that are kept fits clearly better.
pub fn Study.rules_out(self, solution: Solution) -> Bool {
  line = solution.line else return false
  misfit = line.quality.chi_square.number
  @solutions.any(
    other => other.line is some(rival)
      and quick_fit.is_ruled_out(misfit, rival.quality.chi_square.number, line.terms.size)
  )
}
