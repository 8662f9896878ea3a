import random
import ../notebook/star { Curve, Kind, Mark, Phase, Reading }
import ./doubt { Standing }
import ./helpers { add_timing, epoch, star_timed_at, use_slipped, with_secondaries }

fn standings(subject: Star) -> List<Standing> { of(subject).doubts.standings }

test "a short gap is firm, and a long one is doubtful" {
  timed = star_timed_at([0.0, 10.0, 20010.6], period_error: 0.00006)
  expect standings(timed) == [:firm, :doubtful]
  expect of(timed).doubts.plausible == [[5, 10000], [5, 10001]]
}

test "a long run of timings settles a gap that the catalog can't" {
  timed = star_timed_at([0.0, 1000.03, 2000.06, 22000.66], period_error: 0.00006)
  expect standings(timed) == [:firm, :firm, :confirmed]
}

test "gaps that can only slip together are doubtful too" {
  timed = star_timed_at([0.0, 20000.0, 40000.0], period_error: 0.0001)
  expect standings(timed) == [:doubtful, :doubtful]
  expect of(timed).doubts.plausible == [[10000, 10000], [9999, 9999], [10001, 10001]]
}

test "an overconfident catalog doesn't hide a slip that fits far better" {
  // The true period is 2.0002 days, so the long gap has 10,000 cycles and not 10,001.
  var timed = star_timed_at([0.0, 200.02, 400.04, 20402.04, 20602.06])
  expect standings(timed) == [:firm, :firm, :doubtful, :firm]

  timed.adopted = timed.keep_rival(of(timed).marks_for([100, 100, 10000, 100])) else panic("full")
  found = of(timed)
  expect found.doubts.standings == [:firm, :firm, :confirmed, :firm]
  expect found.adopted.line?.period.numeral == "2.00020000000"
  expect found.solutions.map(it => found.rules_out(it)) == [true, false]
  expect found.letter_of([100, 100, 10000, 100]) == :b
}

test "a search that stops short settles nothing" {
  timed = star_timed_at([0.0, 2.0, 22.0, 202.0, 2002.0, 20002.0], period_error: 0.05)
  expect standings(timed) == [:firm, :firm, :doubtful, :doubtful, :doubtful]
}

test "a secondary eclipse is called out" {
  expect standings(star_timed_at([0.0, 20.0, 41.0])) == [:firm, :off_beat]
}

test "a star with no gaps has no doubts" {
  expect standings(star_timed_at([])).is_empty() and standings(star_timed_at([2.0])).is_empty()
}

// Each star has three short seasons with long gaps between, and a period that's within two
// standard deviations of its catalog's.
test "no gap that's miscounted is trusted" {
  set_time_limit(120s)
  var miscounted = 0, confirmed = 0
  for seed in 0..300 {
    var rng = random.new(seed)
    period = 2.0 + 0.0004 * (2.0 * rng.float() - 1.0)
    true_counts = List.filled_by(8, i => 1 + rng.below(if i % 3 == 2 { 8000 } else { 20 }))
    days = List.filled_by(9, i => period * F64(true_counts[..i].sum()) + 0.001 * rng.normal())
    found = of(star_timed_at(days, period_error: 0.0002))
    for i, count in found.adopted.whole_counts() {
      standing = found.doubts.standings[i]
      if standing == :confirmed { confirmed += 1 }
      if count == true_counts[i] { continue }
      miscounted += 1
      expect not standing.is_trusted
    }
  }

  expect miscounted > 100 and confirmed > 100
}

// Each timing's cycle number in the count that's in use, by its id.
fn numbers(subject: Star) -> Map<Int, Int> {
  Map.of(of(subject).adopted.rows, row => (row.eclipse.id, row.cycle.count()))
}

type Extra = Int where -3 <= it <= 3
type Id = Int where 1 <= it <= 8
type Change = add(i16) | toggle(Id) | remove(Id)

test "a rival keeps its cycles, whatever is added, excluded, restored or removed" (
  dates: [i16; 5],
  extras: [Extra; 4],
  changes: [Change],
) {
  var subject = star_timed_at(dates.map(it => 0.37 * F64(it)))
  use_slipped(edit subject, gap => extras[gap])
  kept = numbers(subject)
  for change in changes {
    match change {
      :add(date) => _ = add_timing(edit subject, 0.37 * F64(date))
      :toggle(id) => subject.toggle(id)
      :remove(id) => subject.remove(id)
    }

    rival = of(subject).adopted
    for row in rival.rows {
      if kept.get(row.eclipse.id) is some(cycle) { expect row.cycle.count() == cycle }
    }

    used = rival.used_rows().map(it => it.cycle.count())
    for i, count in rival.whole_counts() { expect count == used[i + 1] - used[i] and count >= 0 }
  }
}

type Cycle = Int where -3000 <= it <= 3000

test "timings that fall where a rival puts its eclipses never count against it" (
  extra: Extra,
  added: [Cycle],
) {
  period = 2000.6 / F64(1000 + extra)
  var subject = star_timed_at([0.0, period, 2000.6 - period, 2000.6])
  use_slipped(edit subject, gap => if gap == 1 { extra } else { 0 })
  for cycle in added {
    if add_timing(edit subject, period * F64(cycle)) {
      expect numbers(subject).get(subject.next_id - 1) == cycle
    }
  }

  found = of(subject)
  expect found.adopted.line?.quality.chi_square.numeral == "0.00"
  expect not found.rules_out(found.adopted)
}

test "a rival keeps its cycles when the starting period is edited" {
  var subject = star_timed_at([0.0, 2000.6])
  use_slipped(edit subject, _ => 1)
  subject.catalog.period = 1.9986014
  expect of(subject).solutions.map(it => it.whole_counts()) == [[1001], [1001]]
}

test "a rival with no period of its own counts onward by the starting period" {
  extra = each(0, 1)
  var subject = star_timed_at([0.0, 0.001])
  use_slipped(edit subject, _ => extra)
  expect add_timing(edit subject, 200.0)
  expect of(subject).adopted.whole_counts() == [extra, 100]
}

test "the clock of an excluded timing doesn't change how a rival counts the others" {
  var subject = star_timed_at([0.0, 20.0])
  use_slipped(edit subject, _ => 1)
  expect add_timing(edit subject, 20000.0)
  subject.toggle(2)
  expect numbers(subject).values() == [0, 11, 11000]
  subject.relabel(2, :jd)
  expect numbers(subject).values() == [0, 11, 11000]
}

// The period lengthens by 36 ms a year, which has moved the oldest timings by most of a cycle.
test "a changing period doesn't settle a wrong count, or rule out the right one" {
  true_cycles = [-40000, -39500, -39000, -4000, -3000, -1500, 0, 1500, 3000, 4000]
  days = true_cycles.map(it => 0.4 * F64(it) + 2.25e-10 * F64(it * it))
  var subject = star_timed_at(days, period: 0.4, period_error: 0.000005)
  true_counts = List.filled_by(9, i => true_cycles[i + 1] - true_cycles[i])
  expect subject.keep_rival(of(subject).marks_for(true_counts)) == :b
  found = of(subject)
  expect found.slips_for(true_counts) == [1]
  expect (found.doubts.standings[2], found.solutions.map(it => found.rules_out(it)))
    == (:doubtful, [true, false])

  subject.adopted = :b
  expect standings(subject)[2] == :confirmed
}

// Each has three seasons of four timings. Its period starts at the catalog's, and changes evenly
// by up to two of the catalog's standard deviations.
test "no gap of a changing star is trusted if it's miscounted, nor is its true count ruled out" {
  set_time_limit(120s)
  var miscounted = 0, confirmed = 0
  for seed in 0..300 {
    var rng = random.new(seed)
    true_counts = List.filled_by(11, i => 1 + rng.below(if i % 4 == 3 { 8000 } else { 200 }))
    bend = 0.0002 * (2.0 * rng.float() - 1.0) / F64(true_counts.sum())
    days = List.filled_by(12, i => {
      cycle = F64(true_counts[..i].sum())
      2.0 * cycle + bend * cycle * cycle + 0.001 * rng.normal()
    })

    var subject = star_timed_at(days, period_error: 0.0002)
    nearest = of(subject)
    _ = subject.keep_rival(nearest.marks_for(true_counts))
    subject.adopted =
      subject.keep_rival(nearest.marks_for(nearest.doubts.plausible[0])) else panic("no room")
    best = of(subject)
    for found in [nearest, best] {
      for i, count in found.adopted.whole_counts() {
        if found.doubts.standings[i] == :confirmed { confirmed += 1 }
        if count == true_counts[i] { continue }
        miscounted += 1
        expect (seed, found.doubts.standings[i].is_trusted) == (seed, false)
      }
    }

    expect not best.rules_out(best.solutions[1])
  }

  expect miscounted > 50 and confirmed > 100
}

test "with few timings, a changing period raises a doubt but doesn't settle it" {
  days = [-40000.0, -39000.0, -4000.0, 0.0, 4000.0].map(it => 0.4 * it + 2.25e-10 * it * it)
  var subject = star_timed_at(days, period: 0.4, period_error: 0.000005)
  use_slipped(edit subject, gap => if gap == 1 { 1 } else { 0 })
  subject.adopted = each(Letter.a, Letter.b)
  found = of(subject)
  expect found.doubts.standings[1] == :doubtful
    and not found.solutions.any(it => found.rules_out(it))
}

// Five timings, of which those that are flagged are secondaries, with a rival in use.
fn with_mixed_rival(timings: [(i16, Bool)], phase: Phase, extras: [Extra]) -> Star {
  ids = List.filled_by(timings.size, i => i + 1).filter(id => timings[id - 1].1)
  var subject =
    with_secondaries(star_timed_at(timings.map(it => 0.37 * F64(it.0))), ids, phase: phase)
  use_slipped(edit subject, gap => extras[gap])
  subject
}

fn cycles_of(subject: Star) -> List<Text> { of(subject).adopted.rows.map(it => it.cycle.numeral) }

test "a rival keeps its whole cycles when the phase is edited" (
  timings: [(i16, Bool); 5],
  phases: [Phase; 2],
  extras: [Extra; 4],
) {
  var subject = with_mixed_rival(timings, phases[0], extras)
  before = of(subject).adopted
  subject.catalog.phase = phases[1]
  after = of(subject).adopted
  expect after.whole_counts() == before.whole_counts()
  expect after.rows.map(it => it.cycle.number.floor())
    == before.rows.map(it => it.cycle.number.floor())
}

test "a phase that's far from the old one doesn't renumber a rival that starts at a secondary" {
  var subject = with_secondaries(star_timed_at([0.7, 2.0]), [1], phase: 0.35)
  use_slipped(edit subject, _ => 1)
  subject.catalog.phase = 0.9
  expect cycles_of(subject) == ["0.9", "2"]
}

test "while a timing's kind is changed, a rival is as if made without it, even once it's gone" (
  timings: [(i16, Bool); 5],
  phase: Phase,
  extras: [Extra; 4],
  id: Id,
  change: Change,
) {
  var subject = with_mixed_rival(timings, phase, extras)
  var without = copy subject
  without.rivals[0].marks.retain(it => it.id != id)
  var both = [subject, without]
  for edit it in both {
    it.switch_kind(id)
    match change {
      :add(date) => _ = add_timing(edit it, 0.37 * F64(date))
      :toggle(_) => it.toggle(id)
      :remove(_) => it.remove(id)
    }
  }

  expect cycles_of(both[0]) == cycles_of(both[1])
}

type Tenth = Int where -60 <= it <= 260

test "a rival counts no gap below zero, wherever timings of either kind are added" (
  added: [(Tenth, Kind); 5],
  phase: Phase,
) {
  var subject = with_secondaries(star_timed_at([0.0, 20.0]), [], phase: phase)
  use_slipped(edit subject, _ => 1)
  for (tenths, kind) in added { _ = add_timing(edit subject, 0.1 * F64(tenths), kind: kind) }
  rows = of(subject).adopted.rows
  for i in 1..rows.size { expect rows[i].cycle.number >= rows[i - 1].cycle.number }
  expect rows.filter(it => it.eclipse.id <= 2).map(it => it.cycle.numeral) == ["0", "11"]
}

test "a secondary that a rival wasn't made from takes the nearest one by the rival's period" {
  var subject = with_secondaries(star_timed_at([0.0, 22.0]), [], phase: 0.9)
  use_slipped(edit subject, _ => -1)
  for cycle in [-20.1, 4.9, 21.9] {
    expect add_timing(edit subject, 2.2 * cycle)
    subject.switch_kind(subject.next_id - 1)
  }

  expect cycles_of(subject) == ["-20.1", "0", "4.9", "10", "21.9"]
}

test "only an end that would mend its gap is offered" {
  ways: List<(F64, List<Int>, List<Int>)> = [
    (20.0, [], []),
    (20.6, [], [2]),
    (21.4, [], [1]),
    (20.0, [2], [1, 2]),
    (21.4, [1, 2], [2]),
  ]

  for (day, secondaries, ids) in ways {
    found = of(with_secondaries(star_timed_at([0.0, day]), secondaries, phase: 0.3))
    expect (day, found.ends_to_switch(0).map(it => it.id)) == (day, ids)
  }

  found = of(with_secondaries(star_timed_at([0.0, 21.0]), [], phase: 0.1))
  expect found.doubts.standings == [:off_beat] and found.ends_to_switch(0).is_empty()
}

// The night is flat but for a noisy dawn, which was timed when this rival was kept.
test "a rival keeps its cycles though a night that it was made from is no longer timed" {
  magnitudes = List.filled_by(40, i => 10.0 + 0.01 * F64(i % 2))
    + [9.97, 9.95, 10.05, 10.02, 10.07, 9.96, 9.94, 10.03, 9.98]
  readings = List.filled_by(49, i => Reading {
    time: :julian(epoch + 999.785 + 0.005 * F64(i)),
    brightness: magnitudes[i],
    line: i + 1,
  })

  var subject = star_timed_at([0.0, 2000.0])
  expect subject.add("", :hjd, :curve(Curve { measure: :magnitude, readings }))
  marks = [
    Mark { id: 1, date: epoch, cycle: 0 },
    Mark { id: 3, date: epoch + 1000.0, cycle: 501 },
    Mark { id: 2, date: epoch + 2000.0, cycle: 1001 },
  ]
  subject.adopted = subject.keep_rival(marks) else panic("no room")
  expect of(subject).nights is [night] and night.outcome is :untimed(:no_dip)
  expect cycles_of(subject) == ["0", "1001"]
}
