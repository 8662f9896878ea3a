import random
import ../notebook/star { Phase, Star }
import ./helpers { epoch, star_timed_at, uneven_star, use_slipped, with_secondaries }

fn from_day(day: F64, days: F64, model: Model = :steady, site: Site? = none) -> Outlook {
  Outlook { start: epoch + day, days, model, site }
}

// Two timings, 200 days apart, with 100 or 101 cycles between them.
fn two_rivals() -> Study {
  var timed = star_timed_at([0.0, 200.0], period_error: 0.01)
  _ = timed.keep_rival(study.of(timed).marks_for([101]))
  study.of(timed)
}

test "the eclipses in the outlook are listed, each with its uncertainty" {
  all = occasions(study.of(star_timed_at([0.0, 200.0])), from_day(395.0, 6.0))
  expect all.map(it => it.adopted.at_sun.number - epoch) == [396.0, 398.0, 400.0]

  // Twice the second timing less the first has √5 times their uncertainty of 1.44 minutes.
  // That would be 3.22, but the working takes the period's uncertainty as shown, to three figures.
  expect all[2].adopted.error.printed() == "3.21 min" and all[2].contrast is none
}

test "it's the time on Earth that decides whether an eclipse is still to come" {
  // In mid-November this star is opposite the Sun, so its light gets here eight minutes early.
  found = study.of(star_timed_at([0.0, 200.0]))
  expect occasions(found, from_day(399.993, 1.0))[0].adopted.cycle.numeral == "200"
  expect occasions(found, from_day(399.996, 1.0))[0].adopted.cycle.numeral == "201"
}

test "rivals drift apart, and come together again after as long as the gap" {
  all = occasions(two_rivals(), from_day(201.0, 200.0))

  // Each prediction is shown as ± 1.45 minutes, and 28.5 / √(1.45² + 1.45² + 1.44²) is 11.4.
  expect all[0].contrast?.minutes.numeral == "28.51" and all[0].power() == 11.4
  expect all[99].contrast?.minutes.numeral == "0.00"
  expect most_telling(all)[0].adopted.cycle.numeral == "150"
  expect first_decisive(all)?.adopted.cycle.numeral == "101"
}

test "an eclipse that can't be watched is never recommended" {
  all = occasions(
    two_rivals(),
    from_day(201.0, 200.0, site: Site { latitude: 30.0, longitude: -120.0 }),
  )
  expect not all[0].suits_all
  expect most_telling(all).size > 0
    and most_telling(all).all(it => it.adopted.sky?.seeing() == :good)
  expect first_decisive(all)?.adopted.sky?.seeing() == :good
}

test "a parabola that turns back predicts nothing" {
  found = study.of(star_timed_at([0.0, 2.1, 4.0]))
  expect occasions(found, from_day(9000.0, 30.0, model: :changing)).is_empty()
}

test "two timings a cycle apart lose track of the star within a few years" {
  found = study.of(star_timed_at([0.0, 2.0]))
  expect not occasions(found, from_day(400.0, 1.0))[0].adopted.is_lost(found)
  expect occasions(found, from_day(600.0, 1.0))[0].adopted.is_lost(found)
}

test "of three rivals, the two that are closest set an eclipse's power" {
  var timed = star_timed_at([0.0, 200.0], period_error: 0.01)
  _ = timed.keep_rival(study.of(timed).marks_for([102]))
  _ = timed.keep_rival(study.of(timed).marks_for([103]))

  // 200/102 and 200/103 days differ by 27.41 minutes.
  expect occasions(study.of(timed), from_day(201.0, 2.0))[0].contrast?.minutes.numeral == "27.41"
}

// These are the figures that the fits' own tests take from the normal equations.
test "each count is predicted with the model that was asked for, and that model's uncertainty" {
  (model, error) = each((Model.steady, "5.49 min"), (Model.changing, "1.84 min"))
  var timed = uneven_star()
  use_slipped(edit timed, _ => 0)
  next = occasions(study.of(timed), from_day(5999.0, 2.0, model: model))[0]
  expect next.adopted.cycle.numeral == "3000" and next.adopted.error.printed() == error
  expect next.others.map(it => it.error.printed()) == ["{error}"]
}

test "a prediction's uncertainty matches how far off it is, over many stars" {
  set_time_limit(120s)
  (model, bend) = each((Model.steady, 0.0), (Model.changing, 1e-8))
  squares = List.filled_by(200, seed => {
    var rng = random.new(seed)
    days = List.filled_by(12, i => true_day(100 * i, bend) + 0.001 * rng.normal())
    next = occasions(study.of(star_timed_at(days)), from_day(3999.0, 2.0, model: model))[0].adopted
    (1440.0 * (next.at_sun.number - epoch - true_day(2000, bend)) / next.error.number).powi(2)
  })

  expect 0.8 < (squares.sum() / 200.0).sqrt() < 1.1
}

fn true_day(cycle: Int, bend: F64) -> F64 { 2.00001 * F64(cycle) + bend * F64(cycle * cycle) }

test "an eclipse's power allows for the uncertainty of each rival" {
  var timed = star_timed_at([0.0, 2.0, 200.0], period_error: 0.01, error: 0.005)
  _ = timed.keep_rival(study.of(timed).marks_for([1, 100]))
  next = occasions(study.of(timed), from_day(279.0, 2.0))[0]
  (own, other) = (next.adopted.error.number, next.others[0].error.number)
  expect other > 2.0 * own

  // A new timing is taken to be good to 0.005 days, or 7.2 minutes.
  apart = next.contrast?.minutes.number else panic("no contrast")
  expect next.power().is_near(apart / (own * own + other * other + 7.2 * 7.2).sqrt(), 0.05)
}

type Extra = Int where -3 <= it <= 3
type Place = Int where 0 <= it < 4

// The timings allow `middle` cycles more than count A has, or one more than that.
test "a recommended time is one when a count that's in the running has an eclipse" (
  middle: Extra,
  extras: [Extra; 3],
  adopted: Place,
) {
  period = 200.0 / (100.5 + F64(middle))
  var timed = star_timed_at([0.0, period, 200.0 - period, 200.0], period_error: 0.03, error: 0.003)
  for extra in extras {
    use_slipped(edit timed, gap => if gap == 1 { extra } else { 0 })
  }

  timed.adopted = Letter.all[adopted]
  found = study.of(timed)
  running = found.solutions.filter(it => not found.rules_out(it))
  advised = most_telling(occasions(found, from_day(221.0, 4.0)))
  for occasion in advised {
    expect running.filter_map(it => it.line).any(line => {
      cycles = (occasion.adopted.at_sun.number - line.epoch.number) / line.period.number
      cycles.is_near(cycles.round(), 0.00001)
    })
  }

  is_open = Set.of(running.map(it => it.whole_counts())).size > 1
  if is_open and not found.rules_out(found.adopted) { expect not advised.is_empty() }
}

type Hour = Int where 0 <= it < 48
type Degrees = Int where -60 <= it <= 60

// The counts in the running whose eclipse is still to come, and is in a dark sky at its own time.
fn dark_by(occasion: Occasion, found: Study, outlook: Outlook) -> List<Letter> {
  site = outlook.site else panic("no site")
  ([occasion.adopted] + occasion.others)
    .filter(it => contenders(found).has(it.letter) and it.on_earth.number >= outlook.start)
    .filter(it => horizon.sky_at(it.on_earth, found.ephemeris.direction, site).seeing() == :good)
    .map(it => it.letter)
}

// The rivals' eclipses are some hours from count A's, and count D is ruled out.
test "eclipses are recommended if they're dark by every count, or failing that by some" (
  hour: Hour,
  east: Degrees,
  extras: [Extra; 2],
  adopted: Place,
) {
  var timed = star_timed_at([0.0, 2.0, 9998.0, 10000.0], period_error: 0.0004)
  for extra in [Int(extras[0]), Int(extras[1]), 200] {
    use_slipped(edit timed, gap => if gap == 1 { extra } else { 0 })
  }

  timed.adopted = Letter.all[adopted % 3]
  found = study.of(timed)
  site = Site { latitude: 40.0, longitude: 3.0 * F64(east) }
  outlook = from_day(10_620.0 + F64(hour) / 24.0, 12.0, site: site)
  all = occasions(found, outlook)
  running = contenders(found).size
  by_every = all.filter(it => dark_by(it, found, outlook).size == running)
  by_some = all.filter(it => not dark_by(it, found, outlook).is_empty())
  wanted = if running < 2 { [] } else if by_every.is_empty() { by_some } else { by_every }
  expect most_telling(all).map(it => it.adopted.cycle.count()).sorted()
    == wanted.map(it => it.adopted.cycle.count())
  expect first_decisive(all)?.adopted.cycle.count()
    == wanted.first_where(it => it.power() >= 5.0)?.adopted.cycle.count()
}

test "the timetable has each eclipse of the kinds that are shown, in order of time" (
  phase: Phase,
  hour: Hour,
  shown: Shown,
) {
  found = study.of(with_secondaries(star_timed_at([0.0, 200.0]), [], phase: phase))
  outlook = Outlook { ..from_day(400.0 + F64(hour) / 24.0, 5.0), shown }
  wanted = List
    .filled_by(20, i => (Kind.all[i % 2], 396.0 + 2.0 * F64(i / 2) + 2.0 * phase * F64(i % 2)))
    .filter(it => shown == :both or (shown == :primaries) == (it.0 == :primary))
    .filter(((_, day)) => {
      at_sun = quantity.given("", "{epoch + day}", :date(:hjd), :chosen, "")
      0.0 <= correction.to_earth(at_sun, found.ephemeris.direction).number - outlook.start <= 5.0
    })

  listed = occasions(found, outlook).map(it => it.adopted)
  expect listed.map(it => it.kind) == wanted.map(it => it.0)
  for i, next in listed {
    expect next.at_sun.number.is_near(epoch + wanted[i].1, 0.000001)
  }
}

test "with both kinds shown, the limits are on the whole timetable" {
  long = study.of(star_timed_at([0.0, 200.0], period: 100.0))
  next = occasions(long, Outlook { ..from_day(210.0, 30.0), shown: :both })
  expect next.map(it => it.adopted.cycle.numeral) == ["2.5"]
  short = study.of(star_timed_at([0.0, 2.0], period: 0.02))
  all = occasions(short, Outlook { ..from_day(10.0, 30.0), shown: :both })
  expect all.size == 1200 and all[1199].adopted.cycle.number - all[0].adopted.cycle.number == 599.5
}

// By then, count B's primaries come with count A's secondaries.
test "rivals are compared by eclipses of the same kind" {
  all = occasions(two_rivals(), Outlook { ..from_day(299.5, 2.0), shown: :both })
  expect all.map(it => it.adopted.cycle.numeral) == ["150", "150.5"]
  expect all.all(
    it => it.others.map(other => other.kind) == [it.adopted.kind] and it.power() > 100.0
  )
}

test "a rival's secondary tonight is a candidate, though the count in use has had its own" {
  var timed = star_timed_at([1.0, 3.0, 9999.0, 10001.0], period_error: 0.0004)
  timed = with_secondaries(timed, [1, 2, 3, 4])
  use_slipped(edit timed, gap => if gap == 1 { -1 } else { 0 })
  found = study.of(Star { ..timed, adopted: :a })
  (shown, first) =
    each((Shown.primaries, "5734"), (Shown.secondaries, "5733.5"), (Shown.both, "5733.5"))
  outlook = Outlook {
    ..from_day(11_467.125, 3.0, site: Site { latitude: 20.0, longitude: 0.0 }),
    shown,
  }

  expect candidates(occasions(found, outlook), found, outlook)[0].adopted.cycle.numeral == first
}

test "with the phase fitted, a secondary's uncertainty matches how far off it is" {
  set_time_limit(120s)
  (model, bend) = each((Model.steady, 0.0), (Model.changing, 1e-8))
  squares = List.filled_by(200, seed => {
    var rng = random.new(seed)
    days = List.filled_by(12, i => {
      (if i < 2 { true_secondary(100 * i, bend) } else { true_day(100 * i, bend) })
        + 0.001 * rng.normal()
    })

    found = study.of(Star { ..with_secondaries(star_timed_at(days), [1, 2]), fits_phase: true })
    next = occasions(found, Outlook {
      ..from_day(1600.0, 2.0, model: model),
      shown: :secondaries,
    })[0].adopted

    (1440.0 * (next.at_sun.number - epoch - true_secondary(800, bend)) / next.error.number).powi(2)
  })

  expect 0.8 < (squares.sum() / 200.0).sqrt() < 1.1
}

fn true_secondary(orbit: Int, bend: F64) -> F64 {
  (true_day(orbit, bend) + true_day(orbit + 1, bend)) / 2.0 + 0.03
}
