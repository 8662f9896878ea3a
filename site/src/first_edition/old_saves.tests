// The numbers that these stars open with were taken from the first edition.
import ../analysis/helpers { epoch, star_timed_at }
import ../analysis/study
import ../notebook/star { Curve, Reading }

fn opened(take subject: Star, slip_day: F64) -> Star {
  subject.rivals = [Rival { letter: :b, slips: [Slip { date: epoch + slip_day, cycles: 1 }] }]
  subject.adopted = :b
  up_to_date(subject)
}

fn numbers(subject: Star) -> List<Int> {
  study.of(subject).adopted.rows.map(it => it.cycle.count())
}

test "an old rival opens as it was last shown, even if it had been miscounted" {
  subject = opened(star_timed_at([0.0, 1.9986, 1998.6014, 2000.6, 999.3007]), 1000.3)
  expect numbers(subject) == [0, 1, 500, 1001, 1002]
  expect up_to_date(subject) == subject
}

test "an excluded timing opens with the number it had, and takes the nearest once it's restored" {
  var subject = star_timed_at([0.0, 2000.8, 3001.2])
  subject.toggle(2)
  subject = opened(subject, 1000.4)
  expect numbers(subject) == [0, 1002, 1502]
  subject.toggle(2)
  expect numbers(subject) == [0, 1001, 1502]
}

test "an old slip isn't lost because a timing at the end of its gap was excluded" {
  excluded = each([1].list(), [2].list(), [1, 2].list())
  var subject = star_timed_at([0.0, 2000.8])
  for id in excluded { subject.toggle(id) }
  subject = opened(subject, 1000.4)
  expect numbers(subject) == [0, 1000]
  for id in excluded { subject.toggle(id) }
  expect numbers(subject) == [0, 1001]
}

test "an old rival whose timings were all excluded is numbered from the one nearest the epoch" {
  var subject = star_timed_at([-2000.8, 0.0, 2000.8])
  for id in 1..=3 { subject.toggle(id) }
  subject = opened(subject, -1000.4)
  expect numbers(subject) == [-1000, 0, 1000]
  for id in 1..=3 { subject.toggle(id) }
  expect numbers(subject) == [-1001, 0, 1000]
}

test "removing a timing that an old save had excluded renumbers no other" {
  var subject = star_timed_at([0.0, 2000.8])
  subject.toggle(1)
  subject = opened(subject, 1000.4)
  subject.remove(1)
  expect numbers(subject) == [1000]
}

test "an old rival opens though all its timings were removed" {
  expect opened(star_timed_at([]), 1.0).rivals == [Rival { letter: :b }]
}

// The night's eclipse is at day 999.3007, where the rival puts cycle 500.
test "an old rival was counted through just the nights that the first edition could time" {
  (readings_before, last) = each((150, 1002), (20, 1001))
  readings = List.filled_by(301, i => Reading {
    time: :julian(epoch + 999.3007 + 0.001 * F64(i - readings_before)),
    brightness: 10.0 + 0.03 * F64(max(0, 15 - (i - readings_before).abs())),
    line: i + 1,
  })

  var subject = star_timed_at([0.0, 2000.6])
  expect subject.add("", :hjd, :curve(Curve { measure: :magnitude, readings }))
  expect numbers(opened(subject, 1000.3)) == [0, 500, last]
}

test "an old rival's excluded timing keeps its number when another timing's kind is changed" {
  var subject = star_timed_at([0.0, 2.0, 2000.8, 3001.2])
  subject.toggle(3)
  subject = opened(subject, 1000.4)
  expect numbers(subject) == [0, 1, 1002, 1502]
  subject.switch_kind(1)
  expect study.of(subject).adopted.rows[1..].map(it => it.cycle.count()) == [1, 1002, 1502]
}
