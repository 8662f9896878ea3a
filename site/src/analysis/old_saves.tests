// The numbers that these stars open with were taken from the first edition.
import ./helpers { epoch, star_timed_at }
import ./study

fn opened(take subject: Star, slip_day: F64) -> Star {
  subject.rivals = [Rival { letter: :b, slips: [Slip { date: epoch + slip_day, cycles: 1 }] }]
  subject.adopted = :b
  up_to_date(subject)
}

fn numbers(subject: Star) -> List<Int> {
  study.of(subject).adopted.rows.map(it => it.cycle.count())
}

test "an old rival opens as it was last shown, even if it had been miscounted" {
  subject = opened(star_timed_at([0.0, 1.9986, 1998.6014, 2000.6, 999.3007]), 1000.3)
  expect numbers(subject) == [0, 1, 500, 1001, 1002]
  expect up_to_date(subject) == subject
}

test "an excluded timing opens with the number it had, and takes the nearest once it's restored" {
  var subject = star_timed_at([0.0, 2000.8, 3001.2])
  subject.toggle(2)
  subject = opened(subject, 1000.4)
  expect numbers(subject) == [0, 1002, 1502]
  subject.toggle(2)
  expect numbers(subject) == [0, 1001, 1502]
}

test "an old slip isn't lost because a timing at the end of its gap was excluded" {
  excluded = each([1].list(), [2].list(), [1, 2].list())
  var subject = star_timed_at([0.0, 2000.8])
  for id in excluded { subject.toggle(id) }
  subject = opened(subject, 1000.4)
  expect numbers(subject) == [0, 1000]
  for id in excluded { subject.toggle(id) }
  expect numbers(subject) == [0, 1001]
}

test "an old rival opens though all its timings were removed" {
  expect opened(star_timed_at([]), 1.0).rivals == [Rival { letter: :b }]
}
