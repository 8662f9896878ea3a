import json
import ../notebook/star { Kind, Timing }
import ../working/clock { TimeScale }
import ./helpers { epoch, star_timed_at }
import ./study
import ./v_nights { VNight }

fn press(edit subject: Star, day: Str) {
  rows = study.of(subject).adopted.rows
  exclude_before(edit subject, time.Date.parse(day) else panic("not a date"), rows)
}

fn excluded(subject: Star) -> List<Int> {
  subject.observations.filter(it => it.is_excluded).map(it => it.id)
}

fn counted(subject: Star) -> Int { left_out(subject, study.of(subject).adopted.rows) }

// These are in 1995, 1998, 2001 and 2003.
fn four_timings() -> Star { star_timed_at([0.0, 1000.0, 2000.0, 3000.0]) }

test "a timing that was unticked by hand stays out, wherever the cutoff goes" {
  var subject = four_timings()
  subject.toggle(2)
  before = copy subject
  press(edit subject, "2002-01-01")
  expect excluded(subject) == [1, 2, 3] and counted(subject) == 2
  press(edit subject, "1996-01-01")
  expect excluded(subject) == [1, 2] and counted(subject) == 1
  subject.restore_earlier()
  expect subject == before
}

test "a timing that's ticked and unticked again is still the cutoff's" {
  var subject = four_timings()
  press(edit subject, "2002-01-01")
  for count in [2, 3] {
    subject.toggle(2)
    expect counted(subject) == count
  }

  subject.restore_earlier()
  expect subject == four_timings()
}

// HJD 2450000.5 is the midnight that begins 1995-10-10.
test "a timing that's shown as midnight is on the new day" {
  var subject = star_timed_at([each(0.499994, 0.499995, 0.5)])
  press(edit subject, "1995-10-10")
  shown = dates.day_text(study.of(subject).adopted.rows[0].eclipse.seen.number)
  expect counted(subject) == if shown == "1995-10-09" { 1 } else { 0 }
}

test "a night counts only while it's timed, and is restored even if it no longer is" {
  var subject = star_timed_at([])
  expect subject.add("", :jd, :curve(VNight { first: epoch }.curve()))
  press(edit subject, "2000-01-01")
  expect counted(subject) == 1
  for position in 0..11 { subject.toggle_reading(1, position) }
  expect counted(subject) == 0
  subject.restore_earlier()
  expect excluded(subject).is_empty()
  press(edit subject, "2000-01-01")
  expect excluded(subject).is_empty()
}

test "a cutoff on any date at all is read back as it was saved" (day: time.Date) {
  var subject = four_timings()
  press(edit subject, each("{day}", "0000-01-01", "9999-12-31"))
  expect json.try_decode<Star>(json.encode(subject)) == subject and subject.has_distinct_ids()
}

// It would claim the next timing that's added.
test "a cutoff can't name a timing that's still to come" {
  var subject = four_timings()
  press(edit subject, "2030-01-01")
  subject.remove(4)
  expect subject.has_distinct_ids() and not Star { ..subject, next_id: 4 }.has_distinct_ids()
}

type Day = Int where 10 <= it <= 15
type Minute = Int where -10 <= it <= 10
type Id = Int where 1 <= it <= 6

// A timing that's within minutes of the start of this day of October 1995.
type Entry { day: Day, minute: Minute, scale: TimeScale, kind: Kind }

type Step = add(Entry) | toggle(Id) | remove(Id) | press(Day) | restore

test "pressing the buttons does what ticking the boxes one at a time would" (
  start: [Entry; 4],
  steps: [Step; 12],
) {
  var subject = star_timed_at([]), by_hand = star_timed_at([])
  var day_of = Map<Int, Int>(), unticked = List<Int>()
  for step in start.map(it => Step.add(it)) + steps {
    match step {
      :add(Entry { day, minute, scale, kind }) => {
        date = (epoch + F64(day) - 9.5 + F64(minute) / 1440.0).round_to(6)
        timing = Timing { time: :julian(date), error: 0.001 }
        day_of[by_hand.next_id] = if minute < 0 { day - 1 } else { day }
        expect subject.add("", scale, :timing(timing), kind: kind)
          == by_hand.add("", scale, :timing(timing), kind: kind)
      }
      :toggle(id) => {
        subject.toggle(id)
        by_hand.toggle(id)
      }
      :remove(id) => {
        subject.remove(id)
        by_hand.remove(id)
      }
      :press(_) | :restore => {
        for id in excluded(by_hand).filter(it => unticked.has(it)) { by_hand.toggle(id) }
        unticked = []
        if step is :press(day) {
          press(edit subject, "1995-10-{day}")
          in_use = by_hand.observations.filter(it => not it.is_excluded).map(it => it.id)
          unticked = in_use.filter(id => (day_of.get(id) else panic("never added")) < day)
          for id in unticked { by_hand.toggle(id) }
        } else {
          subject.restore_earlier()
        }
      }
    }

    expect Star { ..subject, cutoff: none } == by_hand
    expect counted(subject) == excluded(by_hand).count(id => unticked.has(id))
  }
}
