// Compares what pastes add with a model that counts time in whole millionths of a day.
import time
import ../analysis/helpers { star_timed_at }
import ../working/clock { TimeScale }
import ./adding
import ./pasted_readings
import ./pasted_timings
import ./star { Star }

type Tick = Int where 0 <= it <= 40
type Form = julian | modified | calendar

// A calendar date is only good to a millisecond, so its ticks are multiples of five.
type Stamp { tick: Tick, form: Form } where form != :calendar or tick % 5 == 0

// The date that's this many millionths of a day after JD 2461360.5.
fn written(stamp: Stamp) -> Text {
  match stamp.form {
    :julian => "2461360.{500_000 + stamp.tick}"
    :modified => "MJD 61360.{stamp.tick.zero_pad(6)}"
    :calendar => {
      midnight = time.parse("2026-11-16T00:00:00Z") else panic("unreadable")
      time.format(midnight + Duration.from_ms(stamp.tick / 5 * 432))
    }
  }
}

fn is_same_time(a: Stamp, b: Stamp) -> Bool { (a.tick - b.tick).abs() <= 6 }

fn label(scale: TimeScale) -> Str {
  if scale == :jd { "" } else { scale.name }
}

test "a timing is skipped just if the star or its own paste has one within 0.000006 days" (
  pastes: [[(Stamp, TimeScale)]],
  excluded: u8,
) {
  var subject = star_timed_at([]), stored = List<Stamp>()
  for rows in pastes {
    text = rows.map(((stamp, scale)) => {
      "{if stamp.form == :modified { "" } else { label(scale) }} {written(stamp)}"
    })

    pasted = pasted_timings.read(text.join("\n"), :jd)
    expect pasted.found.size == rows.size
    var seen = copy stored, repeats = 0
    for (stamp, _) in rows {
      if seen.any(it => is_same_time(it, stamp)) { repeats += 1 } else { stored.push(stamp) }
      seen.push(stamp)
    }

    expect adding.add_timings(edit subject, pasted.found) == repeats
    expect subject.observations.size == stored.size
    subject.toggle(Int(excluded) % 4)
    before = copy subject
    expect adding.add_timings(edit subject, pasted.found) == rows.size and subject == before
  }
}

type Level = Int where -1 <= it <= 1
type Glimpse { stamp: Stamp, level: Level }
type Night = List<Glimpse> where 1 <= it.size <= 6

fn has_most_of(longer: [Glimpse], shorter: [Glimpse]) -> Bool {
  shared =
    shorter.count(a => longer.any(b => is_same_time(a.stamp, b.stamp) and a.level == b.level))
  shorter.size <= longer.size and 2 * shared > shorter.size
}

fn add_night(edit subject: Star, night: Night) {
  pasted = pasted_readings.read(night.map(it => "{written(it.stamp)} {it.level}.0").join("\n"), :jd)
  expect pasted.found.size == night.size
  adding.add_night(edit subject, pasted, "", :flux)
}

test "a night is refused just if a stored one shares over half of the shorter one's readings" (
  nights: [Night],
) {
  var subject = star_timed_at([]), stored = List<Night>()
  for night in nights {
    if not stored.any(it => has_most_of(it, night) or has_most_of(night, it)) { stored.push(night) }
    add_night(edit subject, night)
    expect subject.observations.size == stored.size
    subject.toggle_reading(1, 0)
    subject.toggle(2)
    subject.relabel(1, :hjd)
    before = copy subject
    add_night(edit subject, night)
    expect subject == before
  }
}

test "a brightness of −0 is the same as one of 0" {
  var subject = star_timed_at([])
  for night in ["2461360.1 0.0\n2461360.2 -0.0\n2461360.3 0.0", "2461360.1 -0.0\n2461360.2 0.0"] {
    adding.add_night(edit subject, pasted_readings.read(night, :jd), "", :magnitude)
  }

  expect subject.observations.size == 1
}
