// Tells when two pieces of evidence are one observation, whatever their clocks.
import ../sky/dates { Written }
import ./star { Evidence, Reading }

// 0.000006 days, with a little over for the rounding of two Julian dates.
const widest_repeat = 0.000006001

pub fn are_at_one_time(first: Written, second: Written) -> Bool {
  (dates.julian_date(first) - dates.julian_date(second)).abs() <= widest_repeat
}

pub fn are_one(first: Evidence, second: Evidence) -> Bool {
  claim if second is :timing(new) {
    result == (first is :timing(had) and are_at_one_time(had.time, new.time))
  }

  match (first, second) {
    (:timing(a), :timing(b)) => are_at_one_time(a.time, b.time)
    (:curve(a), :curve(b)) =>
      is_mostly_in(a.readings, b.readings) or is_mostly_in(b.readings, a.readings)
    else => false
  }
}

// Whether the first night is no longer than the second, and over half of its readings are there.
fn is_mostly_in(shorter: [Reading], longer: [Reading]) -> Bool {
  if shorter.size > longer.size { return false }
  sorted = longer.sorted_by(it => (it.brightness, dates.julian_date(it.time)))
  2 * shorter.count(it => is_among(it, sorted)) > shorter.size
}

fn is_among(reading: Reading, sorted: [Reading]) -> Bool {
  earliest = (reading.brightness, dates.julian_date(reading.time) - widest_repeat)
  next = sorted.partition_point(it => (it.brightness, dates.julian_date(it.time)) < earliest)
  sorted.get(next) is some(other)
    and other.brightness == reading.brightness
    and are_at_one_time(other.time, reading.time)
}
