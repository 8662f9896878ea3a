// Moves dates between clocks. The label that a date is shown with is also what decides whether it's
// corrected, and correcting it changes that label.
import time
import ../working/clock { TimeScale }
import ../working/quantity { Quantity, Recipe, date_recipe, given, on_clock, work }
import ./dates
import ./sun { Direction }

const add_light_time = date_recipe(
  "Time at the Sun",
  "t☉(t, τ) = t + τ / 86400",
  :hjd,
  note: "This time was read on Earth, so the light travel time is added, once.",
)

const remove_light_time = date_recipe(
  "Time on Earth",
  "t(t☉, τ) = t☉ - τ / 86400",
  :jd,
  note: "Predictions are made for the Sun. Taking off the light travel time says when to look.",
)

const remove_leap_seconds = date_recipe(
  "Time at the Sun",
  "t☉(t, L) = t - (32.184 + L) / 86400",
  :hjd,
  note: "A BJD already has its light travel time, so only its clock is changed, from TDB to UTC.",
)

// How many light travel times are in a date. This goes by its working, and not by its label: the
// one that the written date behind it may have come with, plus those added, less those taken off.
pub spec fn light_times(date: Quantity) -> Int {
  if date.origin is :worked(method, [[from, ..]]) and from.unit is :date(_) {
    added = if identical(method, add_light_time) { 1 } else { 0 }
    removed = if identical(method, remove_light_time) { 1 } else { 0 }
    return light_times(from) + added - removed
  }

  if date.unit is :date(:hjd | :bjd) { 1 } else { 0 }
}

// The date has this label, and its working bears that out.
pub spec fn is_on(date: Quantity, scale: TimeScale) -> Bool {
  date.unit == :date(scale) and light_times(date) == if scale == :jd { 0 } else { 1 }
}

// `at_sun` is `seen` after just the one step, if any, that its clock calls for.
pub spec fn is_moved_to_sun(at_sun: Quantity, seen: Quantity) -> Bool {
  match seen.unit {
    :date(:hjd) => identical(at_sun, seen)
    :date(:jd) => is_one_step(at_sun, add_light_time, seen)
    :date(:bjd) => is_one_step(at_sun, remove_leap_seconds, seen)
    :plain(_) => false
  }
}

pub spec fn is_moved_to_earth(on_earth: Quantity, at_sun: Quantity) -> Bool {
  is_one_step(on_earth, remove_light_time, at_sun)
}

spec fn is_one_step(date: Quantity, step: Recipe, start: Quantity) -> Bool {
  date.origin is :worked(method, [[from, _]]) and identical(method, step) and identical(from, start)
}

// By the first two claims, correcting a date for a second time changes nothing.
pub fn to_sun(date: Quantity, star: Direction) -> Quantity {
  claim result.unit == :date(:hjd)
  claim if date.unit == :date(:hjd) { identical(result, date) }
  claim sun.light_time.calls.size == if date.unit == :date(:jd) { 1 } else { 0 }
  claim is_moved_to_sun(result, date)
  claim if date.unit is :date(scale) and is_on(date, scale) { light_times(result) == 1 }

  match date.unit {
    :date(:hjd) => date
    :date(:jd) => work(add_light_time, [date, sun.light_time(date, star)])
    :date(:bjd) => work(remove_leap_seconds, [date, leap_seconds(date.number)])
    :plain(_) => panic("only a date has a clock")
  }
}

// The light travel time that `to_sun` added to make this date, if it added any.
pub fn light_time_in(date: Quantity) -> Quantity? {
  :worked(method, [[_, light_time]]) = date.origin else return none
  if method == add_light_time { light_time } else { none }
}

pub fn to_earth(date: Quantity, star: Direction) -> Quantity {
  require date.unit == :date(:hjd)
  claim is_moved_to_earth(result, date)
  claim if is_on(date, :hjd) { is_on(result, :jd) }

  work(remove_light_time, [date, sun.light_time(date, star)])
}

// The months, as YYYYMM, that began just after a leap second.
const leap_months = [
  197207, 197301, 197401, 197501, 197601, 197701, 197801, 197901, 198001, 198107, 198207, 198307,
  198507, 198801, 199001, 199101, 199207, 199307, 199407, 199601, 199707, 199901, 200601, 200901,
  201207, 201507, 201701,
]

fn leap_seconds(julian: F64) -> Quantity {
  day = time.date(dates.to_moment(julian))
  seconds = 10 + leap_months.count(month => month <= day.year * 100 + day.month)
  detail = "From the table of leap seconds, which runs from 10 s in 1972 to 37 s since 2017."
  given("TAI − UTC", "{seconds}", :plain("s"), :chosen, detail)
}
