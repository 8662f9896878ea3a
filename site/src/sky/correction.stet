// Moves dates between clocks. The label that a date is shown with is also what decides whether it's
// corrected, and correcting it changes that label.
import time
import ../working/quantity { Quantity, date_recipe, given, on_clock, work }
import ./dates
import ./sun { Direction }

const add_light_time = date_recipe(
  "Time at the Sun",
  "t☉(t, τ) = t + τ / 86400",
  :hjd,
  note: "This time was read on Earth, so the light travel time is added, once.",
)

const remove_light_time = date_recipe(
  "Time on Earth",
  "t(t☉, τ) = t☉ - τ / 86400",
  :jd,
  note: "Predictions are made for the Sun. Taking off the light travel time says when to look.",
)

const remove_leap_seconds = date_recipe(
  "Time at the Sun",
  "t☉(t, L) = t - (32.184 + L) / 86400",
  :hjd,
  note: "A BJD already has its light travel time, so only its clock is changed, from TDB to UTC.",
)

// By the first two claims, correcting a date for a second time changes nothing.
pub fn to_sun(date: Quantity, star: Direction) -> Quantity {
  claim result.unit == :date(:hjd)
  claim if date.unit == :date(:hjd) { identical(result, date) }
  claim sun.light_time.calls.size == if date.unit == :date(:jd) { 1 } else { 0 }

  match date.unit {
    :date(:hjd) => date
    :date(:jd) => work(add_light_time, [date, sun.light_time(date, star)])
    :date(:bjd) => work(remove_leap_seconds, [date, leap_seconds(date.number)])
    :plain(_) => panic("only a date has a clock")
  }
}

// The light travel time that `to_sun` added to make this date, if it added any.
pub fn light_time_in(date: Quantity) -> Quantity? {
  :worked(method, [[_, light_time]]) = date.origin else return none
  if method == add_light_time { light_time } else { none }
}

pub fn to_earth(date: Quantity, star: Direction) -> Quantity {
  require date.unit == :date(:hjd)

  work(remove_light_time, [date, sun.light_time(date, star)])
}

// The months, as YYYYMM, that began just after a leap second.
const leap_months = [
  197207, 197301, 197401, 197501, 197601, 197701, 197801, 197901, 198001, 198107, 198207, 198307,
  198507, 198801, 199001, 199101, 199207, 199307, 199407, 199601, 199707, 199901, 200601, 200901,
  201207, 201507, 201701,
]

fn leap_seconds(julian: F64) -> Quantity {
  day = time.date(dates.to_moment(julian))
  seconds = 10 + leap_months.count(month => month <= day.year * 100 + day.month)
  detail = "From the table of leap seconds, which runs from 10 s in 1972 to 37 s since 2017."
  given("TAI − UTC", "{seconds}", :plain("s"), :chosen, detail)
}
