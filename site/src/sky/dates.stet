// Dates as observers write them, and as Julian dates that carry their clock.
import json { Json }
import time
import ../working/clock { TimeScale }
import ../working/quantity { Quantity, Source, date_recipe, given, on_clock, work }
import ./correction

const unix_epoch = 2440587.5
const modified_offset = 2400000.5
const ms_per_day = 86_400_000.0
const year_2000 = 2451544.5
pub const days_per_year = 365.25

pub type Notation = julian(F64) | modified(F64) | calendar(Moment)

pub Notation is Json

// The formulas for the Sun hold from the year 1700 to 2200.
pub type Written = Notation where 2341972.5 <= julian_date(it) <= 2524593.5

pub fn julian_date(written: Notation) -> F64 {
  match written {
    :julian(days) => days
    :modified(days) => days + modified_offset
    :calendar(moment) => from_moment(moment)
  }
}

pub fn from_moment(moment: Moment) -> F64 { unix_epoch + F64(moment.ms()) / ms_per_day }

// To the nearest second.
pub fn to_moment(julian: F64) -> Moment {
  Moment.from_seconds(((julian - unix_epoch) * 86400.0).round().to_int() else panic("not a date"))
}

pub fn year(julian: F64) -> F64 { 2000.0 + (julian - year_2000) / days_per_year }

pub fn from_year(decimal_year: F64) -> F64 { year_2000 + (decimal_year - 2000.0) * days_per_year }

pub fn day_of(julian: F64) -> time.Date { time.date(to_moment(julian)) }

pub fn day_text(julian: F64) -> Text { "{day_of(julian)}" }

pub fn time_text(julian: F64) -> Text {
  of_day = time.time_of_day(to_moment(julian))
  "{of_day.hour.zero_pad(2)}:{of_day.minute.zero_pad(2)}:{of_day.second.zero_pad(2)}"
}

const from_modified = date_recipe(
  "Julian date",
  "t(M) = M + 2400000.5",
  :jd,
  note: "A modified Julian date leaves off the first two digits, and starts at midnight.",
)

const from_calendar = date_recipe(
  "Julian date",
  "t(D, h, m, s) = D + h / 24 + m / 1440 + s / 86400",
  :jd,
  note: "Julian days start at noon, so each midnight ends in .5.",
)

pub spec fn is_worked_from(date: Quantity, written: Written) -> Bool {
  match written {
    :julian(days) => date.origin is :given(_, _) and date.numeral == "{days}"
    :modified(days) => date.origin is :worked(_, [[short]]) and short.numeral == "{days}"
    :calendar(moment) => date.origin is :worked(_, [[midnight, hour, minute, _]])
      and midnight.numeral == "{from_moment(time.date(moment).start_of_day())}"
      and hour.numeral == "{time.time_of_day(moment).hour}"
      and minute.numeral == "{time.time_of_day(moment).minute}"
  }
}

// The Julian date of what someone wrote, on the same clock that they wrote it on.
pub fn worked(
  written: Written,
  scale: TimeScale,
  title: Str,
  source: Source,
  detail: Str,
) -> Quantity {
  claim correction.is_on(result, scale)
  claim is_worked_from(result, written)

  match written {
    :julian(days) => given(title, "{days}", :date(scale), source, detail)
    :modified(days) => {
      modified = given(title, "{days}", :plain("modified {scale.label}"), source, detail)
      work(on_clock(from_modified, scale), [modified])
    }
    :calendar(moment) => {
      (day, of_day) = (time.date(moment), time.time_of_day(moment))
      seconds = F64(of_day.second * 1000 + of_day.ms) / 1000.0
      work(on_clock(from_calendar, scale), [
        given("Start of {day}", "{from_moment(day.start_of_day())}", :date(scale), source, detail),
        given("Hour", "{of_day.hour}", :plain("h"), source, detail),
        given("Minute", "{of_day.minute}", :plain("min"), source, detail),
        given("Second", "{seconds}", :plain("s"), source, detail),
      ])
    }
  }
}

test "one instant has the same Julian date however it's written" {
  evening = time.parse("2000-01-01T18:30:36Z") else panic("unreadable")
  for written in [Notation.calendar(evening), :modified(51544.77125), :julian(2451545.27125)] {
    expect worked(written, :hjd, "Time", :timing, "").number == 2451545.27125
  }
}

expect "{day_text(2451545.27125)} {time_text(2451545.27125)}" == "2000-01-01 18:30:36"
expect "{day_text(2451545.499999)} {time_text(2451545.499999)}" == "2000-01-02 00:00:00"
