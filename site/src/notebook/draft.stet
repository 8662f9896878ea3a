// A star's catalog entry, as it's typed into a form.
import time
import ../sky/dates { Written }
import ../working/clock { TimeScale }
import ./lines
import ./refusals { refuse }
import ./star { Catalog, Declination, Period, PeriodError, Phase, RightAscension, Star }

// The phase isn't typed with the rest, and is only carried along.
pub data Draft {
  name: Text = "",
  right_ascension: Text = "",
  declination: Text = "",
  epoch: Text = "",
  epoch_scale: TimeScale? = none,
  period: Text = "",
  period_error: Text = "",
  phase: Phase = 0.5,
}

pub fn of(subject: Star) -> Draft {
  catalog = subject.catalog
  Draft {
    name: subject.name,
    right_ascension: in_sixtieths(catalog.right_ascension / 15.0),
    declination: "{if catalog.declination < 0.0 { "−" } else { "+" }}{in_sixtieths(catalog.declination)}",
    epoch: as_written(catalog.epoch),
    epoch_scale: catalog.epoch_scale,
    period: catalog.period.without_exponent(),
    period_error: catalog.period_error.without_exponent(),
    phase: catalog.phase,
  }
}

// Fails with a sentence about the first field that's wrong.
pub fn Draft.read(self) -> (Text, Catalog) {
  // The epoch is stored with the clock that was found for it, which its own label may have settled.
  claim if succeeds {
    lines.on_one_clock(@epoch, @epoch_scale).0 is [line]
      and identical(result.1.epoch, line.time)
      and result.1.epoch_scale == line.scale
  }

  if @name.is_blank() { refuse("Give the star a name.") }
  right_ascension = read_right_ascension(@right_ascension)
    else refuse("Write the right ascension as 03 08 10.1, or in degrees as 47.042°.")
  declination = Declination.of(read_sixtieths(@declination) else 999.0)
    else refuse("Write the declination as +40 57 20, or in degrees as 40.956.")

  (epochs, problems) = lines.on_one_clock(@epoch, @epoch_scale)
  [epoch] =
    epochs else refuse("The epoch can't be used: {problems.first()?.reason else "it has no date"}.")

  period = Period.of(@period.trim().to_float() else 0.0)
    else refuse("Give a period from 0.02 to 10,000 days.")
  stated = if @period_error.is_blank() {
    implied_error(@period.trim())
  } else {
    @period_error.trim().to_float() else 0.0
  }

  period_error = PeriodError.of(stated)
    else refuse("Give the period's uncertainty in days, above zero, or leave it blank.")

  (
    @name.trim(),
    Catalog {
      right_ascension,
      declination,
      epoch: epoch.time,
      epoch_scale: epoch.scale,
      period,
      period_error,
      phase: @phase,
    },
  )
}

// None if it isn't a phase. A blank is the usual one.
pub fn read_phase(text: Str) -> Phase? {
  if text.is_blank() { 0.5 } else { Phase.of(try text.trim().to_float()) }
}

// Five in the last digit that was written.
fn implied_error(period: Str) -> F64 {
  written = period.lower_ascii()
  (digits, exponent) = written.cut('e')
  F64.from_decimal(5, (exponent?.to_int() else 0) - (digits.cut('.').1?.size else 0))
}

// A lone number might be hours or degrees, so it has to say which.
fn read_right_ascension(text: Str) -> RightAscension? {
  number = try read_sixtieths(text)
  if text.contains("°") or text.has('d') { return RightAscension.of(number) }
  if text.trim().to_float() is not none { return none }
  RightAscension.of(number * 15.0)
}

fn read_sixtieths(text: Str) -> F64? {
  var spaced = text.trim().replace("−", "-")

  // The sign is read by itself, or −00 30 would lose it.
  sign = if spaced.starts_with("-") { -1.0 } else { 1.0 }
  for mark in [":", "h", "d", "m", "s", "°", "'", "\"", "′", "\u{2033}"] {
    spaced = spaced.replace(mark, " ")
  }

  parts = spaced.words().list()
  if not 1 <= parts.size <= 3 { return none }

  // An "s" that doesn't come straight after the seconds may mean south.
  if text.cut('s') is (before, some(_)) {
    if parts.size < 3 or before.bytes.last() is not some('0'..='9') { return none }
  }

  var total = 0.0
  for i, part in parts {
    number = try part.to_float()
    if i > 0 and not 0.0 <= number < 60.0 { return none }
    total += number.abs() / 60.0.powi(i)
  }

  sign * total
}

fn in_sixtieths(number: F64) -> Text {
  hundredths = (number.abs() * 360_000.0).round().to_int_clamped()
  [whole, minutes, seconds, rest] = [
    hundredths / 360_000,
    hundredths / 6000 % 60,
    hundredths / 100 % 60,
    hundredths % 100,
  ]
  "{whole.zero_pad(2)} {minutes.zero_pad(2)} {seconds.zero_pad(2)}.{rest.zero_pad(2)}"
}

fn as_written(date: Written) -> Text {
  if date is :calendar(moment) { return time.format(moment) }
  days = dates.julian_date(date)

  // A Julian date is only read back if it has a decimal point.
  if days == days.floor() { days.to_fixed(1) } else { "{days}" }
}
