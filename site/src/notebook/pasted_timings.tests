import ../sky/dates
import ./pasted_readings

fn scales(text: Str, chosen: TimeScale?) -> List<TimeScale> {
  read(text, chosen).found.map(it => it.scale)
}

fn reasons(text: Str, chosen: TimeScale?) -> List<Text> {
  read(text, chosen).problems.map(it => "{it.line}: {it.reason}")
}

test "a timing has a time, and may have an uncertainty, a clock and a label" {
  found = read("2451234.5678 ± 0.0004 HJD A. Smith\n\n2451300.25, by eye", :jd).found
  expect found == [
    PastedTiming {
      label: "A. Smith",
      scale: :hjd,
      timing: Timing { time: :julian(2451234.5678), error: 0.0004 },
    },
    PastedTiming {
      label: "by eye",
      scale: :jd,
      timing: Timing { time: :julian(2451300.25), error: 0.003, is_error_assumed: true },
    },
  ]
}

test "the same instant can be written in several ways" {
  text = each(
    "MJD 51544.75",
    "JD 2451545.25",
    "2000-01-01 18:00",
    "2000-01-01T18:00Z",
    "2000-01-01 18:00:00 UTC",
    "2000-01-01T20:00:00+02:00",
  )
  expect read(text, :jd).found.map(it => dates.julian_date(it.timing.time)) == [2451545.25]
}

test "a heading names the clock of the lines below it" {
  heading = each("HJD error", "# JD (hel.)", "Heliocentric JD", "JDhel", "#DATE=HJD", "HJD_UTC,err")
  expect scales("{heading}\n2451234.5\nBJD_TDB 2451236.5\n2451238.5", none) == [:hjd, :bjd, :hjd]
}

test "a clock is never guessed" {
  expect reasons("2451234.5", none) == ["1: it names no clock, so choose one"]
  expect reasons("# from JD to HJD\n2451234.5", none) == ["2: it names no clock, so choose one"]
  expect reasons("JD 2451234.5 HJD", none) == ["1: it names more than one clock"]
  expect reasons("HJD\n2451234.5", :jd) == ["2: its heading says HJD (UTC), but you chose JD (UTC)"]
  expect scales("2451234.5 HJD", :jd) == [:hjd]
}

test "a line that could be misread is refused" {
  text = each(
    "51234.5",
    "2451234,5",
    "245l234.5",
    "24512345.6",
    "Smith 2451234.5",
    "2451234.5 1234",
    "2451234.5 0",
    "2451234.5 0.5 min",
    "2026-12-30",
    "2026-02-30 10:00",
    "2026-12-30 21:14 CET",
    "2026-12-30 09:14 pm",
    "2026-12-30 21:14 +01:00",
    "2026-12-30 21:14 UTC+1",
    "BJD_UTC 2451234.5",
    "HJD (TT) 2451234.5",
  )
  pasted = read(text, :jd)
  expect pasted.found.is_empty() and pasted.problems.size == 1
}

test "no text makes the readers panic" (text: Text, chosen: TimeScale?) {
  expect read(text, chosen).found.size <= text.lines().size
  expect pasted_readings.read("2451234.5 {text}", chosen).found.size <= text.lines().size + 1
}

test "a time in TT isn't taken for UTC, nor an empty cell's neighbor for the brightness" {
  expect read("2451234.5 TT", :jd).found.is_empty()
  expect pasted_readings.read("2451234.5,,0.01\n2451234.6,9.5,,", :jd).found
      .map(it => it.brightness)
    == [9.5]
}

test "JD (helio) is HJD" {
  expect scales("JD (helio) error\n2461360.5000 0.0005", each(none, some(TimeScale.hjd))) == [:hjd]
}

test "a heading with a plain JD that also mentions heliocentric leaves the choice to the person" {
  heading = each("# Times are heliocentric\nJD error", "# JD, no heliocentric correction applied")
  text = "{heading}\n2461360.5000 0.0005"
  expect scales(text, none).is_empty() and reasons(text, none).size == 1
  expect scales(text, :hjd) == [:hjd] and scales(text, :jd) == [:jd]
}

test "a line's plain JD doesn't overrule a heading or a choice that's already corrected" {
  expect reasons("HJD error observer\n2461360.5000 0.0005 JD Smith", none)
    == ["2: it says JD (UTC), but its heading says HJD (UTC)"]
  expect reasons("MJD 61360.0", :bjd) == ["1: it says MJD (UTC), but you chose BJD (TDB)"]
}

test "a remark among heliocentric times doesn't get the rest corrected again" {
  text = "HJD\n2461358.5\n# Cloudy until JD 2461361\n2461362.5"
  expect scales(text, none) == [:hjd] and scales(text, :hjd) == [:hjd, :hjd]
}

test "a timing that can't be read isn't taken for a heading, and dropped without a word" {
  expect reasons("HJD\n2461358.5\nSmith 2026-12-28 02:14", none)
    == ["3: it doesn't begin with a time"]
}

test "local times aren't taken for UTC" {
  text = each("Local time (CET), error\n2026-12-30 21:14 0.001", "2026-12-30 21:14 UTC +1")
  expect scales(text, :jd).is_empty() and reasons(text, :jd).size == 1
}

test "a heading's TT isn't lost when it's on another line, or when a time repeats its label" {
  text = each("# Times are in TT\nJD error\n2461360.5", "HJD (TT)\nHJD 2461360.5")
  expect scales(text, none).is_empty() and reasons(text, none).size == 1
}

test "a column's heading still settles the clock below an ephemeris" {
  expect scales("# Epoch HJD 2450000.0\nHJD error\n2461360.5000 0.0005", none) == [:hjd]
}

test "a missing cell hides no clock, time of day or zone" {
  expect scales("HJD,,error\n# Notes,,\n2461360.5,,0.014\nBJD - 2461362.5", none) == [:hjd, :bjd]
  expect scales("2026-12-30 - 21:14 0.001", :jd) == [:jd]
  for text in ["2026-12-30 21:14,,CET", "2026-12-30 21:14 - CET", "Time,,TT\n2461360.5,0.001"] {
    expect (text, scales(text, :jd)) == (text, [])
  }
}

test "the sign for the Sun beside JD means HJD" {
  heading = each("JD ☉ error", "JD⊙ error")
  expect scales("{heading}\n2461360.5 0.001", none) == [:hjd]
}
