import ../analysis/helpers { star_timed_at }
import ../analysis/mirror
import ../analysis/v_nights { VNight }

fn scales(text: Str, chosen: TimeScale?) -> List<TimeScale> {
  timings(text, chosen).found.map(it => it.scale)
}

fn reasons(text: Str, chosen: TimeScale?) -> List<Text> {
  timings(text, chosen).problems.map(it => "{it.line}: {it.reason}")
}

test "a timing has a time, and may have an uncertainty, a clock and a label" {
  found = timings("2451234.5678 ± 0.0004 HJD A. Smith\n\n2451300.25, by eye", :jd).found
  expect found == [
    PastedTiming {
      label: "A. Smith",
      scale: :hjd,
      timing: Timing { time: :julian(2451234.5678), error: 0.0004 },
    },
    PastedTiming {
      label: "by eye",
      scale: :jd,
      timing: Timing { time: :julian(2451300.25), error: 0.003, is_error_assumed: true },
    },
  ]
}

test "the same instant can be written in several ways" {
  text = each(
    "MJD 51544.75",
    "JD 2451545.25",
    "2000-01-01 18:00",
    "2000-01-01T18:00Z",
    "2000-01-01 18:00:00 UTC",
    "2000-01-01T20:00:00+02:00",
  )
  expect timings(text, :jd).found.map(it => dates.julian_date(it.timing.time)) == [2451545.25]
}

test "a heading names the clock of the lines below it" {
  heading = each("HJD error", "# JD (hel.)", "Heliocentric JD", "JDhel", "#DATE=HJD", "HJD_UTC,err")
  expect scales("{heading}\n2451234.5\nBJD_TDB 2451236.5\n2451238.5", none) == [:hjd, :bjd, :hjd]
}

test "a clock is never guessed" {
  expect reasons("2451234.5", none) == ["1: it names no clock, so choose one"]
  expect reasons("# from JD to HJD\n2451234.5", none) == ["2: it names no clock, so choose one"]
  expect reasons("JD 2451234.5 HJD", none) == ["1: it names more than one clock"]
  expect reasons("HJD\n2451234.5", :jd) == ["2: its heading says HJD (UTC), but you chose JD (UTC)"]
  expect scales("2451234.5 HJD", :jd) == [:hjd]
}

test "a line that could be misread is refused" {
  text = each(
    "51234.5",
    "2451234,5",
    "245l234.5",
    "24512345.6",
    "Smith 2451234.5",
    "2451234.5 1234",
    "2451234.5 0",
    "2451234.5 0.5 min",
    "2026-12-30",
    "2026-02-30 10:00",
    "2026-12-30 21:14 CET",
    "2026-12-30 09:14 pm",
    "2026-12-30 21:14 +01:00",
    "2026-12-30 21:14 UTC+1",
    "BJD_UTC 2451234.5",
    "HJD (TT) 2451234.5",
  )
  pasted = timings(text, :jd)
  expect pasted.found.is_empty() and pasted.problems.size == 1
}

test "readings are put in order, and remember their lines" {
  text =
    "JD,mag\n2451334.1,9.0\n2451234.6,9.5,0.01\n2451234.5,−9.25\n2451234.7,cloud\nHJD 2451234.4,9"
  pasted = readings(text, none)
  expect pasted.scale == :jd
  expect pasted.found.map(it => (it.line, it.brightness)) == [(4, -9.25), (3, 9.5)]
  expect pasted.problems.map(it => it.line) == [2, 5, 6]
}

test "no text makes the readers panic" (text: Text, chosen: TimeScale?) {
  expect timings(text, chosen).found.size <= text.lines().size
  expect readings("2451234.5 {text}", chosen).found.size <= text.lines().size + 1
}

test "a time in TT isn't taken for UTC, nor an empty cell's neighbor for the brightness" {
  expect timings("2451234.5 TT", :jd).found.is_empty()
  expect readings("2451234.5,,0.01\n2451234.6,9.5,,", :jd).found.map(it => it.brightness) == [9.5]
}

test "JD (helio) is HJD" {
  expect scales("JD (helio) error\n2461360.5000 0.0005", each(none, some(TimeScale.hjd))) == [:hjd]
}

test "a heading with a plain JD that also mentions heliocentric leaves the choice to the person" {
  heading = each("# Times are heliocentric\nJD error", "# JD, no heliocentric correction applied")
  text = "{heading}\n2461360.5000 0.0005"
  expect scales(text, none).is_empty() and reasons(text, none).size == 1
  expect scales(text, :hjd) == [:hjd] and scales(text, :jd) == [:jd]
}

test "a line's plain JD doesn't overrule a heading or a choice that's already corrected" {
  expect reasons("HJD error observer\n2461360.5000 0.0005 JD Smith", none)
    == ["2: it says JD (UTC), but its heading says HJD (UTC)"]
  expect reasons("MJD 61360.0", :bjd) == ["1: it says MJD (UTC), but you chose BJD (TDB)"]
}

test "each timing is stored on its own clock, and a repeat doesn't change the first one's" {
  var subject = star_timed_at([])
  text = "2451234.5\nBJD 2451236.5\nGeocentric 2451238.5\nGeocentric 2451234.5"
  expect timings(text, :hjd).add_to(edit subject) == 1
  expect subject.observations.map(it => it.scale) == [:hjd, :bjd, :jd]
}

test "a night is stored on the clock of its heading" {
  (heading, scale) = each(("JD", TimeScale.jd), ("HJD", TimeScale.hjd), ("BJD", TimeScale.bjd))
  var subject = star_timed_at([])
  readings("{heading} flux\n2451544.6 9.5", none).add_to(edit subject, " ", :flux)
  expect subject.observations.map(it => (it.label, it.scale))
    == [("Night of 2000-01-01 UTC", scale)]
}

test "a remark among heliocentric times doesn't get the rest corrected again" {
  text = "HJD\n2461358.5\n# Cloudy until JD 2461361\n2461362.5"
  expect scales(text, none) == [:hjd] and scales(text, :hjd) == [:hjd, :hjd]
}

test "a timing that can't be read isn't taken for a heading, and dropped without a word" {
  expect reasons("HJD\n2461358.5\nSmith 2026-12-28 02:14", none)
    == ["3: it doesn't begin with a time"]
}

test "local times aren't taken for UTC" {
  text = each("Local time (CET), error\n2026-12-30 21:14 0.001", "2026-12-30 21:14 UTC +1")
  expect scales(text, :jd).is_empty() and reasons(text, :jd).size == 1
}

test "a heading's TT isn't lost when it's on another line, or when a time repeats its label" {
  text = each("# Times are in TT\nJD error\n2461360.5", "HJD (TT)\nHJD 2461360.5")
  expect scales(text, none).is_empty() and reasons(text, none).size == 1
}

test "a spreadsheet's empty cell, or its decimal comma, doesn't give a wrong brightness" {
  cells = each("\t0.01", "9,418\t0.01")
  pasted = readings("2451234.5\t9.5\t0.01\n2451234.6\t{cells}", :jd)
  expect pasted.found.map(it => it.brightness) == [9.5] and pasted.problems.size == 1
}

test "a brightness is the whole of its own cell, whatever separates the cells" {
  separator = each("\t", ",", ", ", ";", " ; ", "|", " | ", `","`)
  good = ["2451234.5", "12000", "35"].join(separator)
  for cell in ["", " ", `""`, `"12,345.6"`, "9,418", "-0,25"] {
    if separator == "," and cell is "9,418" | "-0,25" { continue }  // Those are two cells.
    text = "{good}\n{["2451234.6", cell, "0.01"].join(separator)}"
    pasted = readings(text, :jd)
    expect (text, pasted.found.map(it => it.brightness), pasted.problems.size)
      == (text, [12000.0], 1)
  }
}

test "tabs that only line up the columns aren't empty cells" {
  pasted = readings("JD\tmag\n2451234.5\t\t9.5\t0.01\n2451234.6\t\t9.6\t0.01", none)
  expect pasted.found.map(it => it.brightness) == [9.5, 9.6]
}

test "a column's heading still settles the clock below an ephemeris" {
  expect scales("# Epoch HJD 2450000.0\nHJD error\n2461360.5000 0.0005", none) == [:hjd]
}

test "timings and nights are stored with their kinds, and a repeat doesn't change one" {
  var subject = star_timed_at([])
  expect timings("2450003.0\n2450004.0 I", :hjd, unmarked: :secondary).add_to(edit subject) == 0
  expect timings("2450003.0 I\n2450004.0 II", :hjd).add_to(edit subject) == 2
  for kind in [Kind.secondary, :primary] {
    readings("2451544.6 9.5 I", :jd).add_to(edit subject, "", :flux, kind: kind)
  }

  expect subject.observations.map(it => it.kind) == [:secondary, :primary, :secondary]
}

test "a dash or dots for a brightness isn't replaced by the error beside it" {
  missing = each("--", "-", "...")
  var rows = VNight {
    first: 2461399.9,
    step: 0.005,
    count: 41,
    middle: 20,
    faintest: 0.8,
    slope: 0.04,
  }.lines()

  for edit row in rows[13..17] { row = "{row.cut(' ').0} {missing}" }
  pasted = readings("JD dmag err\n{rows.map(row => "{row} 0.012").join("\n")}", none)
  expect pasted.problems.map(it => it.line) == [15, 16, 17, 18]
  night = mirror.find_middle(mirror.samples(pasted.curve(:magnitude), :jd, ""), :magnitude, :jd)
  expect night.best.axis.numeral == "2461400.000000"
}

test "a dash that stands alone isn't a minus sign" {
  pasted = readings("2461400.56 - 0.35\n2461400.56 -0.35", :jd)
  expect pasted.found.map(it => it.brightness) == [-0.35]
  expect pasted.problems == [Problem { line: 1, reason: "there's no brightness after the time" }]
}

const separators = ["\t", ",", ", ", ";", " ; ", "|", " | ", `","`, " "]

const ways_to_be_missing = [
  "",
  " ",
  "\u{a0}",
  `""`,
  "-",
  "--",
  "- -",
  "−",
  "–",
  "—",
  ".",
  "...",
  "…",
  "-.--",
  `"--"`,
]

// Tables of a whole row, and then one whose cell "_" is missing, in every way that can be written.
// Spaces alone can't show that a cell is blank.
fn tables_with_gap(whole: [Text], gapped: [Text]) -> List<Text> {
  separators.flat_map(separator => {
    ways_to_be_missing
      .filter(it => separator != " " or it is not "" | " " | "\u{a0}")
      .map(missing => "{whole.join(separator)}\n{gapped.join(separator).replace("_", missing)}")
  })
}

// The cells that can make up a row's time.
fn time_cells() -> List<List<Text>> {
  [
    ["2461400.5"],
    ["HJD", "2461400.5"],
    ["2461400.5", "HJD"],
    ["2026-12-26 00:00"],
    ["2026-12-26", "00:00"],
  ]
}

test "a reading whose brightness is missing is named and skipped, however that's written" {
  time = time_cells()[each(0..5)]
  for text in tables_with_gap(time + ["9.5", "0.01"], time + ["_", "0.01"]) {
    pasted = readings(text, :hjd)
    expect (text, pasted.found.map(it => it.brightness), pasted.problems.map(it => it.line))
      == (text, [9.5], [2])
  }
}

test "a timing whose uncertainty is missing gets the usual one, however that's written" {
  set_time_limit(120s)
  time = time_cells()[each(0..5)]
  rests: List<(List<Text>, Kind, Text)> = [
    (["_", "0.014"], :primary, "0.014"),
    (["_", "-0.014", "Smith"], :primary, "-0.014 Smith"),
    (["_", "5700"], :primary, "5700"),
    (["_", "II", "0.014"], :secondary, "0.014"),
    (["_", "_", "Min II"], :secondary, ""),
    (["II", "_", "0.014"], :secondary, "0.014"),
    (["_"], :primary, ""),
  ]

  for (rest, kind, label) in rests {
    for text in tables_with_gap(time + ["0.001"], time + rest) {
      found = timings(text, :hjd).found
      expect (
        text,
        found.map(it => (it.timing.error, it.timing.is_error_assumed, it.kind, it.label)),
      ) == (text, [(0.001, false, :primary, ""), (0.003, true, kind, label)])
    }
  }
}

test "a row whose time is missing is named and skipped, however that's written" {
  for text in tables_with_gap(["61400.0", "0.001", "0.014"], ["_", "0.001", "0.014"]) {
    pasted = timings("MJD\n{text}", none)
    expect (text, pasted.found.size, pasted.problems.map(it => it.line)) == (text, 1, [3])
  }
}

test "a missing cell that nothing needs changes nothing" {
  for text in tables_with_gap(["2461398.5", "0.002"], ["_", "2461401.5", "0.001", "_", "II", "_"]) {
    found = timings(text, :hjd).found
    expect (text, found.map(it => (it.timing.error, it.kind, it.label)))
      == (text, [(0.002, :primary, ""), (0.001, :secondary, "")])
  }
}

test "a missing cell hides no clock, time of day or zone" {
  expect scales("HJD,,error\n# Notes,,\n2461360.5,,0.014\nBJD - 2461362.5", none) == [:hjd, :bjd]
  expect scales("2026-12-30 - 21:14 0.001", :jd) == [:jd]
  for text in ["2026-12-30 21:14,,CET", "2026-12-30 21:14 - CET", "Time,,TT\n2461360.5,0.001"] {
    expect (text, scales(text, :jd)) == (text, [])
  }
}

test "tabs that only line up timings aren't empty cells" {
  pasted = timings("HJD\terror\n2451234.5\t\t0.001\n\t2451236.5\t\t0.002", none)
  expect pasted.found.map(it => it.timing.error) == [0.001, 0.002]
}

test "the sign for the Sun beside JD means HJD" {
  heading = each("JD ☉ error", "JD⊙ error")
  expect scales("{heading}\n2461360.5 0.001", none) == [:hjd]
}
