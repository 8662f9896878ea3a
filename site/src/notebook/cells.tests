import ./pasted_readings
import ./pasted_timings
import ./star { Kind }

const separators = ["\t", ",", ", ", ";", " ; ", "|", " | ", `","`, " "]

const ways_to_be_missing = [
  "",
  " ",
  "\u{a0}",
  `""`,
  "-",
  "--",
  "- -",
  "−",
  "–",
  "—",
  ".",
  "...",
  "…",
  "-.--",
  `"--"`,
]

// Tables of a whole row, and then one whose cell "_" is missing, in every way that can be written.
// Spaces alone can't show that a cell is blank.
fn tables_with_gap(whole: [Text], gapped: [Text]) -> List<Text> {
  separators.flat_map(separator => {
    ways_to_be_missing
      .filter(it => separator != " " or it is not "" | " " | "\u{a0}")
      .map(missing => "{whole.join(separator)}\n{gapped.join(separator).replace("_", missing)}")
  })
}

// The cells that can make up a row's time.
fn time_cells() -> List<List<Text>> {
  [
    ["2461400.5"],
    ["HJD", "2461400.5"],
    ["2461400.5", "HJD"],
    ["2026-12-26 00:00"],
    ["2026-12-26", "00:00"],
  ]
}

test "a reading whose brightness is missing is named and skipped, however that's written" {
  time = time_cells()[each(0..5)]
  for text in tables_with_gap(time + ["9.5", "0.01"], time + ["_", "0.01"]) {
    pasted = pasted_readings.read(text, :hjd)
    expect (text, pasted.found.map(it => it.brightness), pasted.problems.map(it => it.line))
      == (text, [9.5], [2])
  }
}

test "a timing whose uncertainty is missing gets the usual one, however that's written" {
  set_time_limit(120s)
  time = time_cells()[each(0..5)]
  rests: List<(List<Text>, Kind, Text)> = [
    (["_", "0.014"], :primary, "0.014"),
    (["_", "-0.014", "Smith"], :primary, "-0.014 Smith"),
    (["_", "5700"], :primary, "5700"),
    (["_", "II", "0.014"], :secondary, "0.014"),
    (["_", "_", "Min II"], :secondary, ""),
    (["II", "_", "0.014"], :secondary, "0.014"),
    (["_"], :primary, ""),
  ]

  for (rest, kind, label) in rests {
    for text in tables_with_gap(time + ["0.001"], time + rest) {
      found = pasted_timings.read(text, :hjd).found
      expect (
        text,
        found.map(it => (it.timing.error, it.timing.is_error_assumed, it.kind, it.label)),
      ) == (text, [(0.001, false, :primary, ""), (0.003, true, kind, label)])
    }
  }
}

test "a row whose time is missing is named and skipped, however that's written" {
  for text in tables_with_gap(["61400.0", "0.001", "0.014"], ["_", "0.001", "0.014"]) {
    pasted = pasted_timings.read("MJD\n{text}", none)
    expect (text, pasted.found.size, pasted.problems.map(it => it.line)) == (text, 1, [3])
  }
}

test "a missing cell that nothing needs changes nothing" {
  for text in tables_with_gap(["2461398.5", "0.002"], ["_", "2461401.5", "0.001", "_", "II", "_"]) {
    found = pasted_timings.read(text, :hjd).found
    expect (text, found.map(it => (it.timing.error, it.kind, it.label)))
      == (text, [(0.002, :primary, ""), (0.001, :secondary, "")])
  }
}

test "tabs that only line up the columns aren't empty cells" {
  pasted = pasted_readings.read("JD\tmag\n2451234.5\t\t9.5\t0.01\n2451234.6\t\t9.6\t0.01", none)
  expect pasted.found.map(it => it.brightness) == [9.5, 9.6]
}

test "tabs that only line up timings aren't empty cells" {
  pasted = pasted_timings.read("HJD\terror\n2451234.5\t\t0.001\n\t2451236.5\t\t0.002", none)
  expect pasted.found.map(it => it.timing.error) == [0.001, 0.002]
}
