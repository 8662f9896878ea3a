import ./pasted_timings

test "an uncertainty of one in the last digit isn't a whole day" {
  expect pasted_timings.read("2451234.5123(1)", :hjd).found.is_empty()
}

// None means that the line has to be refused.
test "an uncertainty is read as the days that were meant, or else refused" {
  ways: List<(Text, F64?)> = [
    (" 0.0002", 0.0002), (" (0.0002)", 0.0002), (" 2e-4", 0.0002), ("±0.0002", 0.0002),
    (" +/-0.0002", 0.0002), (" +-0.0002", 0.0002), (" +- 0.0002", 0.0002), (" 0.0002 d", 0.0002),
    (" 0.0002 Min I", 0.0002), (" 0.0002 S. Smith", 0.0002), (" 20cm telescope", assumed_error),
    ("(1)", none), ("(4)", none), (" 1", none), (" 0,0002", none), (" 0.0002d", none),
    (" 0.5 minutes", none), (" 0.5 min.", none), (" 0.5min", none), (" 30s", none),
    (" 0.8 seconds", none), (" 0.1 h", none),
  ]

  for (written, days) in ways {
    pasted = pasted_timings.read("2451234.5123{written}", :hjd)
    expect (written, pasted.found.first()?.timing.error) == (written, days)
  }
}

test "a mark wins over the choice, on either side of the uncertainty and in any capitals" (
  chosen: Kind,
  is_upper: Bool,
) {
  marks: List<(Kind, List<Text>)> = [
    (:primary, ["I", "i", "Min I", "p", "pri", "Primary"]),
    (:secondary, ["II", "ii", "Min II", "s", "sec", "Secondary"]),
  ]
  places: List<(Text, F64)> = [
    ("_", assumed_error), ("0.002 _", 0.002), ("_ 0.002", 0.002), ("HJD (_) ± 0.002", 0.002),
    (", 0.002, _,", 0.002), ("0.002 d _", 0.002),
  ]

  for (kind, words) in marks {
    for word in words {
      for (place, error) in places {
        mark = if is_upper { word.upper_ascii() } else { word }
        text = "2450003.0 {place.replace("_", mark)} CCD"
        found = pasted_timings.read(text, :hjd, unmarked: chosen).found
        expect (text, found.map(it => (it.kind, it.timing.error, it.label)))
          == (text, [(kind, error, "CCD")])
      }
    }
  }
}

test "a word that's elsewhere, or only like a mark, stays in the label" (chosen: Kind) {
  for label in ["S. Jones", "Smith II", "III", "Min", "Min III", "I.", "Prime", "d Smith"] {
    text = "# Secondary minima\nHJD Min II\n2450003.0 0.001 {label}\n2450005.0 {label}"
    found = pasted_timings.read(text, :hjd, unmarked: chosen).found
    expect found.map(it => (it.kind, it.label)) == [(chosen, "{label}"), (chosen, "{label}")]
  }
}

// None means that the line has to be refused.
test "a unit isn't taken for a mark, and only a line's first mark counts" {
  ways: List<(Text, Kind?)> = [
    ("0.099 s", :secondary), ("0.1 s", none), ("0.5 sec", none), ("0.5 S", none), ("30 s", none),
    ("0.001 s.", none), ("0.001s", none), ("0.001 seconds", none), ("0.5 II", :secondary),
    ("0.001 min II", none), ("min II", :secondary), ("II 0.5 s", none), ("II 0.5 min", none),
    ("II 4", none), ("II 0.002 I", :secondary),
  ]

  for (written, kind) in ways {
    pasted = pasted_timings.read("2450003.0 {written}", :hjd)
    expect (written, pasted.found.first()?.kind) == (written, kind)
  }
}

test "a timing with no uncertainty gets the usual one, and keeps its mark" {
  ways: List<(Text, F64, Kind)> = [
    ("2460000.014,,0.014", 0.003, :primary),
    ("2460000.014 -- 0.014", 0.003, :primary),
    ("2460000.014,,-0.014", 0.003, :primary),
    ("2460001.014,,II", 0.003, :secondary),
    ("2460001.014,,0.014,II", 0.003, :secondary),
    ("2460001.014 -- 12.5 s", 0.003, :primary),
    ("2460000.014 +/- 0.001", 0.001, :primary),
  ]

  for (line, error, kind) in ways {
    found = pasted_timings.read("HJD,error,O-C\n{line}", none).found
    expect (line, found.map(it => (it.timing.error, it.kind))) == (line, [(error, kind)])
  }
}
