// Tries every heading with every line's label and every choice of clock. Each is listed with what
// the person who wrote it means.
import ./paste

fn beside_jd(word: Str) -> List<Text> {
  [
    "JD {word}", "JD ({word})", "JD({word})", "JD [{word}]", "JD[{word}]", "JD [ {word} ]",
    "JD_{word}", "{word} JD", "({word}) jd", "[{word}] JD",
  ]
}

fn headings(meaning: TimeScale?) -> List<Text> {
  match meaning {
    some(:jd) => ["JD error", "Geocentric JD", "# By eye\nJD error\n# In order"]
    some(:hjd) => beside_jd("helio")
      + beside_jd("Heliocentric")
      + beside_jd("hel.")
      + ["HJD", "# Times are heliocentric", "# Times are heliocentric\nHJD error"]
    some(:bjd) => beside_jd("bary") + beside_jd("barycentric") + ["BJD_TDB", "JD (bary, TDB)"]
    none => [
      "",
      "JD HJD",
      "JD, JD (helio)",
      "JD Helio JD",
      "# From HJD\nJD",
      "HJD\n# Made from JD",
      "# Times are barycentric\n\n# By eye\nJD",
      "JD\n# Times are heliocentric",
      "JD\nheliocentric",
      "JD error helio",
      "# JD, heliocentric correction not applied",
      "JD (heliocentric correction not applied)",
      "# Times are JD. Heliocentric ones follow later",
      "non-heliocentric JD",
      "# No heliocentric correction applied",
      "# Times are not barycentric",
    ]
  }
}

table OwnLabel | written: Str    | means: TimeScale? {
  unlabeled    | ""              | none
  plain        | "JD"            | :jd
  geocentric   | "Geocentric"    | :jd
  both         | "Geocentric JD" | :jd
  hjd          | "HJD"           | :hjd
  helio        | "JD (helio)"    | :hjd
  bary         | "JD[bary]"      | :bjd
}

// None if the time has to be refused.
fn meant(heading: TimeScale?, own: OwnLabel, chosen: TimeScale?) -> TimeScale? {
  if own == :plain and [heading, chosen].any(it => it is some(:hjd | :bjd)) { return none }
  if own != :unlabeled { return own.means }
  if heading is none or chosen is none or heading == chosen { heading else chosen } else { none }
}

test "a time is read on the clock that was meant, or else refused" {
  clocks: List<TimeScale?> = [none, :jd, :hjd, :bjd]
  (meaning, chosen) = (clocks[each(0..4)], clocks[each(0..4)])
  for heading in headings(meaning) {
    for own in OwnLabel.all {
      for line in ["{own.written} 2461360.5 0.5 Smith", "2461360.5 0.5 {own.written} Smith"] {
        text = "{heading}\n{line}"
        wanted = meant(meaning, own, chosen)
        timings = paste.timings(text, chosen)
        expect (text, timings.found.first()?.scale) == (text, wanted)
        expect timings.found.size + timings.problems.size == 1
        expect timings.found.all(it => it.label == "Smith" and it.timing.error == 0.5)
        expect paste.readings(text, chosen).scale == wanted
      }
    }
  }
}

fn clocks_of(text: Str, chosen: TimeScale?) -> List<TimeScale> {
  split(text, chosen).0.map(it => it.scale)
}

test "a heading holds until the next one that speaks of clocks" {
  text = "HJD\n2461360.5\n# Seen by Helio\n2461361.5\nJD\n2461362.5\n# Not heliocentric\n2461363.5"
  expect clocks_of(text, none) == [:hjd, :hjd, :jd]
}

test "a heading that settles no clock still says that its dates are modified, or in TT" {
  expect split("MJD\n# Times are heliocentric\n61360.0", :hjd).0.map(it => it.time)
    == [:modified(61360.0)]
  expect clocks_of("JD (TT)\n# Times are heliocentric\n2461360.5", :hjd).is_empty()
  expect clocks_of("JD_UTC BJD_TDB\n2461360.5", :bjd) == [:bjd]
  expect clocks_of("# Barycentric, made from UTC\nBJD_TDB\n2461360.5", none) == [:bjd]
}

test "names, notes in square brackets and a column called No. aren't taken for clocks" {
  expect split("JD 2461360.5 [1] Helio de Bary", none).0.map(it => (it.scale, it.rest.join(" ")))
    == [(:jd, "[1] Helio de Bary")]
  expect clocks_of("No. Heliocentric JD\n2461360.5", none) == [:hjd]
}

test "a line's own label wins from anywhere on it, unless it's denied" {
  expect clocks_of("HJD\nJD 2461360.5 0.001 geocentric", none) == [:jd]
  expect clocks_of("JD 2461360.5 0.001 heliocentric", :jd) == [:hjd]
  expect clocks_of("JD 2461360.5 # no heliocentric correction", none) == [:jd]
}

// Timings, with this label, that a person could read but the page can't.
fn odd_rows(label: Str) -> List<Text> {
  [
    "{label}=2461360.5", "{label}:2461360.5", "{label} ~2461360.5", "{label} *2461360",
    "Smith {label} 61360.5", "Smith {label} 2026-12-28 02:14", "{label} Dec 28 2026 2:14",
  ]
}

test "no remark, and no row that's left out, gives the times below it another clock" {
  meaning = TimeScale.all[each(0..3)]
  label = each("JD", "MJD", "HJD", "BJD", "Geocentric")
  remarks: List<Text> = [
    "# {label} 2461360.5 0.001",
    "# Cloudy until {label} 2461361",
    "# Seen by JD Smith",
  ]

  for remark in remarks + odd_rows(label) {
    text = "{meaning.name}\n2461358.5\n{remark}\n2461362.5\n{remark}\n2461364.5"
    expect (text, clocks_of(text, none).all(it => it == meaning)) == (text, true)
  }
}

test "each row that holds a time is either read or named, unless it's commented out" {
  for row in odd_rows(each("", "HJD")) {
    expect (row, split("{row}\n2461358.5\n# {row}\n{row}", :hjd).1.map(it => it.line))
      == (row, [1, 4])
  }
}

// Ways to say which time a date on this clock is kept in.
fn kept_in(system: Str, clock: Str, date: Str) -> List<Text> {
  [
    "{clock} {date} {system}",
    "{clock} ({system})\n{date}",
    "{clock} ({system})\n{clock} {date}",
    "Time ({system}), mag\n{date}",
    "Date [{system}]\n{clock} {date}",
    "# Times are in {system}\n{clock} mag\n{date}",
    "{clock} mag\n# Time system: {system}\n{date}",
    "# TIMESYS = {system}\n{date}",
  ]
}

test "a time is read just if it's kept in its clock's own time, wherever that's said" {
  scale = TimeScale.all[each(0..3)]
  right = if scale == :bjd { ["TDB", "TT"] } else { ["UTC", "UT"] }
  for system in [
    "UTC", "UT", "TDB", "TT", "CET", "local", "UTC+1", "UTC +1", "UT-5", "GMT -05:00",
  ] {
    for text in kept_in(system, scale.name, "2026-12-30 21:14") {
      expect (text, clocks_of("{text} 0.5", scale).has(scale)) == (text, right.has(system))
    }
  }
}

test "a time of day with an offset, or on a 12-hour clock, is refused" {
  suffix = each("+01", "-0500", "+01:00", "pm", "p.m.", "A.M.")
  expect clocks_of("2026-12-30 09:14 {suffix} 0.5", :jd).is_empty()
}

test "a star's name, a note or a negative brightness isn't taken for a kind of time" {
  text = each(
    "# Times of TT Aur\nHJD\n2461360.5",
    "# Times of AM Leo\nJD 2026-12-30 21:14 UTC -0.25",
    "# Date: 2026-12-28 UT\n# Start time 21:00 UT\nBJD\n2461360.5",
    "# The camera's time is UTC\nBJD_TDB\n2461360.5",
    "# Time zone: CET\nJD\n2461360.5",
    "Time (UT), local time\nJD 2026-12-30 21:14",
  )
  expect clocks_of(text, none).size == 1
}
