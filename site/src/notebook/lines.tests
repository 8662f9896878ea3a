// Tries every heading with every line's label and every choice of clock. Each is listed with what
// the person who wrote it means.
import ./pasted_readings
import ./pasted_timings

fn beside_jd(word: Str) -> List<Text> {
  [
    "JD {word}", "JD ({word})", "JD({word})", "JD [{word}]", "JD[{word}]", "JD [ {word} ]",
    "JD_{word}", "{word} JD", "({word}) jd", "[{word}] JD",
  ]
}

fn headings(meaning: TimeScale?) -> List<Text> {
  match meaning {
    some(:jd) => [
      "JD error",
      "Geocentric JD",
      "# By eye\nJD error\n# In order",
      "# 1.2 M☉, 0.9 R_⊙\nJD",
    ]
    some(:hjd) => beside_jd("helio")
      + beside_jd("Heliocentric")
      + beside_jd("hel.")
      + beside_jd("☉")
      + beside_jd("⊙")
      + ["JD☉", "⊙JD", "HJD☉"]
      + ["HJD", "# Times are heliocentric", "# Times are heliocentric\nHJD error"]
    some(:bjd) => beside_jd("bary") + beside_jd("barycentric") + ["BJD_TDB", "JD (bary, TDB)"]
    none => [
      "",
      "JD HJD",
      "JD, JD (helio)",
      "JD Helio JD",
      "# From HJD\nJD",
      "HJD\n# Made from JD",
      "# Times are barycentric\n\n# By eye\nJD",
      "JD\n# Times are heliocentric",
      "JD\nheliocentric",
      "JD error helio",
      "# JD, heliocentric correction not applied",
      "JD (heliocentric correction not applied)",
      "# Times are JD. Heliocentric ones follow later",
      "non-heliocentric JD",
      "# No heliocentric correction applied",
      "# Times are not barycentric",
    ]
  }
}

table OwnLabel | written: Str    | means: TimeScale? {
  unlabeled    | ""              | none
  plain        | "JD"            | :jd
  geocentric   | "Geocentric"    | :jd
  both         | "Geocentric JD" | :jd
  hjd          | "HJD"           | :hjd
  helio        | "JD (helio)"    | :hjd
  sun          | "JD☉"           | :hjd
  bary         | "JD[bary]"      | :bjd
}

// None if the time has to be refused.
fn meant(heading: TimeScale?, own: OwnLabel, chosen: TimeScale?) -> TimeScale? {
  if own == :plain and [heading, chosen].any(it => it is some(:hjd | :bjd)) { return none }
  if own != :unlabeled { return own.means }
  if heading is none or chosen is none or heading == chosen { heading else chosen } else { none }
}

const clocks: List<TimeScale?> = [none, :jd, :hjd, :bjd]

fn expect_read_as_meant(heading: Str, meaning: TimeScale?, chosen: TimeScale?) {
  for own in OwnLabel.all {
    for line in ["{own.written} 2461360.5 0.5 Smith", "2461360.5 0.5 {own.written} Smith"] {
      text = "{heading}\n{line}"
      wanted = meant(meaning, own, chosen)
      timings = pasted_timings.read(text, chosen)
      expect (text, timings.found.first()?.scale) == (text, wanted)
      expect timings.found.size + timings.problems.size == 1
      expect timings.found.all(it => it.label == "Smith" and it.timing.error == 0.5)
      expect pasted_readings.read(text, chosen).scale == wanted
    }
  }
}

test "a time is read on the clock that was meant, or else refused" {
  (meaning, chosen) = (clocks[each(0..4)], clocks[each(0..4)])
  for heading in headings(meaning) { expect_read_as_meant(heading, meaning, chosen) }
}

// Comments in which this clock is only the label of a date.
fn quoting(clock: Str, date: Str) -> List<Text> {
  [
    "# Epoch {clock} {date}",
    "# Min I = {clock} {date} + 2 E\nTime error",
    "#T0={clock}:{date}, P=2",
    "# Epoch ({clock}): {date}",
    "# T0 [{clock}] = {date}",
    "# {clock} Min. I = {date} + 2.0*E",
    "# {clock} of primary minimum = {date}",
    "# Epoch {date} {clock}",
    "# Min I = {date}(3) + 2.00001(2) × E ({clock})",
    "# {date} ± 0.001 {clock} Smith",
    "# Times since {clock} {date}",
    "# From {clock} {date} to {clock} {date}",
    "# Epoch {clock} {date}\n# Times are not heliocentric",
  ]
}

test "a clock that only labels a date in a heading settles nothing" {
  set_time_limit(120s)
  clock =
    each("JD", "MJD", "HJD", "BJD_TDB", "HJD (UTC)", "JD (helio)", "Barycentric JD", "geocentric")
  date = each("2450000.0", "2450000", "2,450,000.5", "50000.25", "2026-11-15 12:14")
  for heading in quoting(clock, date) {
    for chosen in clocks { expect_read_as_meant(heading, none, chosen) }
  }
}

test "a clock that's named in any other way counts, whatever numbers are near it" {
  scale = TimeScale.all[each(0..3)]
  clock = scale.name.upper_ascii()
  for heading in [
    "# Epoch {clock} 2450000.0\n{clock} error",
    "# Epoch {clock} 2450000.0, and the times are in {clock} too",
    "# {clock}, epoch 2450000.0",
    "# Times are {clock} (epoch 2450000.0)",
    "# Times in {clock} since 2450000.0",
    "# Epoch 2450000.0. {clock} times follow",
    "# Epoch 2450000.0; {clock} error",
    "# KIC 9832227 {clock} flux",
    "# HD 20945 {clock} mag",
    "# {clock} 2026 season",
    "# {clock} - 2450000 is plotted",
    "# {clock} 2400000+ is plotted",
  ] {
    for chosen in clocks { expect_read_as_meant(heading, scale, chosen) }
  }
}

test "a heading with one clock for its epoch and another for its column names two" {
  heading = each("# Epoch JD 2450000.0\nHJD error", "# Epoch HJD 2450000.0\nJD error")
  for chosen in clocks { expect_read_as_meant(heading, none, chosen) }
}

test "the times below a quoted date wait for a choice, even partway down" {
  text = "JD\n2461358.5\n# Epoch JD 2450000.0\n2461362.5"
  expect on_one_clock(text, none).0.map(it => it.number) == [2]
  expect on_one_clock(text, :hjd).0.map(it => (it.number, it.scale)) == [(4, :hjd)]
}

test "short dates below a quoted MJD are still modified, once a clock is chosen" {
  text = each("# Epoch MJD 50000.0\n61360.0", "# Cloudy until MJD 61361\n61360.0")
  expect clocks_of(text, none).is_empty()
  expect on_one_clock(text, :hjd).0.map(it => (it.time, it.scale)) == [(:modified(61360.0), :hjd)]
  expect clocks_of("# MJD = JD - 2400000.5\n61360.0", none) == [:jd]
}

fn clocks_of(text: Str, chosen: TimeScale?) -> List<TimeScale> {
  on_one_clock(text, chosen).0.map(it => it.scale)
}

test "a heading holds until the next one that speaks of clocks" {
  text = "HJD\n2461360.5\n# Seen by Helio\n2461361.5\nJD\n2461362.5\n# Not heliocentric\n2461363.5"
  expect clocks_of(text, none) == [:hjd, :hjd, :jd]
}

test "a heading that settles no clock still says that its dates are modified, or in TT" {
  expect on_one_clock("MJD\n# Times are heliocentric\n61360.0", :hjd).0.map(it => it.time)
    == [:modified(61360.0)]
  expect clocks_of("JD (TT)\n# Times are heliocentric\n2461360.5", :hjd).is_empty()
  expect clocks_of("JD_UTC BJD_TDB\n2461360.5", :bjd) == [:bjd]
  expect clocks_of("# Barycentric, made from UTC\nBJD_TDB\n2461360.5", none) == [:bjd]
}

test "names, notes in square brackets and a column called No. aren't taken for clocks" {
  expect on_one_clock("JD 2461360.5 [1] Helio de Bary", none).0
      .map(it => (it.scale, it.rest.join(" ")))
    == [(:jd, "[1] Helio de Bary")]
  expect clocks_of("No. Heliocentric JD\n2461360.5", none) == [:hjd]
}

test "a line's own label wins from anywhere on it, unless it's denied" {
  expect clocks_of("HJD\nJD 2461360.5 0.001 geocentric", none) == [:jd]
  expect clocks_of("JD 2461360.5 0.001 heliocentric", :jd) == [:hjd]
  expect clocks_of("JD 2461360.5 # no heliocentric correction", none) == [:jd]
}

// Timings, with this label, that a person could read but the page can't.
fn odd_rows(label: Str) -> List<Text> {
  [
    "{label}=2461360.5", "{label}:2461360.5", "{label} ~2461360.5", "{label} *2461360",
    "Smith {label} 61360.5", "Smith {label} 2026-12-28 02:14", "{label} Dec 28 2026 2:14",
  ]
}

test "no remark, and no row that's left out, gives the times below it another clock" {
  meaning = TimeScale.all[each(0..3)]
  label = each("JD", "MJD", "HJD", "BJD", "Geocentric")
  remarks: List<Text> = [
    "# {label} 2461360.5 0.001",
    "# Cloudy until {label} 2461361",
    "# Seen by JD Smith",
  ]

  for remark in remarks + odd_rows(label) {
    text = "{meaning.name}\n2461358.5\n{remark}\n2461362.5\n{remark}\n2461364.5"
    expect (text, clocks_of(text, none).all(it => it == meaning)) == (text, true)
  }
}

test "each row that holds a time is either read or named, unless it's commented out" {
  for row in odd_rows(each("", "HJD")) {
    expect (row, on_one_clock("{row}\n2461358.5\n# {row}\n{row}", :hjd).1.map(it => it.line))
      == (row, [1, 4])
  }
}

// Ways to say which time a date on this clock is kept in.
fn kept_in(system: Str, clock: Str, date: Str) -> List<Text> {
  [
    "{clock} {date} {system}",
    "{clock} ({system})\n{date}",
    "{clock} ({system})\n{clock} {date}",
    "Time ({system}), mag\n{date}",
    "Date [{system}]\n{clock} {date}",
    "# Times are in {system}\n{clock} mag\n{date}",
    "{clock} mag\n# Time system: {system}\n{date}",
    "# TIMESYS = {system}\n{date}",
  ]
}

test "a time is read just if it's kept in its clock's own time, wherever that's said" {
  scale = TimeScale.all[each(0..3)]
  right = if scale == :bjd { ["TDB", "TT"] } else { ["UTC", "UT"] }
  for system in [
    "UTC", "UT", "TDB", "TT", "CET", "local", "UTC+1", "UTC +1", "UT-5", "GMT -05:00",
  ] {
    for text in kept_in(system, scale.name, "2026-12-30 21:14") {
      expect (text, clocks_of("{text} 0.5", scale).has(scale)) == (text, right.has(system))
    }
  }
}

test "a time of day with an offset, or on a 12-hour clock, is refused" {
  suffix = each("+01", "-0500", "+01:00", "pm", "p.m.", "A.M.")
  expect clocks_of("2026-12-30 09:14 {suffix} 0.5", :jd).is_empty()
}

test "a star's name, a note or a negative brightness isn't taken for a kind of time" {
  text = each(
    "# Times of TT Aur\nHJD\n2461360.5",
    "# Times of AM Leo\nJD 2026-12-30 21:14 UTC -0.25",
    "# Date: 2026-12-28 UT\n# Start time 21:00 UT\nBJD\n2461360.5",
    "# The camera's time is UTC\nBJD_TDB\n2461360.5",
    "# Time zone: CET\nJD\n2461360.5",
    "Time (UT), local time\nJD 2026-12-30 21:14",
  )
  expect clocks_of(text, none).size == 1
}

// Lines that name this clock among numbers, and aren't one timing.
fn numbered_headings(clock: Str) -> List<Text> {
  numbers = [
    "1995", "(1995 to 2010)", "1995-2010", "1995.5 to 2010.5", "1995,2010", "12 timings",
    "2026-11-15", "2450000", "2450000+", "245l234.5", "from 2450000.0", "2450000.0 (1995 to 2010)",
    "2450000.0 to 2455000.0", "2450000.0 - 2455000.0", "2450000.0-2455000.0",
  ]

  numbers.flat_map(it => ["{clock} {it}", "{it} archive, {clock}", "- {it} ({clock})"])
    + ["{clock}(1995)", "1995,2010,{clock}"]
}

// The clock that the last line is given, as a timing and as a reading.
fn last_clocks(text: Str, chosen: TimeScale?) -> (TimeScale?, TimeScale?) {
  night = pasted_readings.read(text, chosen)
  (
    pasted_timings.read(text, chosen).found.first_where(it => it.label == "Last")?.scale,
    if night.found.any(it => it.line == text.lines().size) { night.scale } else { none },
  )
}

test "no line that names another clock is passed over, and the choice settles the times below" {
  set_time_limit(120s)
  (earlier, later) = each(
    ("JD", "HJD"),
    ("JD", "BJD_TDB"),
    ("JD", "JD (helio)"),
    ("MJD", "HJD"),
    ("HJD", "JD"),
    ("HJD", "BJD"),
    ("BJD_TDB", "HJD"),
    ("BJD_TDB", "Geocentric"),
  )

  meaning = clocks_of("{later}\n2461360.5", none)[0]
  first = if earlier == "MJD" { "61360.0" } else { "2461360.5" }
  for heading in numbered_headings(later) {
    for (before, after) in [("{first} 0.5\n", ""), ("", ""), ("{first} 0.5\n", "\n# By JD Smith")] {
      text = "{earlier}\n{before}{heading}{after}\n2461360.6 0.5\n2461360.7 0.5 Last"
      (timing, reading) = last_clocks(text, none)
      expect (text, timing else meaning, reading else meaning) == (text, meaning, meaning)
      expect (text, last_clocks(text, meaning)) == (text, (meaning, meaning))
    }
  }
}

test "a clock isn't missed for having numbers stuck to it, or a column's JD below it" {
  heading = each(
    "HJD1995-2010",
    "HJD+2400000",
    "BJD/1995",
    "1995/2010/HJD",
    "HJD–1995",
    "1995-2010 archive, HJD\nJD error",
  )
  expect (heading, clocks_of("JD\n2461360.5\n{heading}\n2461362.5", none).count(it => it == :jd))
    == (heading, 1)
}

test "a skipped line lets no plain JD past a heliocentric heading, and doubt ends at a heading" {
  expect clocks_of("HJD\nJD 2461358.5\nJD 2461360.5\nJD 1995\nJD 2461362.5", none).is_empty()
  expect clocks_of("JD\nHJD 1995\n2461358.5\nJD\n2461360.5", none) == [:jd]
  expect clocks_of("HJD\nHJD 2461358\n2461360.5", none) == [:hjd]
}
