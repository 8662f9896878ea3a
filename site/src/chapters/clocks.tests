import test_tabs { css, open_tab }
import ../figures/reading { dot_at, number_in }
import ./saves { Kept, open_saved, saved_star, saved_timing }
import ./visits { by_timing, paste_timings, start_own_star, verdict_shown }

with test_tabs

// On 1999-11-10 this star was opposite the Sun, 0.9903 au away and 1.96° off the ecliptic. That
// makes its light 493.9 s early.
test "only the timing that was read on Earth is given the light travel time" {
  tab = open_tab("/")
  start_own_star(tab)
  paste_timings(tab, "JD 2451492.5\nHJD 2451490.5\nBJD 2451488.5")
  expect tab.texts(css("td:nth-child(3)")) == ["493.9 s", "already in", "already in"]
  expect tab.texts(css("td:nth-child(4)"))
    == ["2451492.505716 HJD (UTC)", "2451490.5 HJD (UTC)", "2451488.499257 HJD (UTC)"]
  expect dot_at(tab, ".short", ".dot").1.is_near(493.9, 1.0)
  expect number_in(tab.attribute(css(".earth"), "cx") else "") == 78.0
}

test "changing a clock back and forth never piles up corrections" {
  tab = open_tab("/")
  start_own_star(tab)
  paste_timings(tab, "JD 2451492.5")
  for _ in 0..2 {
    tab.type("Clock of 2451492.5", "HJD (UTC)")
    expect tab.texts(css("td:nth-child(4)")) == ["2451492.5 HJD (UTC)"]
    tab.type("Clock of 2451492.5", "JD (UTC)")
    tab.reload()
    expect tab.texts(css("td:nth-child(4)")) == ["2451492.505716 HJD (UTC)"]
  }
}

test "a paste needs a clock, and says what it skips" {
  tab = open_tab("/?chapter=clocks")
  tab.type("Timings to add", "2451490.5\n2451490.5\n51490.5")
  expect tab.is_disabled("Add timings")
    and tab.is_visible("Line 1: it names no clock, so choose one.")
  tab.type("Clock", "hjd")
  expect tab.texts(css(".badge")) == ["2 on HJD (UTC), already corrected to the Sun"]
  tab.click("Add 2 timings, skipping 1 line")
  expect tab.is_visible("Added 1 timing, and skipped 1 that you had already.")
  expect tab.value("Clock") == "hjd" and tab.count(css(".dated")) == 19
  tab.click("Remove 2451490.5 HJD (UTC)")
  expect tab.count(css(".dated")) == 18
}

test "a half-made paste doesn't follow to another star" {
  tab = open_tab("/?chapter=clocks")
  tab.type("Timings to add", "HJD 2451490.5")
  tab.type("Star", "SZ Vespae")
  expect tab.value("Timings to add") == ""
}

test "SZ Vespae's exercise works as it says" {
  tab = open_tab("/")
  tab.type("Star", "SZ Vespae")
  expect tab.is_visible("A clock seems to be mislabeled.")
  tab.click("Clocks and light time")
  tab.type(css("tbody tr:first-child select.clock"), "HJD (UTC)")
  tab.click("The verdict")
  expect tab.is_visible("The star is keeping time.")
}

test "three months after opposition, the Earth is a quarter turn counterclockwise" {
  tab = open_tab("/")
  start_own_star(tab)
  paste_timings(tab, "JD 2451581.0")
  expect number_in(tab.attribute(css(".earth"), "cy") else "") == -78.0
}

test "a heliocentric time under a heading that says JD isn't corrected again" {
  (heading, choice, light_time, at_sun) = each(
    ("JD (helio) error", "", "already in", "2461360.5"),
    ("# Times are heliocentric\nJD error", "hjd", "already in", "2461360.5"),
    ("# JD, no heliocentric correction applied", "jd", "490.2 s", "2461360.505674"),
  )
  tab = open_tab("/")
  start_own_star(tab)
  tab.click("Clocks and light time")
  if not choice.is_empty() { tab.type("Clock", choice) }
  paste_timings(tab, "{heading}\n2461360.5000 0.0005")
  expect tab.texts(css("td:nth-child(3)")) == ["{light_time}"]
  expect tab.texts(css("td:nth-child(4)")) == ["{at_sun} HJD (UTC)"]
}

test "timings that are half typed outlast a look at another chapter" {
  tab = open_tab("/?chapter=clocks")
  tab.type("Timings to add", "HJD 2451490.5")
  tab.click("The star")
  tab.back()
  expect tab.value("Timings to add") == "HJD 2451490.5"
}

test "an ephemeris in a comment leaves the clock to the reader" {
  heading = each("# Epoch JD 2450000.0", "# Min I = HJD 2450000.0 + 2 E\nTime error")
  (choice, at_sun) = each(("hjd", "2461360.5"), ("jd", "2461360.503153"))
  tab = open_tab("/")
  start_own_star(tab, declination: "+75")
  tab.click("Clocks and light time")
  tab.paste("Timings to add", "{heading}\n2461360.5000 0.0005")
  expect tab.is_disabled("Add timings") and tab.has_text(css(".problems"), "so choose one")
  tab.type("Clock", choice)
  tab.click("Add 1 timing")
  expect tab.texts(css("td:nth-child(4)")) == ["{at_sun} HJD (UTC)"]
}

test "a timing that's pasted again as an MJD or a calendar date is skipped" {
  tab = open_tab("/")
  start_own_star(tab, declination: "+75")
  archive = List.filled_by(11, i => "HJD {2450000 + 1000 * i}.0 0.0005")
  paste_timings(tab, "{archive.join("\n")}\nJD 2461360.0100 0.0005")
  tab.click("The verdict")
  expect tab.texts(css("h1")) == ["One timing disagrees with the rest."]
  before = tab.texts(css("main"))

  paste_timings(tab, "MJD 61359.5100 0.0005\nJD 2026-11-15 12:14:24 0.0005")
  expect tab.is_visible("Added 0 timings, and skipped 2 that you had already.")
  tab.click("The verdict")
  expect tab.texts(css("main")) == before
  paste_timings(tab, "JD 2461360.01001 0.0005")
  expect tab.is_visible("Added 1 timing.")
}

test "a paste with an unreadable line stays in the form until it's mended" {
  tab = open_tab("/")
  start_own_star(tab, declination: "+75")
  tab.click("Clocks and light time")
  tab.type("Clock", "hjd")
  text = "2450002.0 0.001\n2450004,0 0.001\n2450006.0 0.001"
  paste_timings(tab, text)
  expect tab.count(css(".dated")) == 2
  expect (tab.value("Timings to add"), tab.value("Clock")) == (text, "hjd")

  tab.type("Timings to add", text.replace(",", "."))
  tab.click("Add 3 timings")
  expect tab.is_visible("Added 1 timing, and skipped 2 that you had already.")
  expect (tab.value("Timings to add"), tab.value("Clock")) == ("", "")
}

test "a star that was saved with a repeat opens with both timings" {
  tab = open_tab("/")
  star = saved_star([
    saved_timing("2461360.01", scale: "jd"),
    saved_timing("61359.51", notation: "modified", scale: "jd"),
  ])
  open_saved(tab, star, each(Kept.in_browser, Kept.in_file))
  tab.click("Clocks and light time")
  expect tab.count(css(".dated")) == 2
}

const both_kinds = """
  # Secondary minima included
  2450000.0 0.001 I
  2450003.0 0.001 s CCD
  2450005.0 II 0.002
  2450008.0 0.001 S. Jones
  2450011.0 Min II
  2450013.0 0.5 s
  """

test "the form counts each kind, and the choice is only for lines with no mark" {
  tab = open_tab("/?chapter=clocks")
  expect tab.value("Kind of eclipse") == "primary"
  tab.type("Clock", "hjd")
  tab.paste("Timings to add", both_kinds)
  expect tab.texts(css(".kinds")) == ["2 primaries and 3 secondaries"]
  expect tab.texts(css(".problems li"))
    == ["Line 7: write an uncertainty as a plain number of days, such as 0.0005."]
  tab.type("Kind of eclipse", "Secondary")
  expect tab.texts(css(".kinds")) == ["1 primary and 4 secondaries"]
}

test "a paste of both kinds is counted in half cycles, and a repeat doesn't change a kind" {
  tab = open_tab("/")
  start_own_star(tab, declination: "+75")
  tab.click("Clocks and light time")
  tab.type("Clock", "hjd")
  paste_timings(tab, both_kinds)
  expect by_timing(tab, 2) == ["0", "1.5", "2.5", "4", "5.5"]
  expect by_timing(tab, 4) == ["0.001 d", "0.001 d", "0.002 d", "0.001 d", "0.003 d"]
  expect tab.texts(css(".steady dd .numeral"))[0] == "2.00000000000"
  tab.click("Counting cycles")
  expect tab.texts(css("td .badge")) == List.filled(4, "Firm")

  tab.click("Clocks and light time")
  tab.type("Timings to add", "HJD 2450003.0 0.001 I")
  tab.click("Add 1 timing")
  expect tab.is_visible("Added 0 timings, and skipped 1 that you had already.")
  expect by_timing(tab, 5) == ["Primary", "Secondary", "Secondary", "Primary", "Secondary"]
}

test "a timing that was saved with the label II opens as a primary, with the figures that it had" {
  tab = open_tab("/")
  timing = saved_timing("2450003", error: "0.001", label: "II")
  open_saved(tab, saved_star([timing], declination: "75", period_error: "0.00001"), :in_browser)
  expect [2, 3, 5].flat_map(column => by_timing(tab, column)) == ["2", "−1440.0 min", "Primary"]
}

test "the form says how many timings have no uncertainty, and a late one isn't hidden by its O−C" {
  tab = open_tab("/")
  start_own_star(tab)
  tab.click("Clocks and light time")
  tab.paste("Timings to add", "HJD\n2450000.0\n2452000.0 -- 0.001\n2454000.0 0.003")
  expect tab.texts(css(".assumed")) == ["2 timings with no uncertainty will get 0.003 d."]
  tab.type("Timings to add", List.filled_by(5, i => "HJD {2450000 + 2000 * i}.0 0.001").join("\n"))
  expect tab.count(css(".assumed")) == 0
  tab.click("Add 5 timings")

  tab.paste("Timings to add", "HJD,error,O-C\n2460000.014,,0.014")
  expect tab.texts(css(".assumed")) == ["1 timing with no uncertainty will get 0.003 d."]
  tab.click("Add 1 timing")
  expect by_timing(tab, 4).last() == "0.003 d"
  expect verdict_shown(tab) == "One timing disagrees with the rest."
}

test "times under a heliocentric heading with years in it aren't corrected again" {
  heading = each("HJD (1995 to 2010)", "1995-2010 archive, HJD")
  tab = open_tab("/")
  start_own_star(tab)
  paste_timings(tab, "JD\n2461360.5 0.001\n{heading}\n2451132.0 0.001")
  expect tab.texts(css("td:nth-child(4)")) == ["2461360.505674 HJD (UTC)"]
  expect tab.is_visible("Line 4: it names no clock, so choose one.")
  tab.type("Clock", "hjd")
  tab.click(css("form .primary"))
  expect tab.texts(css("td:nth-child(4)")) == ["2461360.505674 HJD (UTC)", "2451132 HJD (UTC)"]
}

test "a timing's own clock is for its line alone, unless the line has a second date" {
  ways: List<(Text, List<Text>)> = [("", ["2461362.505646"]), (" see 2451132.0", [])]
  (remark, last) = ways[each(0..2)]
  tab = open_tab("/")
  start_own_star(tab)
  paste_timings(tab, "JD\n2461358.5 0.001\nHJD 2461360.5 0.001{remark}\n2461362.5 0.001")
  expect tab.texts(css("td:nth-child(4) .numeral")) == last + ["2461360.5", "2461358.505694"]
  expect tab.is_visible("Line 4: it names no clock, so choose one.") == last.is_empty()
}

test "a skipped line that may be a heading also says which time those below it are kept in" {
  ways: List<(Text, Text, List<Text>, List<Text>)> = [
    ("TT", "", ["2461360.505674"], ["Line 3", "Line 4"]),
    ("TT", "hjd", [], ["Line 2", "Line 3", "Line 4"]),
    ("UTC", "hjd", ["2451132"], ["Line 2", "Line 3"]),
  ]

  (system, choice, added, named) = ways[each(0..3)]
  tab = open_tab("/")
  start_own_star(tab)
  tab.click("Clocks and light time")
  if not choice.is_empty() { tab.type("Clock", choice) }
  tab.paste("Timings to add", "JD\n2461360.5 0.001\nHJD ({system}) 1995 to 2010\n2451132.0 0.001")
  expect tab.texts(css(".problems li")).map(it => "{it.cut(':').0}") == named
  expect tab.is_visible("Line 2: its heading says JD (UTC), but you chose HJD (UTC).")
    == (choice == "hjd")
  expect tab.is_visible("Line 4: only JD and HJD in UTC, and BJD in TDB, can be used.")
    == (choice == "hjd" and system == "TT")

  if added.is_empty() {
    expect tab.is_disabled("Add timings")
  } else {
    tab.click(css("form .primary"))
  }

  expect tab.texts(css("td:nth-child(4) .numeral")) == added
}

const barred_table = """
  | HJD | error | type | who |
  |---|---|---|---|
  | 2450003.0 | | II | Smith |
  | 2450005.0 | 0.001 d | Min II | - |
  | 2450008.0 | 0.002 | -- | Jones |
  """

test "a table with bars keeps each uncertainty, mark and label in its place" {
  tab = open_tab("/")
  start_own_star(tab)
  tab.click("Clocks and light time")
  tab.paste("Timings to add", barred_table)
  expect tab.texts(css(".kinds")) == ["1 primary and 2 secondaries"]
  expect tab.texts(css(".assumed")) == ["1 timing with no uncertainty will get 0.003 d."]
  tab.click("Add 3 timings")
  expect by_timing(tab, 1) == ["1995-10-12 Smith", "1995-10-14", "1995-10-17 Jones"]
  expect by_timing(tab, 2) == ["1.5", "2.5", "4"]
  expect by_timing(tab, 4) == ["0.003 d", "0.001 d", "0.002 d"]
}
