import test_tabs { css, open_tab }
import ./visits { by_timing, enter_phase, start_own_star, start_northern_star }

with test_tabs

test "a new star is entered, edited, deleted and brought back" {
  tab = open_tab("/")
  start_own_star(tab)
  expect tab.texts(css(".facts dd"))
    == ["RA 03 00 00.00, Dec +15 00 00.00", "2450000 HJD (UTC)", "2 ± 0.00001 d"]
  tab.click("Edit this entry")
  tab.type("Period in days", "2.5")
  tab.click("Save")
  expect tab.texts(css(".eclipses .numeral"))
    == ["2450000.000000", "2450002.500000", "2450005.000000"]
  tab.click("Delete this star")
  tab.click("Delete")
  expect tab.texts(css("h3")) == ["RW Felis"]
  tab.click("Undo")
  expect tab.texts(css("h3")) == ["Mine"]
}

test "a mistake is explained, and canceling forgets it" {
  tab = open_tab("/?chapter=star")
  tab.click("Edit this entry")
  tab.type("Period in days", "soon")
  tab.click("Save")
  expect tab.is_visible("Give a period from 0.02 to 10,000 days.")
  tab.click("Cancel")
  expect tab.is_disabled("Undo")
  tab.click("Edit this entry")
  expect tab.value("Period in days") == "1.2731842"
}

test "a saved file opens in another browser with the same results" {
  tab = open_tab("/?chapter=star")
  tab.click("Save to a file")
  friend = open_tab("/?chapter=star", browser: "friend")
  friend.add_file("junk.json", "application/json", "[1]".bytes)
  friend.type(css("input[type=file]"), "junk.json")
  expect friend.is_visible("That file isn't a star that was saved from this workbench.")
  friend.add_file("star.json", "application/json", tab.downloads()[0].body)
  friend.type(css("input[type=file]"), "star.json")
  for either in [tab, friend] { either.click("The verdict") }
  expect friend.value("Star") == "5" and friend.texts(css(".lede")) == tab.texts(css(".lede"))
}

test "a file in which two observations share an id is refused" {
  tab = open_tab("/?chapter=star")
  tab.click("Save to a file")
  damaged = tab.downloads()[0].text().replace(`"id":2,`, `"id":1,`)
  tab.add_file("star.json", "application/json", damaged.bytes)
  tab.type(css("input[type=file]"), "star.json")
  expect tab.is_visible("That file isn't a star that was saved from this workbench.")
}

test "a teaching star can be reset" {
  tab = open_tab("/?chapter=star")
  before = tab.texts(css(".facts"))
  tab.click("Edit this entry")
  tab.type("The epoch's clock", "jd")
  tab.click("Save")
  expect tab.texts(css(".facts")) != before
  tab.click("Reset this teaching star")
  tab.click("Reset")
  expect tab.texts(css(".facts")) == before
}

const eccentric: List<Text> = ["2450000.0", "2450000.7 II", "2450002.0", "2460000.7 II"]

test "the phase that's entered goes into the cycle numbers and the gaps" {
  tab = open_tab("/")
  start_northern_star(tab, eccentric, phase: "0.35")
  tab.reload()
  expect by_timing(tab, 2) == ["0", "0.35", "1", "5000.35"]
  tab.click("Counting cycles")
  expect tab.texts(css("td:nth-child(3)")) == ["0.35", "0.65", "4999.35"]
  expect tab.texts(css("td:nth-child(4)")) == List.filled(3, "Firm")
  expect tab.texts(css("td:nth-child(5)"))[..2] == ["Primary to secondary", "Secondary to primary"]
  expect tab.texts(css(".ruler .x-tick")) == ["4997.35", "4998.35", "4999.35", "5000.35", "5001.35"]
}

test "a phase is refused outside its limits, outlasts an edit of the entry, and can be undone" {
  tab = open_tab("/")
  start_own_star(tab)
  ways: List<(Text, Text)> = [
    ("0.05", "0.05"), ("0.04", "0.05"), ("0.95", "0.95"), ("1", "0.95"), ("half", "0.95"),
    ("0.35", "0.35"),
  ]

  for (typed, kept) in ways {
    enter_phase(tab, typed)
    expect tab.texts(css(".phase .numeral")) == [kept]
    expect tab.is_visible("Give a phase from 0.05 to 0.95.") == (typed != kept)
  }

  tab.click("Edit this entry")
  tab.click("Save")
  expect tab.texts(css(".phase .numeral")) == ["0.35"]
  tab.click("Undo")
  expect tab.value("Secondary's phase") == "0.95"
}
