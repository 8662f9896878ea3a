import test_tabs { css, open_tab }
import ../chapters/visits { start_northern_star }
import ./reading { dot_at, trace_at }

with test_tabs

test "the diagram has the late eclipse where it belongs, and the parabola that was built in" {
  tab = open_tab("/")
  (year, minutes) = dot_at(tab, "figure", "[data-id='18']")
  expect year.is_near(2026.99, 0.02) and minutes.is_near(20.0, 0.4)

  (when, fitted) = trace_at(tab, "figure", ".fit.changing", each(0.3, 0.6, 0.9))
  cycle = (when - 1999.069) * 365.25 / 1.2731842
  expect fitted.is_near(2.17e-10 * cycle * cycle * 1440.0, 0.7)
}

test "an excluded timing stays on the diagram, and restoring it restores the page" {
  tab = open_tab("/")
  tab.click(css("[data-id='18'] .mark"))
  before = tab.texts(css("main"))
  tab.click("Exclude this timing")
  expect tab.count(css(".dot")) == 18 and tab.count(css(".excluded[data-id='18']")) == 1
  expect tab.texts(css(".balance dd"))[1].starts_with("on 2025-")
  tab.click("Restore this timing")
  expect tab.texts(css("main")) == before
}

test "an exclusion can be undone and redone, and outlasts a reload" {
  tab = open_tab("/")
  tab.click(css("[data-id='18'] .mark"))
  tab.click("Exclude this timing")
  tab.type("Star", "SZ Vespae")
  tab.click("Undo")
  expect tab.is_visible("The star changed.") and tab.count(css(".excluded")) == 0
  tab.click("Redo")
  expect tab.is_visible("The star changed.") and tab.count(css(".excluded")) == 1
  tab.reload()
  expect tab.count(css(".excluded")) == 1 and tab.is_disabled("Undo")
}

test "two tabs keep each other's changes, and neither can undo the other's" {
  (first, second) = (open_tab("/"), open_tab("/"))
  first.click(css("[data-id='18'] .mark"))
  second.click(css("[data-id='3'] .mark"))
  first.click("Exclude this timing")
  second.click("Exclude this timing")
  expect first.count(css(".excluded")) == 2 and first.is_disabled("Undo")
}

test "a secondary is drawn as a diamond, whether or not it's excluded" {
  tab = open_tab("/")
  expect tab.count(css(".key .shape")) == 0
  start_northern_star(tab, ["2450000.0", "2450201.0 II", "2450400.0"])
  tab.click("The verdict")
  expect tab.texts(css(".key .shape")) == ["Primary", "Secondary"]
  tab.click(css("[data-id='2'] .diamond"))
  expect tab.has_text(css(".picked"), "secondary, cycle 100.5, 0.0 min")
  tab.click("Exclude this timing")
  expect tab.count(css(".excluded .diamond")) == 1 and tab.count(css("circle.mark")) == 2
}

test "each figure that holds points at its edge says how many, and puts no words on them" {
  (chapter, count) = (each("The verdict", "Finding mid-eclipse", "Counting cycles"), each(1, 3))
  tab = open_tab("/")
  start_northern_star(
    tab,
    List.filled_by(8, i => "{2450000 + 20 * i}.{if i < count { 2 } else { 0 }}"),
  )
  for i in 0..count { tab.click("Use {2450000 + 20 * i}.2 HJD (UTC)") }
  tab.click("Finding mid-eclipse")
  readings = List.filled_by(20, i => "JD 2461400.{10 + i} {if i < count { 99.9 } else { 10.0 }}")
  tab.paste("Readings to add", readings.join("\n"))
  tab.click("Add 20 readings")
  tab.click("All 20 readings (0 excluded)")
  for i in 0..count { tab.click("Use line {i + 1}") }

  tab.click(chapter)
  note = if count == 1 {
    "1 point is off scale, and is drawn at the edge."
  } else {
    "3 points are off scale, and are drawn at the edge."
  }

  expect tab.count(css(".dot.excluded")) == count and tab.count(css(".dot text")) == 0
  expect tab.texts(css(".off-scale")) == ["{note}"]
}
