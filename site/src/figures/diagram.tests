import test_tabs { css, open_tab }
import ../chapters/visits { start_star_with }
import ./reading { dot_at, trace_at }

with test_tabs

test "the diagram has the late eclipse where it belongs, and the parabola that was built in" {
  tab = open_tab("/")
  (year, minutes) = dot_at(tab, "figure", "[data-id='18']")
  expect year.is_near(2026.99, 0.02) and minutes.is_near(20.0, 0.4)

  (when, fitted) = trace_at(tab, "figure", ".fit.changing", each(0.3, 0.6, 0.9))
  cycle = (when - 1999.069) * 365.25 / 1.2731842
  expect fitted.is_near(2.17e-10 * cycle * cycle * 1440.0, 0.7)
}

test "an excluded timing stays on the diagram, and restoring it restores the page" {
  tab = open_tab("/")
  tab.click(css("[data-id='18'] .mark"))
  before = tab.texts(css("main"))
  tab.click("Exclude this timing")
  expect tab.count(css(".dot")) == 18 and tab.count(css(".excluded[data-id='18']")) == 1
  expect tab.texts(css(".balance dd"))[1].starts_with("on 2025-")
  tab.click("Restore this timing")
  expect tab.texts(css("main")) == before
}

test "an exclusion can be undone and redone, and outlasts a reload" {
  tab = open_tab("/")
  tab.click(css("[data-id='18'] .mark"))
  tab.click("Exclude this timing")
  tab.type("Star", "SZ Vespae")
  tab.click("Undo")
  expect tab.is_visible("The star changed.") and tab.count(css(".excluded")) == 0
  tab.click("Redo")
  expect tab.is_visible("The star changed.") and tab.count(css(".excluded")) == 1
  tab.reload()
  expect tab.count(css(".excluded")) == 1 and tab.is_disabled("Undo")
}

test "two tabs keep each other's changes, and neither can undo the other's" {
  (first, second) = (open_tab("/"), open_tab("/"))
  first.click(css("[data-id='18'] .mark"))
  second.click(css("[data-id='3'] .mark"))
  first.click("Exclude this timing")
  second.click("Exclude this timing")
  expect first.count(css(".excluded")) == 2 and first.is_disabled("Undo")
}

test "a secondary is drawn as a diamond, whether or not it's excluded" {
  tab = open_tab("/")
  expect tab.count(css(".key .shape")) == 0
  start_star_with(tab, ["2450000.0", "2450201.0 II", "2450400.0"])
  tab.click("The verdict")
  expect tab.texts(css(".key .shape")) == ["Primary", "Secondary"]
  tab.click(css("[data-id='2'] .diamond"))
  expect tab.has_text(css(".picked"), "secondary, cycle 100.5, 0.0 min")
  tab.click("Exclude this timing")
  expect tab.count(css(".excluded .diamond")) == 1 and tab.count(css("circle.mark")) == 2
}
