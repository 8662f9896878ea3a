import test_tabs { css, open_tab }
import ../figures/reading { dot_at, number_in }
import ./visits { keep_two_rivals }

with test_tabs

// The periods differ by 28.5 minutes, so the rivals are half a cycle apart after 50 cycles.
test "the soonest decisive eclipse and the most telling one are both named" {
  tab = open_tab("/")
  keep_two_rivals(tab)
  tab.click("Coming eclipses")
  tab.type("Look ahead", "A year")
  [soonest, _, minutes, strength] = tab.texts(css(".ruling .numeral")) else panic("no advice")
  expect soonest.starts_with("2027-03-01") and minutes == "28.51" and strength == "11.4"

  // Two of count B's eclipses are equally near to that one, and a tie goes to the later.
  cells = tab.texts(css(".best td"))
  expect cells[0].starts_with("2027-06-07 12:07") and cells[1].starts_with("B 2027-06-08 11:53")
  (days, power) = dot_at(tab, "figure", "[data-rank='1']")
  expect days.is_near(98.0, 0.2) and power.is_near(number_in(cells[2].replace(" σ", "")), 1.0)
}

test "V Rangiferi's exercise works as it says" {
  tab = open_tab("/?chapter=cycles")
  tab.type("Star", "V Rangiferi")
  tab.click("Try one more")
  tab.click("Try one fewer")
  expect tab.count(css(".badge", text: "In the running")) == 3

  tab.click("Coming eclipses")
  tab.click(css(".best tbody tr:first-child .small"))
  expect tab.has_text(css(".ruling"), "only B is still in the running")
  tab.click("Use count B")
  tab.click("The verdict")
  expect tab.is_visible("The star is steady. The ephemeris drifted.")
}
