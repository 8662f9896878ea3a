import test_tabs { BrowserTab, css, open_tab, wait }
import ../figures/reading { dot_at, number_in }
import ./visits { give_site, keep_two_rivals, paste_timings, start_own_star, start_northern_star }

with test_tabs

// The periods differ by 28.5 minutes, so the rivals are half a cycle apart after 50 cycles.
test "the soonest decisive eclipse and the most telling one are both named" {
  tab = open_tab("/")
  keep_two_rivals(tab)
  tab.click("Coming eclipses")
  tab.type("Look ahead", "A year")
  [soonest, _, minutes, strength] = tab.texts(css(".ruling .numeral")) else panic("no advice")
  expect soonest.starts_with("2027-03-01") and minutes == "28.51" and strength == "11.4"

  // Two of count B's eclipses are equally near to that one, and a tie goes to the later.
  cells = tab.texts(css(".best td"))
  expect cells[0].starts_with("2027-06-07 12:07") and cells[1].starts_with("B 2027-06-08 11:53")
  (days, power) = dot_at(tab, "figure", "[data-rank='1']")
  expect days.is_near(98.0, 0.2) and power.is_near(number_in(cells[2].replace(" σ", "")), 1.0)
}

test "V Rangiferi's exercise works as it says" {
  tab = open_tab("/?chapter=cycles")
  tab.type("Star", "V Rangiferi")
  tab.click("Try one more")
  tab.click("Try one fewer")
  expect tab.count(css(".badge", text: "In the running")) == 3

  tab.click("Coming eclipses")
  tab.click(css(".best tbody tr:first-child .small"))
  expect tab.has_text(css(".ruling"), "only B is still in the running")
  tab.click("Use count B")
  tab.click("The verdict")
  expect tab.is_visible("The star is steady. The ephemeris drifted.")
}

// Each pair of timings is 1.9970 days apart. That's between the periods of B and C, and far from
// A's.
test "no eclipse is recommended by a count that's been ruled out" {
  tab = open_tab("/")
  start_own_star(tab, period_error: "0.004")
  dates = ["2459400.0", "2459401.9970", "2461398.0030", "2461400.0"]
  paste_timings(tab, dates.map(it => "HJD {it} 0.0001").join("\n"))
  tab.click("Counting cycles")
  for step in ["Try one more", "Use count B", "Try one more", "Use count A"] { tab.click(step) }
  expect tab.texts(css(".rival .badge")) == ["Ruled out", "In the running", "In the running"]

  tab.click("Coming eclipses")
  expect not tab.has_text(css(".ruling"), "would settle it is at") and tab.count(css(".best")) == 0
  tab.click("Use count C")
  expect tab.has_text(css(".ruling"), "would settle it is at") and tab.count(css(".best")) == 1
}

// Counts A and B, with 30 days to look ahead from 2027-02-01.
fn with_rivals(epoch: Str, period: Str, period_error: Str, dates: [Str]) -> BrowserTab {
  tab = open_tab("/")
  start_own_star(tab, period_error: period_error, period: period, epoch: epoch, declination: "+75")
  paste_timings(tab, dates.map(it => "HJD {it} 0.001").join("\n"))
  for step in ["Counting cycles", "Try one more", "Coming eclipses"] { tab.click(step) }
  tab.type("From (UTC), if not now", "2027-02-01")
  tab.type("Look ahead", "30 days")
  tab
}

test "an eclipse is only recommended if it's in the dark by both counts" {
  dates = ["2449600.0", "2449601.3", "2459998.7", "2460000.0"]
  tab = with_rivals("HJD 2449600.0", "1.3", "0.0002", dates)
  expect tab.has_text(css(".ruling"), "would settle it is at 2027-02-01")
  give_site(tab)
  expect tab.has_text(css(".ruling"), "would settle it is at 2027-02-05 04:45")
  expect tab.has_text(css(".ruling"), "By count B it comes at 2027-02-05 00:26")
  expect tab.texts(css(".best td:first-child")).map(it => "{it.first_bytes(10)}")
    == ["2027-02-25", "2027-02-22", "2027-02-18", "2027-02-12", "2027-02-09"]
  expect tab.texts(css(".best .badge")) == List.filled(10, "Dark and high")
}

test "if only a rival's eclipses are in the dark, they're recommended at its time" {
  dates = ["2450000.0", "2450002.0", "2459998.0", "2460000.0"]
  tab = with_rivals("HJD 2450000.0", "2", "0.0004", dates)
  give_site(tab)
  expect tab.has_text(css(".ruling"), "by count B at 2027-02-01 05:03")
  expect tab.has_text(css(".ruling"), "with the Sun at −24°")
  expect tab.has_text(css(".ruling"), "Looking can only confirm B or rule it out.")
}

test "each count has its own sky in the tables, which opens into its working" {
  dates = ["2450000.0", "2450002.0", "2459998.0", "2460000.0"]
  tab = with_rivals("HJD 2450000.0", "2", "0.0004", dates)
  give_site(tab)
  row = "[aria-label='Timetable'] tbody tr:first-child"
  expect tab.texts(css("{row} .badge")) == ["Sky too bright", "Dark and high"]
  expect tab.texts(css("{row} td:last-child .letter")) == ["A", "B"]
  expect tab.texts(css(".best tbody tr:first-child .badge")) == ["Sky too bright", "Dark and high"]
  tab.click(css("{row} small .numeral", text: "−24"))
  expect tab.has_text(css(".working"), "The Sun's altitude")
}

// With one cycle fewer, eclipses come seven hours after count A's, which are at noon.
test "a rival's eclipse tonight is recommended, though the count in use has had its own" {
  dates = ["2450000.0", "2450002.0", "2459998.0", "2460000.0"]
  tab = with_rivals("HJD 2450000.0", "2", "0.0004", dates)
  for step in ["Counting cycles", "Drop count B", "Try one fewer"] { tab.click(step) }

  // A test begins at 09:00 on 2027-03-01.
  tab.close()
  wait(6h)
  later = open_tab("/?chapter=coming")
  give_site(later)
  expect later.texts(css(".headline"))[0].starts_with("2027-03-03")
  expect later.has_text(css(".ruling"), "by count B at 2027-03-01 19:0")
}

test "a secondary is recommended if it's shown, where no primary can be watched" {
  tab = open_tab("/")
  start_northern_star(
    tab,
    ["2450000.0", "2450001.5 II", "2461098.5 II", "2461100.0"],
    period: "3",
    period_error: "0.0008",
  )
  for step in ["Counting cycles", "Try one more", "Coming eclipses"] { tab.click(step) }
  tab.type("From (UTC), if not now", "2027-02-01")
  tab.type("Look ahead", "30 days")
  give_site(tab)
  expect tab.has_text(
    css(".ruling"),
    "No eclipse that you can watch in this stretch would settle it.",
  )
  tab.type("Show", "Both kinds")
  expect tab.has_text(css(".ruling"), "would settle it is at 2027-02-03 23:57:50")
  expect tab.has_text(
    css(".ruling"),
    "and is a secondary. By count B it comes at 2027-02-03 21:45:02",
  )
  expect tab.texts(css(".best td:nth-child(4)")) == List.filled(5, "Secondary")
}
