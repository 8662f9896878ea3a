import test_tabs { BrowserTab, css, open_tab }
import ../figures/reading { dot_at, trace_at, value_at }
import ./saves { Kept, open_saved, saved_night, saved_star, saved_timing }
import ./visits {
  by_timing, change_kind, enter_phase, every_figure, keep_two_rivals, paste_timings, start_own_star,
  start_northern_star, verdict_shown,
}

with test_tabs

test "a doubtful gap is slipped, and the rival periods stand side by side" {
  tab = open_tab("/")
  keep_two_rivals(tab)
  expect tab.texts(css("figure .badge")) == ["Doubtful"]
  expect tab.texts(css("td"))[..4]
    == ["2026-08-11 to 2027-02-27 UTC", "100.000 ± 0.50", "100", "Doubtful"]
  tab.click("Keep the best count that you haven't tried")
  expect tab.texts(css(".rival dd:nth-of-type(1)")) == ["None", "+1", "−1"]
  expect tab.texts(css(".rival dd:nth-of-type(2)"))
    == ["2.00000000000 ± 0.0000141 d", "1.98019801980 ± 0.0000140 d", "2.02020202020 ± 0.0000143 d"]
  place = tab.attribute(css(".letters", text: "B"), "x") else ""
  expect value_at(tab, "figure", "x", place).is_near(101.0, 0.01)
  expect tab.has_text(css(".caution"), "5632.000 ± 28 cycles from the starting epoch")
}

test "slipping twice keeps one rival, and dropping the count in use goes back to A" {
  tab = open_tab("/")
  keep_two_rivals(tab)
  tab.click("Try one more")
  expect tab.count(css(".rival")) == 2 and tab.is_visible("That's count B, which you have already.")
  tab.click("Use count B")
  expect tab.texts(css("td"))[2] == "101"
  tab.click("Drop count B")
  expect tab.texts(css("td"))[2] == "100" and tab.count(css(".rival")) == 1
}

test "a sixth count is refused" {
  tab = open_tab("/")
  keep_two_rivals(tab)
  for letter in ["B", "C", "D", "E"] {
    tab.click("Use count {letter}")
    tab.click("Try one more")
  }

  expect tab.texts(css(".rival dd:nth-of-type(1)")) == ["None", "+1", "+2", "+3", "+4"]
  expect tab.is_visible("There's room for five counts. Drop one first.")
}

test "a rival outlasts the exclusion of the timing that ends its gap" {
  tab = open_tab("/")
  keep_two_rivals(tab)
  before = tab.texts(css(".rival"))
  for badges in [1, 2] {
    tab.click("Clocks and light time")
    tab.click("Use 2461464 HJD (UTC)")
    tab.click("Counting cycles")
    expect tab.count(css(".rival .badge")) == badges
  }

  expect tab.texts(css(".rival")) == before
}

test "slipping a firm gap makes a rival that's ruled out" {
  tab = open_tab("/?chapter=cycles")
  tab.click("Try one fewer")
  expect tab.texts(css(".rival .badge")) == ["In the running", "Ruled out"]
  expect tab.count(css(".caution")) == 0
}

// With 101 cycles in the second gap, the middle timing is 0.6965 days after the line through the
// other two, where with 100 it's 0.3 days before. Two thirds of that is left over from the best
// line.
test "the bell is at the measured length, and each rival plots its own residuals" {
  tab = open_tab("/")
  start_own_star(tab, period_error: "0.01")
  paste_timings(tab, "HJD\n2450000.0\n2450200.0\n2450400.6")
  tab.click("Counting cycles")
  expect trace_at(tab, "figure:first-of-type", ".bell", 0.5, has_height: false).0
    .is_near(100.3, 0.01)
  tab.click("One more from 1996-04-26 to 1996-11-13 UTC")
  expect dot_at(tab, ".count-a", "[data-id='2']").1.is_near(-288.0, 1.0)
  expect dot_at(tab, ".count-b", "[data-id='2']").1.is_near(668.7, 1.0)
}

test "a timing that falls where a rival puts an eclipse confirms that rival" {
  tab = open_tab("/")
  start_own_star(tab, period_error: "0.002")
  paste_timings(tab, "HJD\n2450000.0000\n2450001.9986\n2451998.6014\n2452000.6000")
  tab.click("Counting cycles")
  tab.click("Try one more")
  tab.click("Use count B")
  expect by_timing(tab, 2) == ["0", "1", "1000", "1001"]

  paste_timings(tab, "HJD 2450999.3007 0.003")
  tab.reload()
  expect by_timing(tab, 2) == ["0", "1", "500", "1000", "1001"]
  tab.click("Counting cycles")
  [_, period, misfit] = tab.texts(css(".count-b dd")) else panic("no fit")
  expect period.starts_with("1.9986014") and misfit == "0.00"
  expect tab.texts(css(".count-b .badge")) == ["Now the same as A"]
}

test "excluding a timing doesn't change a rival's cycles between the others" {
  tab = open_tab("/")
  start_own_star(tab, period_error: "0.002")
  paste_timings(tab, "HJD\n2450000.0\n2452000.8\n2453001.2")
  tab.click("Counting cycles")
  tab.click("One more from 1995-10-09 to 2001-04-01 UTC")
  tab.click("Use count B")
  expect by_timing(tab, 2) == ["0", "1001", "1501"]

  before = tab.texts(css("main"))
  tab.click("Use 2452000.8 HJD (UTC)")
  expect by_timing(tab, 2) == ["0", "1001", "1501"]
  tab.click("Use 2452000.8 HJD (UTC)")
  expect tab.texts(css("main")) == before
}

test "a rival that the first edition saved opens as it was, and then keeps its cycles" {
  tab = open_tab("/")
  timings = [saved_timing("2450000"), saved_timing("2452000.6")]
  star = saved_star(timings, slip: `{"date":2451000.3,"cycles":1}`)
  open_saved(tab, star, each(Kept.in_browser, Kept.in_file))
  expect by_timing(tab, 2) == ["0", "1001"]
  paste_timings(tab, "HJD 2450999.3007")
  tab.reload()
  expect by_timing(tab, 2) == ["0", "500", "1001"]
}

test "an old rival is counted through noise that the first edition timed, though it's now refused" {
  noise = [
    10.00, 10.01, 9.96, 10.01, 10.01, 10.01, 9.97, 10.01, 9.98, 10.01, 10.01, 10.00, 9.98, 9.99,
    10.02,
  ]
  (magnitudes, last) = each((noise.list(), "1002"), (List.filled(15, 10.0), "1001"))
  observations = [
    saved_timing("2450000"),
    saved_timing("2452000.6"),
    saved_night(2450999.23, magnitudes),
  ]
  star = saved_star(observations, slip: `{"date":2451000.3,"cycles":1}`)
  tab = open_tab("/")
  open_saved(tab, star, each(Kept.in_browser, Kept.in_file))
  expect by_timing(tab, 2) == ["0", last]
  tab.click("Finding mid-eclipse")
  expect tab.has_text(css(".alert"), "This night gives no timing.")
}

test "a doubtful count from the epoch is owned up to, wherever O−C is shown" {
  (period_error, date, cautions) =
    each(("0.00001", "2450200.0", 0), ("0.00001", "2450201.0", 1), ("0.01", "2450200.0", 1))
  tab = open_tab("/")
  start_own_star(tab, period_error: period_error)
  paste_timings(tab, "HJD {date}")
  for chapter in ["The verdict", "Counting cycles", "Steady or changing"] {
    tab.click(chapter)
    expect tab.texts(css(".caution")).count(it => it.contains("from the starting epoch"))
      == cautions
  }
}

test "the rivals of a changing star show the misfit that they're judged by" {
  tab = open_tab("/?chapter=periods")
  misfit = tab.texts(css(".rival.changing dd:nth-of-type(3) .numeral"))[0]
  tab.click("Counting cycles")
  expect tab.is_visible("χ² if changing") and tab.texts(css(".count-a dd")).last() == misfit
  tab.type("Star", "TY Noctuae")
  expect not tab.is_visible("χ² if changing")
}

// The catalog's period is 0.5 days, to seven decimals.
fn with_sure_catalog(dates: [Str]) -> BrowserTab {
  tab = open_tab("/")
  start_own_star(tab, period_error: "", period: "0.5000000", declination: "+75")
  paste_timings(tab, dates.map(it => "HJD {it} 0.0005").join("\n"))
  tab.click("The verdict")
  tab
}

test "a gap that's three cycles out is doubtful, and the count that fits is offered" {
  tab = with_sure_catalog([
    "2450000.00", "2450200.03", "2450400.06", "2460401.56", "2460601.59", "2460801.62",
  ])
  expect tab.texts(css("h1")) == ["The cycle count is in doubt."]
  tab.click("Counting cycles")
  expect tab.texts(css("td"))[2..4] == ["20003", "Doubtful"]
  tab.click("Keep the best count that you haven't tried")
  [slips, period, misfit] = tab.texts(css(".count-b dd")) else panic("no fit")
  expect slips == "−3" and period.starts_with("0.50007500") and misfit == "0.00"

  tab.click("Use count B")
  expect tab.texts(css("td"))[2..4] == ["20000", "Settled by the fit"]
  tab.click("The verdict")
  expect tab.texts(css("h1")) == ["The star is steady. The ephemeris drifted."]
  tab.click("Coming eclipses")
  tab.type("From (UTC), if not now", "2027-02-01")
  next = tab.texts(css(".headline .numeral"))[0]
  expect "2027-02-01 05:07:42" <= next <= "2027-02-01 05:07:52"
}

test "one late timing isn't taken for a slip" {
  tab = with_sure_catalog([
    "2450000.00", "2450200.00", "2450400.00", "2460400.00", "2460600.00", "2460800.014",
  ])
  expect tab.texts(css("h1")) == ["One timing disagrees with the rest."]
  tab.click("Counting cycles")
  expect tab.texts(css("td .badge")) == List.filled(5, "Firm")
}

test "a rival keeps its whole cycles through a change of phase, and does without a changed kind" {
  set_time_limit(120s)
  tab = open_tab("/")
  dates: List<Text> = ["2450000.0", "2450001.5 II", "2461098.5 II", "2461100.0"]
  start_northern_star(tab, dates, period: "3", period_error: "0.0008")
  expect by_timing(tab, 2) == ["0", "0.5", "3699.5", "3700"]
  for step in ["Counting cycles", "Try one more", "Use count B"] { tab.click(step) }
  expect by_timing(tab, 2) == ["0", "0.5", "3700.5", "3701"]
  before = every_figure(tab)

  enter_phase(tab, "0.52")
  expect by_timing(tab, 2) == ["0", "0.52", "3700.52", "3701"]
  enter_phase(tab, "0.5")
  change_kind(tab, "2461098.5", "Primary")
  tab.reload()
  expect by_timing(tab, 2) == ["0", "0.5", "3700", "3701"]
  change_kind(tab, "2461098.5", "Secondary")
  expect every_figure(tab) == before
  tab.click("Undo")
  expect by_timing(tab, 5) == ["Primary", "Secondary", "Primary", "Primary"]
}

test "a gap that's half a cycle out offers to change either end, and the change can be taken back" {
  set_time_limit(120s)
  tab = open_tab("/")
  start_northern_star(tab, ["2450000.0", "2450200.0", "2450401.0", "2450600.0", "2450800.0"])
  expect verdict_shown(tab) == "The cycle count is in doubt."
  before = every_figure(tab)
  tab.click("Counting cycles")
  expect tab.texts(css("td .badge"))[..2] == List.filled(2, "Not a whole number")
  expect tab.texts(css("td .offers button"))
    == [2450200, 2450401, 2450401, 2450600].map(it => "Make {it} HJD (UTC) a secondary")

  tab.click(css("figure:first-of-type .offers button", text: "Make 2450401 HJD (UTC) a secondary"))
  expect tab.texts(css("td .badge")) == List.filled(4, "Firm") and tab.count(css(".offers")) == 0
  expect by_timing(tab, 2) == ["0", "100", "200.5", "300", "400"]
  expect verdict_shown(tab) == "The star is keeping time."
  change_kind(tab, "2450401", "Primary")
  expect every_figure(tab) == before
}
