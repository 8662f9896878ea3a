import test_tabs { BrowserTab, css, open_blank_tab, open_tab }
import ./visits {
  changing_with, displaced, fit_phase, give_site, paste_timings, start_own_star,
  start_northern_star,
}

with test_tabs

fn with_two_timings(zone: Str? = none) -> BrowserTab {
  tab = open_blank_tab()
  if zone is some(name) { tab.set_time_zone(name) }
  tab.visit("/")
  start_own_star(tab)
  paste_timings(tab, "HJD 2451092.5 0.001\nHJD 2451292.5 0.001")
  tab.click("Coming eclipses")
  tab
}

// The light is 493.9 s early then, and the uncertainty is √5 times a timing's.
test "a prediction is on the observer's clock, and carries its uncertainty" {
  tab = with_two_timings()
  tab.type("From (UTC), if not now", "1999-11-09")
  tab.type("Look ahead", "30 days")
  expect tab.texts(css(".headline")) == ["1999-11-09 23:51:46 UTC ± 3.21 min"]
  expect tab.texts(css(".next dd"))[1..] == ["2451492.494284 JD (UTC)", "2451492.500000 HJD (UTC)"]
  expect tab.count(css("tbody tr")) == 15

  tab.click(css(".headline .numeral", text: "1999-11-09 23:51:46"))
  expect tab.texts(css(".filled .numeral")) == ["2451492.500000", "493.9"]
  expect tab.is_visible("On the calendar, that's 1999-11-09 23:51:46 UTC.")
}

// A test begins on the morning of 2027-03-01.
test "the timetable starts now" {
  expect with_two_timings().texts(css(".headline"))[0].starts_with("2027-03-02 00:0")
}

test "an eclipse at midnight in Greenwich is at noon on the date line" {
  tab = with_two_timings()
  tab.type("Your latitude, °N", "15")
  tab.type("Your longitude, °E", "0")
  tab.type("From (UTC), if not now", "1999-11-09")
  expect tab.texts(css("td .badge"))[0] == "Dark and high"
  expect tab.texts(css("td small"))[0] == "Star 88°, Sun −87°"
  tab.type("Your longitude, °E", "179")
  tab.press("enter")
  expect tab.texts(css("td .badge"))[0] == "Sky too bright"
}

test "it says why when there's nothing to predict" {
  tab = with_two_timings()
  tab.type("Predict with", "Changing period")
  expect tab.has_text(css(".empty"), "A changing one needs three")
  tab.type("From (UTC), if not now", "9999-01-01")
  expect tab.is_visible("Choose a date between the years 1700 and 2200.")
}

test "a star that changed is predicted with its changing period" {
  tab = open_tab("/?chapter=coming")
  expect tab.value("Predict with") == "changing"
  tab.type("Star", "TY Noctuae")
  expect tab.value("Predict with") == "steady"
}

test "the next eclipse is also given in the device's own zone, by name" {
  tab = with_two_timings(zone: "Asia/Tokyo")
  tab.type("From (UTC), if not now", "1999-11-09")
  local = tab.texts(css(".next dd"))[0]
  expect local.starts_with("Nov 10, 1999, 8:51") and local.ends_with("AM Asia/Tokyo")
}

test "a doubtful count is owned up to beside the predictions" {
  tab = open_tab("/?chapter=coming")
  expect not tab.is_visible("Compare the rival counts.")
  tab.type("Star", "V Rangiferi")
  expect tab.is_visible("Compare the rival counts.")
}

// The timetable from cycle 1200 on, for twelve timings that are 100 cycles apart, and each late by
// this many days.
fn predicting_from(days_late: fn(F64) -> F64) -> BrowserTab {
  tab = open_tab("/")
  start_own_star(tab)
  lines = List.filled_by(12, i => {
    "HJD {(2450000.0 + 200.0 * F64(i) + days_late(F64(i))).to_fixed(4)} 0.001"
  })

  paste_timings(tab, lines.join("\n"))
  tab.click("Coming eclipses")
  tab.type("From (UTC), if not now", "2002-05-05")
  tab
}

test "a prediction by a period that doesn't fit says so" {
  tab = predicting_from(i => 0.001 * i * i + 0.004 * (2.0 * i).sin())
  expect tab.value("Predict with") == "steady"
  expect tab.texts(css(".caution")).any(it => it.contains("A steady period doesn't account for"))
}

table Course   | bend: F64 | wobble: F64 | blunder: F64 {
  steady       | 0.0       | 0.0         | 0.0
  changing     | 0.001     | 0.0         | 0.0
  rough_change | 0.001     | 0.01        | 0.0
  wobbling     | 0.0       | 0.02        | 0.0
  miscopied    | 0.0       | 0.0         | 0.014
}

test "predictions come with a warning just when the timings don't follow the chosen period" {
  set_time_limit(120s)
  course = Course.all[each(0..5)]
  tab = predicting_from(i => {
    course.bend * i * i + course.wobble * i.sin() + if i == 11.0 { course.blunder } else { 0.0 }
  })

  for model in Model.all {
    tab.type("Predict with", model.label)
    follows = course == :steady or (course == :changing and model == :changing)
    expect tab.count(css(".caution")) == if follows { 0 } else { 1 }
  }
}

// The first two rows of the timetable from 2027-02-01, each with its time and its kind.
fn next_two(tab: BrowserTab, shown: Str) -> List<Text> {
  tab.click("Coming eclipses")
  tab.type("From (UTC), if not now", "2027-02-01")
  tab.type("Show", shown)
  [1, 2].map(row => tab.texts(css("tbody tr:nth-child({row}) td"))[..2].join(" "))
}

test "a secondary is predicted with its fitted shift, and that shift's uncertainty" {
  tab = open_tab("/")
  start_northern_star(tab, displaced)
  fit_phase(tab)
  (primary, secondary) =
    ("2027-02-01 11:57:38 UTC ± 1.09 min Primary", "2027-02-02 12:04:55 UTC ± 1.24 min Secondary")
  expect next_two(tab, "Both kinds") == ["{primary}", "{secondary}"]
  expect next_two(tab, "Secondaries")[0] == secondary
    and tab.is_visible("The next secondary eclipse")
  expect next_two(tab, "Primaries").all(it => it.ends_with("Primary"))
}

test "displacing a changing star's secondaries moves only their predictions" {
  (shift, secondary) = each((0.0, "15:06:08"), (0.02, "15:34:56"))
  tab = open_tab("/")
  start_northern_star(tab, changing_with(shift))
  fit_phase(tab)
  expect next_two(tab, "Both kinds") == [
    "2027-02-01 15:06:02 UTC ± 1.89 min Primary",
    "2027-02-02 {secondary} UTC ± 2.02 min Secondary",
  ]
}

test "a held phase puts each secondary in its place, under its own sky" {
  tab = open_tab("/")
  start_northern_star(
    tab,
    ["2450000.0", "2450000.7 II", "2450002.0", "2460000.7 II"],
    phase: "0.35",
  )
  tab.click("Coming eclipses")
  expect tab.value("Show") == "primaries"
  give_site(tab)
  expect next_two(tab, "Both kinds") == [
    "2027-02-01 11:57:38 UTC ± 1.65 min Primary",
    "2027-02-02 04:45:42 UTC ± 1.65 min Secondary",
  ]
  expect tab.texts(css("td .badge"))[..2] == ["Sky too bright", "Dark and high"]
  expect tab.texts(css("td small"))[1].ends_with("Sun −27°")
}

test "pretending to observe a secondary adds a secondary" {
  tab = open_tab("/?chapter=coming")
  tab.type("Star", "TY Noctuae")
  tab.type("Show", "Secondaries")
  tab.click(css("tbody tr:first-child button.small"))
  expect visits.by_timing(tab, 5).last() == "Secondary"
  expect visits.verdict_shown(tab) == "The star is steady. The ephemeris drifted."
}
