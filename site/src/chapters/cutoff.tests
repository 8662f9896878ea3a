import test_tabs { BrowserTab, css, open_tab }
import ../analysis/v_nights { VNight }
import ./visits {
  displaced, every_figure, fit_phase, paste_timings, start_own_star, start_northern_star,
  verdict_shown,
}

with test_tabs

// The period jumps at the sixth timing, which is dated 2009-06-17.
const record: List<Text> = [
  "2450000.0", "2451000.0", "2452000.0", "2453000.0", "2454000.0", "2455000.0", "2456000.03",
  "2457000.06", "2458000.09", "2459000.12", "2460000.15",
]

fn with_record() -> BrowserTab {
  tab = open_tab("/")
  start_northern_star(tab, record)
  tab
}

fn exclude_before(tab: BrowserTab, day: Str) {
  tab.click("Steady or changing")
  tab.type("Exclude timings before", day)
  tab.click("Exclude")
}

fn restore(tab: BrowserTab) {
  tab.click("Steady or changing")
  tab.click("Restore earlier timings")
}

fn date_shown(tab: BrowserTab) -> Text {
  tab.click("Steady or changing")
  tab.value("Exclude timings before")
}

// A T for each ticked box in chapter 5 and a dash for each other, from the earliest timing on.
fn boxes(tab: BrowserTab) -> Text {
  tab.click("Steady or changing")
  List
    .filled_by(
      tab.count(css(".dated")),
      i => if tab.is_checked(css("tbody tr:nth-child({i + 1}) input")) { "T" } else { "-" },
    )
    .reversed()
    .join("")
}

fn notes(tab: BrowserTab) -> List<Text> {
  ["The verdict", "Steady or changing", "Coming eclipses"].flat_map(chapter => {
    tab.click(chapter)
    tab.texts(css(".cutoff"))
  })
}

fn says(tab: BrowserTab, count: Str, day: Str) -> Bool {
  note = "The cutoff at {day} UTC leaves out {count}, so these results don't speak for the whole "
    + "record."
  notes(tab) == List.filled(3, note)
}

fn next_eclipse(tab: BrowserTab) -> Text {
  tab.click("Coming eclipses")
  tab.type("Predict with", "Steady period")
  tab.type("From (UTC), if not now", "2027-02-01")
  tab.texts(css(".headline"))[0]
}

test "the recent timings alone give a steady period, and the others come back after a reload" {
  set_time_limit(120s)
  tab = with_record()
  expect verdict_shown(tab) == "No simple period fits."
  expect next_eclipse(tab) == "2027-02-01 15:15:37 UTC ± 26.1 min"
  before = every_figure(tab)

  exclude_before(tab, "2009-06-17")
  expect says(tab, "5 earlier timings", "2009-06-17") and boxes(tab) == "-----TTTTTT"
  expect tab.count(css(".dot")) == 11 and tab.count(css(".dot.excluded")) == 5
  expect tab.texts(css(".steady dd"))[0] == "2.00006000000 ± 0.000000478 d"
  expect verdict_shown(tab) == "The star is steady. The ephemeris drifted."
  expect next_eclipse(tab) == "2027-02-01 16:35:47 UTC ± 1.48 min"

  tab.reload()
  expect date_shown(tab) == "2009-06-17"
  restore(tab)
  expect tab.value("Exclude timings before") == "" and notes(tab).is_empty()
  expect boxes(tab) == "TTTTTTTTTTT" and every_figure(tab) == before
}

test "another date moves the cutoff, and each press is one step to undo" {
  set_time_limit(120s)
  tab = with_record()
  exclude_before(tab, "2009-06-18")
  expect says(tab, "6 earlier timings", "2009-06-18")
  expect next_eclipse(tab) == "2027-02-01 16:35:47 UTC ± 1.69 min"
  exclude_before(tab, "2003-01-01")
  expect says(tab, "3 earlier timings", "2003-01-01") and boxes(tab) == "---TTTTTTTT"
  expect verdict_shown(tab) == "No simple period fits."
  expect next_eclipse(tab) == "2027-02-01 16:03:44 UTC ± 19.5 min"

  restore(tab)
  for (day, ticked) in [
    ("2003-01-01", "---TTTTTTTT"), ("2009-06-18", "------TTTTT"), ("", "TTTTTTTTTTT"),
  ] {
    tab.click("Undo")
    expect tab.value("Exclude timings before") == day and boxes(tab) == ticked
  }
}

test "one of the earlier timings can be ticked again by itself" {
  tab = with_record()
  exclude_before(tab, "2009-06-17")
  tab.click("Use 2454000 HJD (UTC)")
  expect says(tab, "4 earlier timings", "2009-06-17")
  expect verdict_shown(tab) == "One timing disagrees with the rest."
  expect next_eclipse(tab) == "2027-02-01 16:21:24 UTC ± 13.0 min"
  restore(tab)
  expect boxes(tab) == "TTTTTTTTTTT"
}

test "an early timing that's added later is in use, and a saved file keeps the cutoff" {
  set_time_limit(120s)
  tab = with_record()
  exclude_before(tab, "2009-06-17")
  paste_timings(tab, "HJD 2449000.0 0.001")
  tab.click("The star")
  tab.click("Save to a file")
  friend = open_tab("/?chapter=star", browser: "friend")
  friend.add_file("star.json", "application/json", tab.downloads()[0].body)
  friend.type(css("input[type=file]"), "star.json")
  for either in [tab, friend] {
    expect says(either, "5 earlier timings", "2009-06-17") and boxes(either) == "T-----TTTTTT"
    expect date_shown(either) == "2009-06-17"
    expect next_eclipse(either) == "2027-02-01 15:10:18 UTC ± 34.8 min"
  }

  restore(friend)
  expect boxes(friend) == "TTTTTTTTTTTT"
}

test "a date may be blank, or before or after every timing, and belongs to one star" {
  set_time_limit(120s)
  tab = with_record()
  saved = tab.stored(:local, "shelf")
  exclude_before(tab, "")
  expect tab.stored(:local, "shelf") == saved
  exclude_before(tab, "1990-01-01")
  expect boxes(tab) == "TTTTTTTTTTT" and notes(tab).is_empty()
  exclude_before(tab, "2030-01-01")
  exclude_before(tab, "")
  expect says(tab, "11 earlier timings", "2030-01-01") and boxes(tab) == "-----------"
  expect verdict_shown(tab) == "There are too few timings to say."

  tab.click("Steady or changing")
  for name in ["RW Felis", "V Rangiferi"] {
    tab.type("Star", name)
    expect tab.value("Exclude timings before") == "" and tab.count(css(".cutoff, .excluded")) == 0
  }

  tab.type("Star", "Mine")
  restore(tab)
  expect tab.stored(:local, "shelf") == saved
}

// At the Sun, the first is after midnight. The second is at the first instant of November 18.
test "the cutoff goes by the dates that the tables show" {
  tab = open_tab("/")
  start_own_star(tab, epoch: "HJD 2450000.502", declination: "+75")
  paste_timings(tab, "JD 2461360.499 0.001\nHJD 2461362.5 0.001\nHJD 2461364.502 0.001")
  expect tab.texts(css(".dated")) == ["2026-11-20", "2026-11-18", "2026-11-15"]
  for (day, ticked) in [("2026-11-16", "-TT"), ("2026-11-18", "-TT"), ("2026-11-19", "--T")] {
    exclude_before(tab, day)
    expect boxes(tab) == ticked
  }
}

test "secondaries are left out too, and the phase is held until they're restored" {
  set_time_limit(120s)
  tab = open_tab("/")
  start_northern_star(tab, displaced)
  fit_phase(tab)
  exclude_before(tab, "2012-01-01")
  expect says(tab, "5 earlier timings", "2012-01-01") and boxes(tab) == "-----TTTT"
  expect tab.has_text(css("main"), "The phase is held at 0.5.")
  expect next_eclipse(tab) == "2027-02-01 11:53:32 UTC ± 2.51 min"
  restore(tab)
  expect tab.texts(css(".steady dd"))[2] == "7.2 ± 1.0 min"
}

test "a night's timing is left out, and chapter 2 still shows the night" {
  tab = open_tab("/")
  start_northern_star(tab, ["2461410.0", "2461420.0"])
  tab.click("Finding mid-eclipse")
  tab.paste("Readings to add", VNight { first: 2461399.9 }.under("JD mag"))
  tab.click("Add 21 readings")
  exclude_before(tab, "2027-01-01")
  expect says(tab, "1 earlier timing", "2027-01-01") and boxes(tab) == "-TT"
  expect tab.texts(css(".steady dd"))[0] == "2.00000000000 ± 0.000283 d"
  tab.click("Finding mid-eclipse")
  expect tab.texts(css(".headline"))[0].starts_with("2461400.000000 JD (UTC)")
}

test "every chapter says what it would if the same timings were unticked one at a time" {
  set_time_limit(120s)
  [cut, by_hand] = ["cut", "by hand"].map(name => {
    tab = open_tab("/", browser: name)
    start_northern_star(tab, record)
    tab.click("Counting cycles")
    tab.click("Try one more")
    tab.click("Steady or changing")
    tab.click("Use 2451000 HJD (UTC)")
    tab
  }) else panic("two")

  exclude_before(cut, "2003-01-01")
  for date in [2450000, 2452000] { by_hand.click("Use {date} HJD (UTC)") }
  expect says(cut, "2 earlier timings", "2003-01-01")
  note = notes(cut)[0]
  expect every_figure(cut).map(it => it.replace("{note} ", "")) == every_figure(by_hand)
  restore(cut)
  expect boxes(cut) == "T-TTTTTTTTT"
}

// The period jumps after 201 timings, which are then excluded.
fn with_most_excluded() -> BrowserTab {
  tab = open_tab("/")
  start_own_star(tab)
  days = List.filled_by(300, i => 2450000.0 + 10.0 * F64(i) + 0.001 * F64(max(0, i - 200)))
  paste_timings(tab, days.map(it => "HJD {it.to_fixed(3)} 0.0005").join("\n"))
  exclude_before(tab, "2001-04-01")
  tab
}

test "many points that are off scale are all drawn, and the figure says so once" {
  set_time_limit(120s)
  tab = with_most_excluded()
  expect tab.count(css(".off-scale")) == 0
  tab.click(css("[role=tab]", text: "Steady period"))
  expect tab.count(css(".dot")) == 300 and tab.count(css(".dot text")) == 0
  expect tab.texts(css(".off-scale")) == ["197 points are off scale, and are drawn at the edge."]
}

test "the verdict speaks only of the timings in use, while any is excluded" {
  set_time_limit(120s)
  tab = with_most_excluded()
  tab.click("The verdict")
  expect tab.has_text(css(".lede"), "fits the timings in use.")
}
