// Steps that several chapters' tests take.
import test_tabs { BrowserTab, css }

// A star at RA 3h.
pub fn start_own_star(
  tab: BrowserTab,
  period_error: Str = "0.00001",
  period: Str = "2",
  epoch: Str = "HJD 2450000.0",
  declination: Str = "+15",
) {
  tab.click("New star")
  tab.type("Name", "Mine")
  tab.type("Right ascension (J2000)", "03 00 00")
  tab.type("Declination (J2000)", declination)
  tab.type("Epoch of one eclipse", epoch)
  tab.type("Period in days", period)
  tab.type("Its uncertainty in days", period_error)
  tab.click("Save")
}

pub fn paste_timings(tab: BrowserTab, text: Str) {
  tab.click("Clocks and light time")
  tab.paste("Timings to add", text)
  tab.click(css("form .primary"))
}

pub fn paste_readings(tab: BrowserTab, text: Str) {
  tab.click("Finding mid-eclipse")
  tab.paste("Readings to add", text)
  tab.click(css("form .primary"))
}

// A star at declination +75, where it never sets at the site that `give_site` enters. Each line is
// a timing's HJD, ± 0.001 d, and may go on with a mark.
pub fn start_northern_star(
  tab: BrowserTab,
  lines: [Text],
  period: Str = "2",
  period_error: Str = "0.00001",
  phase: Str? = none,
) {
  start_own_star(tab, period_error: period_error, period: period, declination: "+75")
  if phase is some(typed) { enter_phase(tab, typed) }
  paste_timings(tab, lines.map(it => "HJD {it} 0.001").join("\n"))
}

pub fn enter_phase(tab: BrowserTab, phase: Str) {
  tab.click("The star")
  tab.type("Secondary's phase", phase)
  tab.click("Set the phase")
}

pub fn change_kind(tab: BrowserTab, date: Str, kind: Str) {
  tab.click("Clocks and light time")
  tab.type("Kind of {date} HJD (UTC)", kind)
}

pub fn fit_phase(tab: BrowserTab) {
  tab.click("Steady or changing")
  tab.type("The secondary's phase", "Fit it")
}

// A steady star whose secondaries are 0.005 days late.
pub const displaced: List<Text> = [
  "2450000.0", "2451000.0", "2452000.0", "2454001.005 II", "2455001.005 II", "2456001.005 II",
  "2458000.0", "2459000.0", "2460000.0",
]

// A changing star, whose secondaries come this many days after phase 0.5.
pub fn changing_with(shift: F64) -> List<Text> {
  ["2450000.0", "2452000.004", "2454000.016", "2456000.036", "2458000.064", "2460000.1"].map(
    it => "{it}"
  ) + [2451001.001, 2455001.025, 2459001.081].map(it => "{(it + shift).to_fixed(3)} II")
}

// All that the chapters with results say.
pub fn every_figure(tab: BrowserTab) -> List<Text> {
  ["The verdict", "Counting cycles", "Steady or changing", "Coming eclipses"].flat_map(chapter => {
    tab.click(chapter)
    tab.texts(css("main"))
  })
}

// A column of chapter 5's table, from the earliest timing on.
pub fn by_timing(tab: BrowserTab, column: Int) -> List<Text> {
  tab.click("Steady or changing")
  tab.texts(css("tr:has(.dated) td:nth-child({column})")).reversed()
}

pub fn verdict_shown(tab: BrowserTab) -> Text {
  tab.click("The verdict")
  tab.texts(css("h1"))[0]
}

// Two timings 200 days apart, with count A of 100 cycles between them, and count B of 101.
pub fn keep_two_rivals(tab: BrowserTab) {
  start_own_star(tab, period_error: "0.01")
  paste_timings(tab, "HJD 2461264.0 0.001\nHJD 2461464.0 0.001")
  tab.click("Counting cycles")
  tab.click("Try one more")
}

pub fn give_site(tab: BrowserTab) {
  tab.type("Your latitude, °N", "50")
  tab.type("Your longitude, °E", "0")
  tab.press("enter")
}
