// Steps that several chapters' tests take.
import test_tabs { BrowserTab, css }

// A star at RA 3h, Dec +15°, with an epoch of HJD 2450000 and a period of two days.
pub fn start_own_star(tab: BrowserTab, period_error: Str = "0.00001") {
  tab.click("New star")
  tab.type("Name", "Mine")
  tab.type("Right ascension (J2000)", "03 00 00")
  tab.type("Declination (J2000)", "+15")
  tab.type("Epoch of one eclipse", "HJD 2450000.0")
  tab.type("Period in days", "2")
  tab.type("Its uncertainty in days", period_error)
  tab.click("Save")
}

pub fn paste_timings(tab: BrowserTab, text: Str) {
  tab.click("Clocks and light time")
  tab.paste("Timings to add", text)
  tab.click(css("form .primary"))
}

// Two timings 200 days apart, with count A of 100 cycles between them, and count B of 101.
pub fn keep_two_rivals(tab: BrowserTab) {
  start_own_star(tab, period_error: "0.01")
  paste_timings(tab, "HJD 2461264.0 0.001\nHJD 2461464.0 0.001")
  tab.click("Counting cycles")
  tab.click("Try one more")
}
