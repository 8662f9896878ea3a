// Steps that several chapters' tests take.
import test_tabs { BrowserTab, css }

// A star at RA 3h.
pub fn start_own_star(
  tab: BrowserTab,
  period_error: Str = "0.00001",
  period: Str = "2",
  epoch: Str = "HJD 2450000.0",
  declination: Str = "+15",
) {
  tab.click("New star")
  tab.type("Name", "Mine")
  tab.type("Right ascension (J2000)", "03 00 00")
  tab.type("Declination (J2000)", declination)
  tab.type("Epoch of one eclipse", epoch)
  tab.type("Period in days", period)
  tab.type("Its uncertainty in days", period_error)
  tab.click("Save")
}

pub fn paste_timings(tab: BrowserTab, text: Str) {
  tab.click("Clocks and light time")
  tab.paste("Timings to add", text)
  tab.click(css("form .primary"))
}

// Two timings 200 days apart, with count A of 100 cycles between them, and count B of 101.
pub fn keep_two_rivals(tab: BrowserTab) {
  start_own_star(tab, period_error: "0.01")
  paste_timings(tab, "HJD 2461264.0 0.001\nHJD 2461464.0 0.001")
  tab.click("Counting cycles")
  tab.click("Try one more")
}
