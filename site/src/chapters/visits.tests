// Steps that several chapters' tests take.
import test_tabs { BrowserTab, css }

// A star at RA 3h, Dec +15°, with an epoch of HJD 2450000 and a period of two days.
pub fn start_own_star(tab: BrowserTab, period_error: Str = "0.00001") {
  tab.click("New star")
  tab.type("Name", "Mine")
  tab.type("Right ascension (J2000)", "03 00 00")
  tab.type("Declination (J2000)", "+15")
  tab.type("Epoch of one eclipse", "HJD 2450000.0")
  tab.type("Period in days", "2")
  tab.type("Its uncertainty in days", period_error)
  tab.click("Save")
}

pub fn paste_timings(tab: BrowserTab, text: Str) {
  tab.click("Clocks and light time")
  tab.type("Timings to add", text)
  tab.click(css("form .primary"))
}
