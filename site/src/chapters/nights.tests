import test_tabs { BrowserTab, css, open_tab }
import ../analysis/v_nights { VNight, by_eye }
import ../figures/reading { dot_at, number_in, trace_at }
import ./visits { by_timing, paste_timings, start_own_star, verdict_shown }

with test_tabs

// A V with its point at JD 2451492.52, on line 22, and a reading every 1.44 minutes.
fn first_readings(count: Int) -> Text {
  VNight { first: 2451492.5, step: 0.001, count, middle: 20, faintest: 11.0, slope: 0.05 }.under(
    "JD mag"
  )
}

fn with_readings(text: Str) -> BrowserTab {
  tab = open_tab("/")
  start_own_star(tab)
  tab.click("Finding mid-eclipse")
  tab.paste("Readings to add", text)
  tab
}

test "pasted readings give a mid-eclipse, which goes on to be corrected once" {
  tab = with_readings(first_readings(34))
  tab.click("Add 34 readings")
  expect tab.texts(css(".headline")) == ["2451492.520000 JD (UTC) ± 0.000012 d"]
  tab.paste("Readings to add", first_readings(34))
  expect tab.is_disabled("Add 34 readings") and tab.is_visible("You have this night already.")
  tab.click("Clocks and light time")
  expect tab.texts(css("td:nth-child(4)")) == ["2451492.525716 HJD (UTC)"]
}

test "the mirror image follows the slider, and the result doesn't" {
  tab = with_readings(first_readings(34))
  tab.click("Add 34 readings")
  (minutes, magnitude) = dot_at(tab, ".curve", "[data-line='12']")
  expect minutes.is_near(-14.4, 0.05) and magnitude.is_near(10.5, 0.005)
  expect dot_at(tab, ".curve", "[data-image='12']").0.is_near(14.4, 0.05)
  tab.type("Slide the mirror", "-50")
  expect tab.is_visible("5.4 min too early")
  expect dot_at(tab, ".curve", "[data-image='12']").0.is_near(3.6, 0.1)
  expect tab.has_text(css(".headline"), "2451492.520000")
}

test "the parabola goes through the trial mirrors" {
  tab = with_readings(first_readings(34))
  tab.click("Add 34 readings")
  (offset, mismatch) = dot_at(tab, ".short", "[data-trial='0']")
  expect mismatch.is_near(number_in(tab.texts(css(".outcome li .numeral"))[1]), 0.002)
  (x, y) = trace_at(tab, ".short", "", 0.2)
  expect y.is_near(mismatch * (x / offset).powi(2), 0.002)
}

test "an excluded reading stays in view, and restoring it restores the time" {
  tab = open_tab("/?chapter=mirror")
  tab.type("Star", "U Quadrantis")
  before = tab.texts(css(".outcome"))
  tab.click(css("[data-line='18'] .mark"))
  expect tab.texts(css(".outcome")) != before and tab.count(css(".excluded[data-line='18']")) == 1
  tab.click("All 56 readings (1 excluded)")
  tab.click("Use line 18")
  expect tab.texts(css(".outcome")) == before
}

test "a wild reading is drawn, and the page says that it was left out" {
  tab = with_readings(first_readings(41).replace("510 10.50", "510 99.99"))
  tab.click("Add 41 readings")
  expect number_in(tab.texts(css(".headline .numeral"))[0]).is_near(2451492.52, 0.00001)
  expect tab.is_visible("Left out for standing alone, far from the curve: line 12.")
  expect tab.count(css("[data-line='12']")) == 1 and tab.count(css("[data-image='12']")) == 0
}

test "half an eclipse is drawn, but gives no timing" {
  tab = with_readings(first_readings(5))
  expect tab.is_disabled("Add 5 readings")
  tab.type("Readings to add", first_readings(20))
  tab.click("Add 20 readings")
  expect tab.count(css(".dot")) == 20 and tab.has_text(css(".alert"), "This night gives no timing.")
  tab.click("Remove this night")
  expect tab.count(css(".dot")) == 0
}

// TDB was 64.184 s, or 0.000743 d, ahead of UTC then.
test "a night that came already corrected isn't corrected again" {
  (clock, at_sun) = each(("HJD", "2451492.520000"), ("BJD", "2451492.519257"))
  tab = with_readings(first_readings(34).replace("JD", clock))
  tab.click("Add 34 readings")
  tab.click("Clocks and light time")
  expect tab.texts(css("td:nth-child(3)")) == ["already in"]
  expect tab.texts(css("td:nth-child(4)")) == ["{at_sun} HJD (UTC)"]
}

test "a night that's pasted again with one more reading is refused, but another filter's isn't" {
  night = VNight { first: 2461400.5 }
  tab = with_readings(night.under("JD mag"))
  tab.type("Name for the night", "Christmas")
  tab.click("Add 21 readings")
  tab.paste("Readings to add", "{night.under("JD mag")}\n2461400.71 9.92")
  expect tab.is_disabled("Add 22 readings")
  expect tab.is_visible("It's stored as “Christmas”. To add these readings, remove that first.")
  tab.click("Clocks and light time")
  expect tab.count(css(".dated")) == 1

  tab.click("Finding mid-eclipse")
  tab.type("Readings to add", VNight { ..night, faintest: 11.3 }.under("JD mag"))
  tab.click("Add 21 readings")
  tab.click("Clocks and light time")
  expect tab.count(css(".dated")) == 2
}

test "a night can be of a secondary, and still is after a reload" {
  tab = open_tab("/")
  start_own_star(tab, declination: "+75")
  tab.click("Finding mid-eclipse")
  tab.type("Kind of eclipse", "Secondary")
  rows = VNight { first: 2461400.9 }.lines().map(line => "JD {line}")
  tab.paste("Readings to add", rows.join("\n"))
  tab.click("Add 21 readings")
  tab.reload()
  expect tab.is_visible("Secondary eclipse")
  expect [2, 3, 5].flat_map(column => by_timing(tab, column)) == ["5700.5", "4.4 min", "Secondary"]
  tab.click("Clocks and light time")
  expect tab.texts(css("td:nth-child(4)")) == ["2461401.003049 HJD (UTC)"]
}

// Each of five pairs changes by 0.2 as the mirror moves 0.01 d, so A is 2000, and 0.1 / √12000 is
// 0.00091.
test "estimates by eye are no surer than their rounding, and don't rule the fit" {
  tab = with_readings(by_eye(2461399.94).under("HJD mag"))
  tab.click("Add 13 readings")
  expect tab.texts(css(".headline")) == ["2461400.000000 HJD (UTC) ± 0.00091 d"]
  tab.click(css(".headline .numeral", text: "0.00091"))
  tab.click("Uncertainty from rounding alone")
  expect tab.has_text(css(".filled"), "0.1") and tab.texts(css(".answer")) == ["0.00091 d"]
  tab.press("escape")
  tab.paste("Readings to add", by_eye(2461401.941).under("HJD mag"))
  tab.click("Add 13 readings")
  paste_timings(tab, List.filled_by(5, i => "HJD {2452000 + 2000 * i}.0 0.001").join("\n"))
  expect verdict_shown(tab) == "The star is keeping time."
}

test "the readings below one on another clock wait for a choice" {
  text = VNight { first: 2461399.9 }.under("JD mag").replace("2461399.950", "HJD 2461399.95")
  tab = with_readings(text)
  expect tab.texts(css(".problems li"))[..2]
    == ["Line 7: the other readings are on JD (UTC).", "Line 8: it names no clock, so choose one."]
  expect tab.is_visible("Add 5 readings, skipping 16 lines")
  tab.type("Clock", "jd")
  tab.click("Add 20 readings, skipping 1 line")
  expect tab.texts(css(".headline .numeral"))[0] == "2461400.000000"
}

test "a night's rounding goes by the readings in use, even once it's removed and brought back" {
  tab = with_readings("{by_eye(2461399.94).under("HJD mag")}\n2461400.07 9.95")
  tab.click("Add 14 readings")
  expect tab.texts(css(".headline")) == ["2461400.000000 HJD (UTC) ± 0.000091 d"]
  tab.click("All 14 readings (0 excluded)")
  tab.click("Use line 15")
  expect tab.texts(css(".headline")) == ["2461400.000000 HJD (UTC) ± 0.00091 d"]

  tab.click("Remove this night")
  expect tab.is_visible("Removed. Undo brings it back.") and tab.count(css(".headline")) == 0
  tab.click("Undo")
  expect tab.texts(css(".headline")) == ["2461400.000000 HJD (UTC) ± 0.00091 d"]
  expect tab.is_visible("All 14 readings (1 excluded)")
}
