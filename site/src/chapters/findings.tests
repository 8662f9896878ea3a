import test_tabs { css, open_tab }
import ./visits {
  changing_with, displaced, fit_phase, paste_timings, start_own_star, start_star_with,
  verdict_shown,
}

with test_tabs

test "a period that's too long is blamed for an early eclipse" {
  tab = open_tab("/")
  start_own_star(tab)
  paste_timings(tab, "HJD\n2450000.0\n2450199.995\n2450399.99\n2450599.985")
  tab.click("The verdict")
  expect tab.texts(css("h1")) == ["The star is steady. The ephemeris drifted."]
  expect tab.texts(css(".lede .numeral")) == ["1.99995000000", "0.0000134", "2"]
  expect tab.texts(css(".balance dt + dd")) == ["−21.6 min", "−21.6 ± 3.61 min", "0.0 min"]
  expect tab.is_visible("on 1997-05-31 UTC, so it came early")
}

test "a shortening period is called that, and its parabola accounts for the last eclipse" {
  tab = open_tab("/")
  start_own_star(tab)
  paste_timings(tab, "HJD\n2450000.0\n2450199.99\n2450399.96\n2450599.91\n2450799.84")
  tab.click("The verdict")
  expect tab.has_text(css(".lede"), "Its period is shortening")
  expect tab.texts(css(".balance .value > .numeral")) == ["−230.4", "−230.4", "0.0"]
}

test "a stray timing is named by its date" {
  tab = open_tab("/")
  tab.click(css(".lessons button:last-child"))
  expect tab.has_text(css(".lede"), "every timing but that of 2023-05-2")
  tab.click("Go through the timings.")
  expect tab.texts(css("h1")) == ["Steady or changing"]
}

test "a fitted shift accounts for a last eclipse that's a secondary" {
  tab = open_tab("/")
  start_star_with(tab, displaced[..6])
  fit_phase(tab)
  tab.click("The verdict")
  expect tab.texts(css(".balance .value > .numeral")) == ["7.2", "0.0", "7.2", "0.0"]
}

test "displaced secondaries are named, and predictions carry a warning until the phase is fitted" {
  (lines, shift, then) = each(
    (
      displaced,
      "A steady period fits if they're all shifted by 7.2 ± 1.0 min",
      "The star is keeping time.",
    ),
    (
      changing_with(0.02),
      "A changing period fits if they're all shifted by 28.8 ± 1.0 min",
      "The star changed.",
    ),
  )
  tab = open_tab("/")
  start_star_with(tab, lines)
  expect verdict_shown(tab) == "The secondary eclipses are displaced."
    and tab.has_text(css(".lede"), shift)
  tab.click("Coming eclipses")
  for model in ["Steady period", "Changing period"] {
    tab.type("Predict with", model)
    expect tab.has_text(css(".caution"), "The secondary eclipses are displaced")
  }

  tab.click("The verdict")
  tab.click("Fit the phase")
  expect tab.texts(css("h1")) == ["{then}"] and not tab.is_visible("Fit the phase")
  tab.click("Coming eclipses")
  expect tab.count(css(".caution")) == 0
}

test "a star that changed is called that, though its phase is held" {
  tab = open_tab("/")
  start_star_with(tab, changing_with(0.0))
  expect verdict_shown(tab) == "The star changed."
    and tab.texts(css(".lede .numeral"))[0] == "126.2"
}

test "a period isn't said to fit a timing that's unticked" {
  tab = open_tab("/")
  start_own_star(tab)
  paste_timings(tab, List.filled_by(5, i => "HJD {2450000 + 2000 * i}.0 0.001").join("\n"))
  tab.click("The verdict")
  expect tab.has_text(css(".lede"), "fits all the timings.")
  paste_timings(tab, "HJD 2460000.014 0.001")
  tab.click("Use 2460000.014 HJD (UTC)")
  tab.click("The verdict")
  expect tab.has_text(css(".lede"), "fits the timings in use.")
  paste_timings(tab, "HJD 2459000.03 0.001")
  tab.click("The verdict")
  expect tab.has_text(css(".lede"), "fits every timing in use but that of 2020-05-30 UTC.")
}
