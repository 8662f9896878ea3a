import test_tabs { css, open_tab }
import ./visits {
  changing_with, displaced, fit_phase, paste_timings, start_own_star, start_northern_star,
  verdict_shown,
}

with test_tabs

test "a period that's too long is blamed for an early eclipse" {
  tab = open_tab("/")
  start_own_star(tab)
  paste_timings(tab, "HJD\n2450000.0\n2450199.995\n2450399.99\n2450599.985")
  tab.click("The verdict")
  expect tab.texts(css("h1")) == ["The star is steady. The ephemeris drifted."]
  expect tab.texts(css(".lede .numeral")) == ["1.99995000000", "0.0000134", "2"]
  expect tab.texts(css(".balance dt + dd")) == ["−21.6 min", "−21.6 ± 3.61 min", "0.0 min"]
  expect tab.is_visible("on 1997-05-31 UTC, so it came early")
}

test "a shortening period is called that, and its parabola accounts for the last eclipse" {
  tab = open_tab("/")
  start_own_star(tab)
  paste_timings(tab, "HJD\n2450000.0\n2450199.99\n2450399.96\n2450599.91\n2450799.84")
  tab.click("The verdict")
  expect tab.has_text(css(".lede"), "Its period is shortening")
  expect tab.texts(css(".balance .value > .numeral")) == ["−230.4", "−230.4", "0.0"]
}

test "a stray timing is named by its date" {
  tab = open_tab("/")
  tab.click(css(".lessons button:last-child"))
  expect tab.has_text(css(".lede"), "every timing but that of 2023-05-2")
  tab.click("Go through the timings.")
  expect tab.texts(css("h1")) == ["Steady or changing"]
}

test "a fitted shift accounts for a last eclipse that's a secondary" {
  tab = open_tab("/")
  start_northern_star(tab, displaced[..6])
  fit_phase(tab)
  tab.click("The verdict")
  expect tab.texts(css(".balance .value > .numeral")) == ["7.2", "0.0", "7.2", "0.0"]
}

test "displaced secondaries are named, and predictions carry a warning until the phase is fitted" {
  (lines, shift, then) = each(
    (
      displaced,
      "A steady period fits if they're all shifted by 7.2 ± 1.0 min",
      "The star is keeping time.",
    ),
    (
      changing_with(0.02),
      "A changing period fits if they're all shifted by 28.8 ± 1.0 min",
      "The star changed.",
    ),
  )
  tab = open_tab("/")
  start_northern_star(tab, lines)
  expect verdict_shown(tab) == "The secondary eclipses are displaced."
    and tab.has_text(css(".lede"), shift)
  tab.click("Coming eclipses")
  for model in ["Steady period", "Changing period"] {
    tab.type("Predict with", model)
    expect tab.has_text(css(".caution"), "The secondary eclipses are displaced")
  }

  tab.click("The verdict")
  tab.click("Fit the phase")
  expect tab.texts(css("h1")) == ["{then}"] and not tab.is_visible("Fit the phase")
  tab.click("Coming eclipses")
  expect tab.count(css(".caution")) == 0
}

test "a star that changed is called that, though its phase is held" {
  tab = open_tab("/")
  start_northern_star(tab, changing_with(0.0))
  expect verdict_shown(tab) == "The star changed."
    and tab.texts(css(".lede .numeral"))[0] == "126.2"
}

test "a period isn't said to fit a timing that's unticked" {
  tab = open_tab("/")
  start_own_star(tab)
  paste_timings(tab, List.filled_by(5, i => "HJD {2450000 + 2000 * i}.0 0.001").join("\n"))
  tab.click("The verdict")
  expect tab.has_text(css(".lede"), "fits all the timings.")
  paste_timings(tab, "HJD 2460000.014 0.001")
  tab.click("Use 2460000.014 HJD (UTC)")
  tab.click("The verdict")
  expect tab.has_text(css(".lede"), "fits the timings in use.")
  paste_timings(tab, "HJD 2459000.03 0.001")
  tab.click("The verdict")
  expect tab.has_text(css(".lede"), "fits every timing in use but that of 2020-05-30 UTC.")
}

test "up to eight clocks are blamed, and never nine" {
  mislabeled = each(8, 9)
  good = List.filled_by(32, i => "HJD {2450000 + 100 * i}.0 0.0005")
  yearly = List.filled_by(9, i => {
    "{if i < mislabeled { "JD" } else { "HJD" }} {2450032 + 366 * i}.0 0.0005"
  })

  tab = open_tab("/")
  start_own_star(tab)
  paste_timings(tab, (good + yearly).join("\n"))
  if mislabeled == 9 {
    expect verdict_shown(tab) == "No simple period fits."
    return
  }

  days = [
    "1995-11-10", "1996-11-10", "1997-11-11", "1998-11-12", "1999-11-13", "2000-11-13",
    "2001-11-14", "2002-11-15",
  ]
  expect verdict_shown(tab) == "A clock seems to be mislabeled."
  expect tab.has_text(css(".lede"), "the other way for {days.join(" and ")} UTC.")
}

test "a wrong clock and a late timing hide each other, until either is unticked" {
  (unticked, blame) = each(
    ("2460400.014 HJD", "treated the other way for 2019-11-12 UTC."),
    ("2458800 JD", "fits every timing in use but that of 2024-03-30 UTC."),
  )
  lines =
    List.filled_by(19, i => "{if i == 3 { "JD" } else { "HJD" }} {2458500 + 100 * i}.0 0.0005")
  tab = open_tab("/")
  start_own_star(tab)
  paste_timings(tab, "{lines.join("\n")}\nHJD 2460400.014 0.0005")
  expect verdict_shown(tab) == "No simple period fits."
  tab.click("Clocks and light time")
  tab.click("Use {unticked} (UTC)")
  tab.click("The verdict")
  expect tab.has_text(css(".lede"), blame)
}
