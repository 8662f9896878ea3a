import test_tabs { BrowserTab, css, open_tab, role }
import ../figures/reading { dot_at, trace_at }
import ./visits {
  by_timing, changing_with, displaced, every_figure, fit_phase, paste_timings, start_own_star,
  start_northern_star, verdict_shown,
}

with test_tabs

// O−C is 0.001 k² days at cycle 100 k. The best line through that is 0.003 k − 0.001, which misses
// each point by ten times its uncertainty.
fn with_parabola() -> BrowserTab {
  tab = open_tab("/")
  start_own_star(tab)
  paste_timings(
    tab,
    "HJD\n2450000.0 0.0001\n2450200.001 0.0001\n2450400.004 0.0001\n2450600.009 0.0001",
  )
  tab.click("Steady or changing")
  tab
}

test "both fits show the figures that were worked out by hand" {
  tab = with_parabola()
  expect tab.texts(css("td:nth-child(2)")) == ["300", "200", "100", "0"]
  expect tab.texts(css("td:nth-child(3)")) == ["13.0 min", "5.8 min", "1.4 min", "0.0 min"]
  expect tab.texts(css(".steady dd")) == [
    "2.00003000000 ± 0.00000632 d",
    "2449999.999000 HJD (UTC) ± 1.70 min",
    "400.00, where 2 is par",
  ]
  expect tab.texts(css(".changing dd"))
    == ["2.00006000000 ± 0.00000157 d", "3156 ± 158 ms/yr", "0.00, where 1 is par", "20.0 σ"]
}

test "each tab subtracts its own model" {
  tab = with_parabola()
  expect dot_at(tab, "figure", "[data-id='3']").1.is_near(5.76, 0.02)
  tab.click(role(:tab, "Steady period"))
  expect dot_at(tab, "figure", "[data-id='3']").1.is_near(-1.44, 0.02)
  expect trace_at(tab, "figure", ".band.steady", 0.25).1.is_near(1.02, 0.02)
  expect trace_at(tab, "figure", ".band.steady", 0.75).1.is_near(-1.02, 0.02)
  tab.click(role(:tab, "Changing period"))
  expect dot_at(tab, "figure", "[data-id='3']").1.is_near(0.0, 0.02)
}

test "every timing can be excluded, and then restored in another order" {
  tab = with_parabola()
  tab.click(role(:tab, "Changing period"))
  before = tab.texts(css("main"))
  for row in [1, 2, 3, 4] { tab.click(css("tbody tr:nth-child({row}) input")) }
  expect tab.count(css(".dot.excluded")) == 4 and tab.count(css(".struck")) == 4
  expect tab.is_visible("This needs timings of two eclipses.")
  for row in [2, 4, 1, 3] { tab.click(css("tbody tr:nth-child({row}) input")) }
  expect tab.texts(css("main")) == before
}

test "a doubtful count is owned up to beside the periods" {
  tab = open_tab("/?chapter=periods")
  expect not tab.is_visible("Compare the rival counts.")
  tab.type("Star", "V Rangiferi")
  expect tab.is_visible("Compare the rival counts.")
}

test "fitting the phase takes the secondaries' shift out of the bend" {
  tab = open_tab("/")
  start_northern_star(tab, displaced)
  tab.click("Steady or changing")
  expect tab.value("The secondary's phase") == "held"
  expect tab.texts(css(".steady dd"))[2..] == ["50.00, where 7 is par"]
  expect tab.texts(css(".changing dd"))[2..] == ["16.75, where 6 is par", "3.5 σ"]

  fit_phase(tab)
  tab.reload()
  [period, _, minutes, phase, misfit] = tab.texts(css(".steady dd")) else panic("no shift")
  expect [period, minutes, phase, misfit] == [
    "2.00000000000 ± 0.000000198 d",
    "7.2 ± 1.0 min",
    "0.50250 ± 0.00035",
    "0.00, where 6 is par",
  ]
  expect trace_at(tab, "figure", ".shifted.steady", 0.5).1.is_near(7.2, 0.05)
  expect by_timing(tab, 2)[3] == "2000.5" and by_timing(tab, 3)[3] == "7.2 min"
  tab.click(css(".steady .numeral", text: "7.2"))
  expect tab.texts(css(".filled .numeral")) == ["0.00500000"]
  tab.click("Close the working")
  expect verdict_shown(tab) == "The star is keeping time."
}

test "with too few secondaries the phase is held, until they're restored" {
  set_time_limit(120s)
  tab = open_tab("/")
  start_northern_star(tab, displaced)
  fit_phase(tab)
  before = every_figure(tab)
  for notices in [3, 0] {
    tab.click("Steady or changing")
    for date in ["2454001.005", "2455001.005"] { tab.click("Use {date} HJD (UTC)") }
    expect tab.is_visible("Shift") == (notices == 0)
    expect every_figure(tab).count(it => it.contains("The phase is held at 0.5.")) == notices
  }

  expect every_figure(tab) == before
  for _ in 0..5 { tab.click("Undo") }
  tab.click("Steady or changing")
  expect tab.value("The secondary's phase") == "held"
}

test "a changing star has the same rate with its phase fitted, wherever its secondaries are" {
  (shift, minutes) = each((0.0, "0.0 ± 1.0 min"), (0.02, "28.8 ± 1.0 min"))
  tab = open_tab("/")
  start_northern_star(tab, changing_with(shift))
  fit_phase(tab)
  expect tab.texts(css(".changing dd"))[2] == minutes
  expect verdict_shown(tab) == "The star changed."
    and tab.texts(css(".lede .numeral"))[0] == "126.2"
}
