import test_tabs { BrowserTab, css, open_tab }
import ../working/calculator

with test_tabs

fn expect_working_to_hold(tab: BrowserTab) {
  if tab.count(css(".derivation .small")) > 0 { tab.click(css(".derivation .small")) }
  working = tab.texts(css(".filled")).join(" + ")
  expect calculator.produces(working, tab.texts(css(".answer strong"))[0])
}

test "a result opens into its formula, with the numbers filled in" {
  tab = open_tab("/")
  shown = tab.texts(css(".balance .numeral"))[0]
  tab.click(css(".balance > :first-child .numeral"))
  expect tab.texts(css(".formula")) == ["(O − C) × 1440"]
  expect tab.texts(css(".answer")) == ["{shown} min"]
  tab.click("Calculated time")
  expect tab.texts(css(".filled")) == ["2451204.4132 + 1.2731842 × 8010"]
  expect tab.texts(css(".answer")) == ["2461402.618642 HJD (UTC)"]
  tab.press("escape")
  expect tab.count(css(".answer")) == 0
}

test "the rate of change traces back to a reading, and each step on the screen adds up" {
  tab = open_tab("/")
  tab.click(css(".lede .numeral", text: tab.texts(css(".lede .numeral"))[0]))
  tab.click("Trace back to a reading")
  expect tab.has_text(css(".source"), "of the readings for “The late eclipse”.")
  var steps = 0
  while tab.count(css(".trail li")) > 0 {
    tab.click(css(".trail li:last-child button"))
    expect_working_to_hold(tab)
    steps += 1
  }

  expect steps > 5 and tab.texts(css("#working-title")) == ["Rate of change of the period"]
}

test "the working closes if another tab changes what it rests on" {
  (tab, other) = (open_tab("/"), open_tab("/?chapter=mirror"))
  tab.click(css(".balance > :first-child .numeral"))
  expect tab.count(css(".answer")) == 1
  other.click(css("[data-line='20'] .mark"))
  expect tab.count(css(".answer")) == 0
}
