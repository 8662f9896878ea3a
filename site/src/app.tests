import test_tabs { css, open_tab, wait }
import ./chapters/visits { start_own_star }

with test_tabs

test "the star that's open is remembered, but two tabs can show two stars" {
  first = open_tab("/")
  second = open_tab("/")
  second.type("Star", "TY Noctuae")
  second.reload()
  expect first.texts(css("h1")) == ["The star changed."]
  expect second.texts(css("h1")) == ["The star is steady. The ephemeris drifted."]
}

test "the manual can be read from cover to cover, even for a star with no observations" {
  tab = open_tab("/")
  if each(true, false) { start_own_star(tab) }
  tab.click("The verdict")
  for chapter in Chapter.all[1..] {
    tab.click("Next: {chapter.title} →")
    expect tab.texts(css("h1")) == ["{chapter.title}"]
  }

  expect tab.has_text(css("main"), "27 leap seconds")
}

test "every chapter fits a phone, and opens at its top" {
  set_time_limit(120s)
  tab = open_tab("/?chapter=cycles")
  tab.resize(360, 740)
  tab.type("Star", "V Rangiferi")
  tab.click("Try one more")
  wait(10s)
  tab.click("The verdict")
  for chapter in Chapter.all[1..] {
    expect not tab.overflows_horizontally(css("html"))
    tab.click("Next: {chapter.title} →")
    expect tab.bounding_box(css("h1")).y > 0.0
  }
}
