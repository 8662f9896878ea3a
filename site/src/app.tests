import test_tabs { css, open_tab }

with test_tabs

test "the star that's open is remembered, but two tabs can show two stars" {
  first = open_tab("/")
  second = open_tab("/")
  second.type("Star", "TY Noctuae")
  second.reload()
  expect first.texts(css("h1")) == ["The star changed."]
  expect second.texts(css("h1")) == ["The star is steady. The ephemeris drifted."]
}
