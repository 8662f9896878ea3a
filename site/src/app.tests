import test_tabs { css, open_tab, wait }
import ./chapters/visits { paste_readings, paste_timings, start_own_star, verdict_shown }

with test_tabs

const readme_bytes: [u8] = embed "../../README.md"

test "README.md's example runs as it's shown, from a new star to its next eclipse" {
  readme = readme_bytes.utf8_lossy()
  [_, timings, _, readings, _] = readme.split_text("```").list() else panic("it has two pastes")
  tab = open_tab("/")
  start_own_star(tab)
  paste_timings(tab, timings)
  paste_readings(tab, readings)
  var shown = tab.texts(css(".headline"))
  shown.push(verdict_shown(tab))
  shown.push(tab.texts(css(".balance dt + dd"))[0])
  shown.push(tab.texts(css(".lede .value"))[0])
  tab.click("Coming eclipses")
  tab.type("From (UTC), if not now", "2027-02-01")
  shown += tab.texts(css(".headline"))

  expect shown == [
    "2461400.010155 JD (UTC) ± 0.00041 d",
    "The star is steady. The ephemeris drifted.",
    "20.3 min",
    "2.00000245963 ± 0.000000159 d",
    "2027-02-01 12:19:35 UTC ± 0.559 min",
  ]
  expect shown.filter(it => not readme.contains("`{it}`")) == []
}

test "the star that's open is remembered, but two tabs can show two stars" {
  first = open_tab("/")
  second = open_tab("/")
  second.type("Star", "TY Noctuae")
  second.reload()
  expect first.texts(css("h1")) == ["The star changed."]
  expect second.texts(css("h1")) == ["The star is steady. The ephemeris drifted."]
}

test "two tabs that take turns keep each other's work, and Undo doesn't erase it" {
  (first, second) = (open_tab("/"), open_tab("/"))
  start_own_star(first)
  second.type("Star", "Mine")
  for i, tab in [first, second, first, second] { paste_timings(tab, "HJD {2450000 + 2 * i}.0") }
  expect first.is_disabled("Undo")
  second.click("Undo")
  first.reload()
  expect first.count(css(".dated")) == 3
}

test "the manual can be read from cover to cover, even for a star with no observations" {
  tab = open_tab("/")
  if each(true, false) { start_own_star(tab) }
  tab.click("The verdict")
  for chapter in Chapter.all[1..] {
    tab.click("Next: {chapter.title} →")
    expect tab.texts(css("h1")) == ["{chapter.title}"]
  }

  expect tab.has_text(css("main"), "27 leap seconds")
}

test "every chapter fits a phone, and opens at its top" {
  set_time_limit(120s)
  tab = open_tab("/?chapter=cycles")
  tab.resize(360, 740)
  tab.type("Star", "V Rangiferi")
  tab.click("Try one more")
  wait(10s)
  tab.click("The verdict")
  for chapter in Chapter.all[1..] {
    expect not tab.overflows_horizontally(css("html"))
    tab.click("Next: {chapter.title} →")
    expect tab.bounding_box(css("h1")).y > 0.0
  }
}

test "a large archive and a long night can be worked" {
  set_time_limit(120s)
  tab = open_tab("/")
  start_own_star(tab)
  timings = List.filled_by(1000, i => "{2440000 + 20 * i}.{(i * 7 % 30).zero_pad(4)} 0.001")
  paste_timings(tab, "JD\n{timings.join("\n")}")
  tab.click("Finding mid-eclipse")
  readings = List.filled_by(2000, i => "2461000.{(5 * i).zero_pad(5)} {20000 - (i - 900).abs()}")
  tab.paste("Readings to add", "JD\n{readings.join("\n")}")
  tab.click(css("form .primary"))
  expect tab.has_text(css(".headline"), "2461000.045000")

  tab.click("Counting cycles")
  tab.click("Try one more")
  tab.click("The verdict")
  expect tab.count(css(".dot")) == 1001 and tab.is_visible("No simple period fits.")
}

test "saved work that can't be read is owned up to" {
  tab = open_tab("/")
  tab.store(:local, "shelf", "[1]")
  tab.reload()
  expect tab.is_visible("What was saved here can't be read, so only the teaching stars show.")
}

test "every Julian date on the page is followed by its clock" {
  tab = open_tab("/")
  var seen = 0
  for chapter in Chapter.all {
    tab.click(chapter.title)
    words = tab.texts(css("main"))[0].words().list().map(word => "{word}")
    for i, word in words {
      if not 2_400_000.0 < (word.to_float() else 0.0) < 2_500_000.0 { continue }
      expect words[i + 1] is "JD" | "HJD" | "BJD"
      seen += 1
    }
  }

  expect seen > 40
}

test "clicking and typing at random breaks nothing" {
  set_time_limit(5m)
  tab = open_tab("/?chapter={Chapter.all[each(0..7)].name}")
  tab.run_random_steps(40)
  tab.visit("/")
  expect tab.count(css("h1")) == 1
}

test "every field of a half-filled form waits for its own star, wherever the reader goes" {
  forms: List<(Chapter, Text, Text)> = [
    (:mirror, "Readings to add", "2461402.5 9.4"),
    (:mirror, "Clock", "bjd"),
    (:mirror, "Kind of eclipse", "secondary"),
    (:mirror, "Brightness", "flux"),
    (:mirror, "Name for the night", "Monday"),
    (:clocks, "Timings to add", "2451490.5"),
    (:clocks, "Clock", "hjd"),
    (:clocks, "Kind of eclipse", "secondary"),
  ]

  tab = open_tab("/")
  for (chapter, field, typed) in forms {
    tab.click(chapter.title)
    tab.type(field, typed)
  }

  for name in ["V Rangiferi", "RW Felis"] {
    tab.type("Star", name)
    for (chapter, field, typed) in forms {
      tab.click(chapter.title)
      expect (field, tab.value(field) == typed) == (field, name == "RW Felis")
    }
  }
}

test "a new star doesn't get the half-made paste of one that was deleted" {
  tab = open_tab("/")
  for _ in 0..2 {
    start_own_star(tab)
    tab.click("Clocks and light time")
    expect tab.value("Timings to add") == ""
    tab.type("Timings to add", "HJD 2451490.5")
    for step in ["The star", "Delete this star", "Delete"] { tab.click(step) }
  }
}

test "either form keeps its text and its choices just if adding them skips an unreadable line" {
  set_time_limit(120s)
  is_night = each(false, true)
  (extra, is_kept) = each(
    ("", false),
    ("# A remark", false),
    ("2461402.50 0.5", false),
    ("2461402,7 0.5", true),
    ("JD 2461402.7 0.5", true),
    ("Smith 2026-12-28 02:14", true),
  )
  text = "{List.filled_by(12, i => "2461402.{50 + i} 0.5").join("\n")}\n{extra}"
  (chapter, box) = if is_night {
    ("mirror", "Readings to add")
  } else {
    ("clocks", "Timings to add")
  }

  var fields: List<(Text, Text)> = [(box, text), ("Clock", "hjd")]
  if is_night { fields.push(("Name for the night", "Monday")) }

  tab = open_tab("/?chapter={chapter}")
  for (field, typed) in fields { tab.type(field, typed) }
  if is_night { tab.type("Brightness", "flux") }
  tab.type("Kind of eclipse", "secondary")
  tab.click(css("form .primary"))
  expect not tab.is_disabled("Undo")
  for (field, typed) in fields {
    expect tab.value(field) == if is_kept { typed } else { "" }
  }

  expect tab.value("Kind of eclipse") == if is_kept { "secondary" } else { "primary" }
  if is_night { expect tab.value("Brightness") == "flux" }
}
