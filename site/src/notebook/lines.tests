// Tries every heading with every line's label and every choice of clock. Each is listed with what
// the person who wrote it means.
import ./paste

fn beside_jd(word: Str) -> List<Text> {
  [
    "JD {word}", "JD ({word})", "JD({word})", "JD [{word}]", "JD[{word}]", "JD [ {word} ]",
    "JD_{word}", "{word} JD", "({word}) jd", "[{word}] JD",
  ]
}

fn headings(meaning: TimeScale?) -> List<Text> {
  match meaning {
    some(:jd) => ["JD error", "Geocentric JD", "# By eye\nJD error\n# In order"]
    some(:hjd) => beside_jd("helio")
      + beside_jd("Heliocentric")
      + beside_jd("hel.")
      + ["HJD", "# Times are heliocentric", "# Times are heliocentric\nHJD error"]
    some(:bjd) => beside_jd("bary") + beside_jd("barycentric") + ["BJD_TDB", "JD (bary, TDB)"]
    none => [
      "",
      "JD HJD",
      "JD, JD (helio)",
      "JD Helio JD",
      "# From HJD\nJD",
      "HJD\n# Made from JD",
      "# Times are barycentric\n\n# By eye\nJD",
      "JD\n# Times are heliocentric",
      "JD\nheliocentric",
      "JD error helio",
      "# JD, heliocentric correction not applied",
      "JD (heliocentric correction not applied)",
      "# Times are JD. Heliocentric ones follow later",
      "non-heliocentric JD",
      "# No heliocentric correction applied",
      "# Times are not barycentric",
    ]
  }
}

table OwnLabel | written: Str    | means: TimeScale? {
  unlabeled    | ""              | none
  plain        | "JD"            | :jd
  geocentric   | "Geocentric"    | :jd
  both         | "Geocentric JD" | :jd
  hjd          | "HJD"           | :hjd
  helio        | "JD (helio)"    | :hjd
  bary         | "JD[bary]"      | :bjd
}

// None if the time has to be refused.
fn meant(heading: TimeScale?, own: OwnLabel, chosen: TimeScale?) -> TimeScale? {
  if own == :plain and [heading, chosen].any(it => it is some(:hjd | :bjd)) { return none }
  if own != :unlabeled { return own.means }
  if heading is none or chosen is none or heading == chosen { heading else chosen } else { none }
}

test "a time is read on the clock that was meant, or else refused" {
  clocks: List<TimeScale?> = [none, :jd, :hjd, :bjd]
  (meaning, chosen) = (clocks[each(0..4)], clocks[each(0..4)])
  for heading in headings(meaning) {
    for own in OwnLabel.all {
      for line in ["{own.written} 2461360.5 0.5 Smith", "2461360.5 0.5 {own.written} Smith"] {
        text = "{heading}\n{line}"
        wanted = meant(meaning, own, chosen)
        timings = paste.timings(text, chosen)
        expect (text, timings.found.first()?.scale) == (text, wanted)
        expect timings.found.size + timings.problems.size == 1
        expect timings.found.all(it => it.label == "Smith" and it.timing.error == 0.5)
        expect paste.readings(text, chosen).scale == wanted
      }
    }
  }
}
