// Stars as the first edition saved them. They're written by hand, so that they can't follow a
// change to today's types.
import test_tabs { BrowserTab, css }

const star_form = `{"name":"Old","catalog":{"right_ascension":45,"declination":DECLINATION,`
  + `"epoch":{"julian":2450000},"epoch_scale":"hjd","period":2,"period_error":ERROR},`
  + `"observations":[OBSERVATIONS],"next_id":NEXT RIVALS}`

const rivals_form = `,"rivals":[{"letter":"b","slips":[SLIP]}],"adopted":"b"`

const timing_form = `{"id":ID,"label":"LABEL","scale":"SCALE",`
  + `"evidence":{"timing":{"time":{"NOTATION":DAYS},"error":ERROR}}}`

const night_form = `{"id":ID,"label":"Night","scale":"hjd",`
  + `"evidence":{"curve":{"measure":"magnitude","readings":[READINGS]}}}`

const reading_form = `{"time":{"julian":DAYS},"brightness":MAGNITUDE,"line":LINE}`

// A star at RA 3h, with an epoch of HJD 2450000.0 and a period of 2 days. The observations get
// their ids in order, from 1. If there's a `slip`, count B has it, and is in use.
pub fn saved_star(
  observations: [Text],
  declination: Str = "15",
  period_error: Str = "0.002",
  slip: Str? = none,
) -> Text {
  numbered = List.filled_by(observations.size, i => observations[i].replace("ID", "{i + 1}"))
  star_form
    .replace("DECLINATION", declination)
    .replace("ERROR", period_error)
    .replace("OBSERVATIONS", numbered.join(","))
    .replace("NEXT", "{observations.size + 1}")
    .replace("RIVALS", slip.map(it => rivals_form.replace("SLIP", it)) else "")
}

pub fn saved_timing(
  days: Str,
  notation: Str = "julian",
  scale: Str = "hjd",
  error: Str = "0.003",
  label: Str = "",
) -> Text {
  timing_form
    .replace("DAYS", days)
    .replace("NOTATION", notation)
    .replace("SCALE", scale)
    .replace("ERROR", error)
    .replace("LABEL", label)
}

// Magnitudes on HJD, every 0.01 days from `first`.
pub fn saved_night(first: F64, magnitudes: [F64]) -> Text {
  readings = List.filled_by(magnitudes.size, i => {
    reading_form
      .replace("DAYS", (first + 0.01 * F64(i)).to_fixed(2))
      .replace("MAGNITUDE", "{magnitudes[i]}")
      .replace("LINE", "{i + 1}")
  })

  night_form.replace("READINGS", readings.join(","))
}

pub type Kept = in_browser | in_file

pub fn open_saved(tab: BrowserTab, star: Str, kept: Kept) {
  match kept {
    :in_browser => {
      tab.store(:local, "shelf", `{"volumes":[{"id":0,"star":` + star + `}]}`)
      tab.reload()
    }
    :in_file => {
      tab.click("The star")
      tab.add_file("old.json", "application/json", star.bytes)
      tab.type(css("input[type=file]"), "old.json")
    }
  }
}
