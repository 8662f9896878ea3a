// Chooses a line's clock from its own label, its heading and the person's choice. A clock is never
// guessed, since a wrong guess would leave out the light travel time or add it twice.
import ../sky/dates { Notation }
import ../working/clock { TimeScale }
import ./clock_words { terms_in }
import ./headings { Heading }
import ./refusals { refuse }
import ./time_words { System }

// What a line says about its own time.
pub data Label { scale: TimeScale?, is_geocentric: Bool, is_modified: Bool }

pub spec fn label_of(words: [Text]) -> Label {
  Label {
    scale: clock_words.named_by_line(terms_in(words)).first(),
    is_geocentric: terms_in(words).has(:place(:jd)),
    is_modified: false,  // This only words a refusal.
  }
}

// `parts` are those of the same words.
pub fn read_label(words: [Text], parts: [Text]) -> Label {
  terms = terms_in(words)
  own = clock_words.named_by_line(terms)
  if own.size > 1 { refuse("it names more than one clock") }
  Label { scale: own.first(), is_geocentric: terms.has(:place(:jd)), is_modified: parts.has("mjd") }
}

pub fn clock_for(own: Label, heading: Heading, chosen: TimeScale?) -> TimeScale {
  // A time that's settled as HJD or BJD stays corrected, unless its own line says "Geocentric".
  claim if succeeds and (heading.scale is some(:hjd | :bjd) or chosen is some(:hjd | :bjd)) {
    result.is_corrected or own.is_geocentric
  }

  // So does a labeled time below such a heading, even once a skipped line has cast doubt on it.
  claim if succeeds and own.scale is not none and heading.named is some(:hjd | :bjd) {
    result.is_corrected or own.is_geocentric
  }

  // Every label on a line wins, except a plain "JD".
  claim if own.scale is some(scale) and (scale != :jd or own.is_geocentric) {
    succeeds and result == scale
  }

  // An unlabeled time takes the clock of its heading or the choice, unless they clash or are
  // silent.
  claim if own.scale is none {
    succeeds
      == if heading.scale is none {
        chosen is not none
      } else {
        chosen is none or chosen == heading.scale
      }
  }

  claim if own.scale is none and succeeds { result == heading.scale or result == chosen }

  if own.scale is some(scale) {
    if scale != :jd or own.is_geocentric { return scale }

    // People write "JD" for every kind of Julian date, so that can't undo a correction.
    says = if own.is_modified { "MJD (UTC)" } else { scale.label }
    if heading.named is some(other) and other.is_corrected {
      refuse("it says {says}, but its heading says {other.label}")
    }

    if chosen is some(other) and other.is_corrected {
      refuse("it says {says}, but you chose {other.label}")
    }

    return scale
  }

  scale = heading.scale else return chosen else refuse("it names no clock, so choose one")
  if chosen is some(other) and other != scale {
    refuse("its heading says {scale.label}, but you chose {other.label}")
  }

  scale
}

// Refuses a date that isn't kept in its clock's own time. `said` are the parts that speak of it.
pub fn check_system(scale: TimeScale, notation: Notation, said: [Text], heading: Heading) {
  if names_other_system(said, scale) or states_other_system(heading, scale, notation) {
    refuse("only JD and HJD in UTC, and BJD in TDB, can be used")
  }
}

fn names_other_system(parts: [Text], scale: TimeScale) -> Bool {
  parts.any(part => if scale == :bjd { part is "utc" | "ut" } else { part is "tdb" | "tt" })
}

// A heading that settles a clock says nothing about a line that's on another.
fn states_other_system(heading: Heading, scale: TimeScale, notation: Notation) -> Bool {
  // A clock's own name, as in "BJD_TDB", has the last word. And a Julian date has no zone.
  named = heading.parts.filter_map(part => time_words.named_by([part])).filter(it => it != :local)
  zones = heading.systems.filter(it => it == :local and notation is :calendar(_))
  others = heading.systems.filter(it => it != :local)
  stated = if named.is_empty() or not zones.is_empty() { zones + others } else { named }
  needed = if scale == :bjd { System.dynamical } else { :universal }
  (heading.scale else scale) == scale and not stated.is_empty() and not stated.has(needed)
}
