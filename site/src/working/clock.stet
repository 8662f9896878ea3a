import json { Json }

// The clocks that a date can be on. One that's `is_corrected` already allows for the light's travel
// time between the Earth and the Sun.
pub table TimeScale | label: Str  | meaning: Str                          | is_corrected: Bool {
  jd                | "JD (UTC)"  | "as the clock read on Earth"          | false
  hjd               | "HJD (UTC)" | "already corrected to the Sun"        | true
  bjd               | "BJD (TDB)" | "already corrected to the barycenter" | true
}

pub TimeScale is Json
