// Whether an eclipse can be watched from where the observer is.
import json { Json }
import ../working/quantity { Quantity, given, recipe, work }
import ./correction
import ./sun { Direction }

pub type Latitude = F64 where -90.0 <= it <= 90.0, "Give a latitude from −90 to 90."
pub type Longitude = F64 where -180.0 <= it <= 180.0, "Give a longitude from −180 to 180."

// In degrees north and east.
pub data Site { latitude: Latitude, longitude: Longitude }

pub Site is Json

pub data Sky { star_altitude: Quantity, sun_altitude: Quantity }

pub table Seeing | label: Str {
  good           | "Dark and high"
  low            | "Too low"
  bright         | "Sky too bright"
}

const sidereal_time = recipe(
  "Local sidereal time",
  "θ(t, L) = mod(280.46062 + 360.98564737 * (t - 2451545) + L, 360)",
  "°",
  :places(2),
)

const star_altitude = recipe(
  "The star's altitude",
  "h(θ, φ, α, δ) = asin(sin(φ) * sin(δ) + cos(φ) * cos(δ) * cos(θ - α))",
  "°",
  :places(0),
)

const sun_altitude = recipe(
  "The Sun's altitude",
  "h(θ, φ, λ) = asin(0.397777 * sin(φ) * sin(λ) + cos(φ) * (cos(θ) * cos(λ) + 0.917482 * sin(θ) * sin(λ)))",
  "°",
  :places(0),
)

pub fn sky_at(date: Quantity, star: Direction, site: Site) -> Sky {
  // The sky turns by the observer's own clock, so this date has no light travel time in it.
  proved require correction.is_on(date, :jd)

  detail = "Entered in chapter 6."
  latitude = given("Your latitude", "{site.latitude}", :plain("°"), :entered, detail)
  longitude = given("Your longitude", "{site.longitude}", :plain("°"), :entered, detail)
  turned = work(sidereal_time, [date, longitude])
  Sky {
    star_altitude: work(star_altitude, [turned, latitude, star.right_ascension, star.declination]),
    sun_altitude: work(sun_altitude, [turned, latitude, sun.at(date).longitude]),
  }
}

pub fn Sky.seeing(self) -> Seeing {
  if @sun_altitude.number > -12.0 { return :bright }
  if @star_altitude.number < 20.0 { :low } else { :good }
}

test "Sirius from Washington, at the winter solstice of 2026" {
  sirius = Direction {
    right_ascension: given("", "101.287", :plain("°"), :entered, ""),
    declination: given("", "-16.716", :plain("°"), :entered, ""),
  }

  site = Site { latitude: 38.9, longitude: -77.0 }

  // At local noon, the Sun is at 90 − 38.9 − 23.4 degrees.
  noon = sky_at(given("", "2461396.213", :date(:jd), :entered, ""), sirius, site)
  expect noon.sun_altitude.numeral == "28" and noon.seeing() == :bright

  // Sirius is highest a little after midnight, at 90 − 38.9 − 16.7 degrees.
  night = sky_at(given("", "2461396.744", :date(:jd), :entered, ""), sirius, site)
  expect night.star_altitude.numeral == "34" and night.seeing() == :good
  expect sky_at(given("", "2461396.5", :date(:jd), :entered, ""), sirius, site).seeing() == :low
}
