// Where the Sun is, by the Astronomical Almanac's low-precision formulas. They're referred to the
// equinox of J2000, as the star's position is.
import ../working/quantity { Quantity, recipe, work }

// A star's right ascension and declination, in degrees.
pub data Direction { right_ascension: Quantity, declination: Quantity }

pub data Sun { longitude: Quantity, distance: Quantity }

const mean_anomaly = recipe(
  "The Sun's mean anomaly",
  "g(t) = mod(357.529 + 0.98560028 * (t - 2451545), 360)",
  "°",
  :places(4),
  note: "How far the Earth would be past perihelion, if it went round at an even pace.",
)

const longitude = recipe(
  "The Sun's longitude",
  "λ(t, g) = mod(280.4665 + 0.98560911 * (t - 2451545) + 1.915 * sin(g) + 0.02 * sin(2 * g), 360)",
  "°",
  :places(4),
  note: "The Sun's place along the ecliptic, from the equinox of J2000.",
)

const distance = recipe(
  "The Sun's distance",
  "R(g) = 1.00014 - 0.01671 * cos(g) - 0.00014 * cos(2 * g)",
  "au",
  :places(6),
)

const alignment = recipe(
  "Cosine of the angle from the Sun to the star",
  "k(λ, α, δ) = cos(λ) * cos(α) * cos(δ) + sin(λ) * (0.397777 * sin(δ) + 0.917482 * cos(δ) * sin(α))",
  "",
  :places(6),
  note: "The two constants are the sine and cosine of the Earth's tilt, 23.4393°.",
)

const travel_time = recipe(
  "Light travel time",
  "τ(R, k) = -499.005 * R * k",
  "s",
  :places(1),
  note: "Light crosses 1 au in 499.005 s. This is positive if it reaches the Earth before the Sun.",
)

pub fn at(date: Quantity) -> Sun {
  anomaly = work(mean_anomaly, [date])
  Sun { longitude: work(longitude, [date, anomaly]), distance: work(distance, [anomaly]) }
}

// How long after passing the Earth the star's light passes the Sun.
pub fn light_time(date: Quantity, star: Direction) -> Quantity {
  sun = at(date)
  cosine = work(alignment, [sun.longitude, star.right_ascension, star.declination])
  work(travel_time, [sun.distance, cosine])
}
