// The Earth's orbit from above, with the star far off to the right.
import ../sky/sun { Direction }
import ../working/quantity { Quantity, given }
import ./axes { Axis, Frame }
import ./plot { Dot, Plot, Trace }

const tilt = 23.4393
const radius = 78.0

fn ecliptic_longitude(star: Direction) -> F64 {
  (alpha, delta) = (star.right_ascension.number.to_radians(), star.declination.number.to_radians())
  along =
    alpha.sin() * delta.cos() * tilt.to_radians().cos() + delta.sin() * tilt.to_radians().sin()
  along.atan2(alpha.cos() * delta.cos()).to_degrees()
}

pub view Orbit(date: Quantity, star: Direction) {
  angle = (sun.at(date).longitude.number + 180.0 - ecliptic_longitude(star)).to_radians()
  (x, y) = ((radius * angle.cos()).round_to(1), (-radius * angle.sin()).round_to(1))

  <svg viewBox="-110 -100 320 200" role="img" aria-label="The Earth's place in its orbit">
    for front in -100..160 by 20 {
      <line class="front" x1="{front}" x2="{front}" y1="-92" y2="92"/>
    }
    <circle class="track" r="{radius}"/>
    <line class="level" x1="{x}" x2="{x}" y1="{y}" y2="0"/>
    <line class="extra" x1="0" x2="{x}" y1="0" y2="0"/>
    <circle class="sun" r="9"/>
    <circle class="earth" cx="{x}" cy="{y}" r="5"/>
    <text y="22">"Sun"</text>
    <text x="{x}" y="{y}" dy={if y < 0.0 { "-9" } else { "16" }}>
      "Earth"
    </text>
    <path class="sun" d="M185 -11 L188 -3 L196 0 L188 3 L185 11 L182 3 L174 0 L182 -3 Z"/>
    <path class="track" d="M166 0 H116 l6 -4 m-6 4 l6 4"/>
    <text x="180" y="24">"Starlight"</text>
  </svg>
}

// The light travel time through the year around a date.
pub view YearlySwing(date: Quantity, star: Direction) {
  frame = Frame { x: Axis { start: -183.0, end: 183.0 }, y: Axis { start: -560.0, end: 560.0 } }
  swing = frame.x.samples(60).map(days => {
    then = given("", "{date.number + days}", date.unit, :chosen, "")
    (days, sun.light_time(then, star).number)
  })

  <Plot frame={frame} x_label="Days from this timing" y_label="Light travel time in seconds">
    <Trace frame={frame} points={swing}/>
    <Dot frame={frame} x={0.0} y={sun.light_time(date, star).number} is_chosen/>
  </Plot>
}
