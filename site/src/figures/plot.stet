// The parts that every figure is drawn from. They're placed by percentages, so that a plot fits any
// width while its dots and lettering keep their size.
import ./axes { Frame }

pub view Figure(number: Str, caption: Str, children: view(), ...figure) {
  <figure ...>
    children()
    <figcaption><strong>"Figure {number}. "</strong>{caption}</figcaption>
  </figure>
}

// `heights` are those of the dots, if any of them could be off the scale.
pub view Plot(frame: Frame, x_label: Str, y_label: Str, heights: [F64] = [], children: view()) {
  beyond = heights.count(y => not 0.0 <= frame.down(y) <= 100.0)

  <div class="plot">
    <p class="axis-label">{y_label}</p>
    <svg role="img" aria-label="{y_label}, against {x_label}">
      for i, (x, label) in frame.x.ticks() key i {
        <line class="grid" x1="{frame.across(x)}%" x2="{frame.across(x)}%" y1="0" y2="100%"/>
        <text class="x-tick" x="{frame.across(x)}%" y="100%" dy="16">{label}</text>
      }
      for i, (y, label) in frame.y.ticks() key i {
        <line
          class="grid"
          class.zero={y == 0.0}
          x1="0"
          x2="100%"
          y1="{frame.down(y)}%"
          y2="{frame.down(y)}%"
        />
        <text class="y-tick" x="-6" y="{frame.down(y)}%" dy="4">{label}</text>
      }
      <rect class="border" width="100%" height="100%"/>
      children()
    </svg>
    <p class="axis-label below">{x_label}</p>
    if beyond > 0 {
      verb = if beyond == 1 { "is" } else { "are" }
      <p class="axis-label off-scale">
        "{beyond.with_noun("point", "points")} {verb} off scale, and {verb} drawn at the edge."
      </p>
    }
  </div>
}

// A line through these points, cut off at the plot's edges.
pub view Trace(frame: Frame, points: [(F64, F64)], ...polyline) {
  <svg viewBox="0 0 100 100" preserveAspectRatio="none">
    <polyline points={frame.points(points)} .../>
  </svg>
}

pub view Upright(frame: Frame, x: F64, label: Str) {
  <g class="upright">
    <line x1="{frame.across(x)}%" x2="{frame.across(x)}%" y1="0" y2="100%"/>
    <text x="{frame.across(x)}%" y="14" dx="-5">{label}</text>
  </g>
}

// A point that's off the scale is held at the edge, so that it's never out of sight.
pub view Dot(
  frame: Frame,
  x: F64,
  y: F64,
  error: F64 = 0.0,
  is_excluded: Bool = false,
  is_chosen: Bool = false,
  is_diamond: Bool = false,
  ...g,
) {
  (across, down) = (frame.across(x), frame.down(y).clamp(0.0, 100.0))
  // Whatever a click on a dot does can be done by keyboard in the table of the same points.
  <g role="presentation" class="dot" class.excluded={is_excluded} class.chosen={is_chosen} ...>
    if error > 0.0 {
      <line
        x1="{across}%"
        x2="{across}%"
        y1="{frame.down(y - error).clamp(0.0, 100.0)}%"
        y2="{frame.down(y + error).clamp(0.0, 100.0)}%"
      />
    }
    <circle class="halo" cx="{across}%" cy="{down}%" r="8"/>
    if is_diamond {
      <svg x="{across}%" y="{down}%">
        <path class="mark diamond" d="M0 -5.5 L5.5 0 L0 5.5 L-5.5 0 Z"/>
      </svg>
    } else {
      <circle class="mark" cx="{across}%" cy="{down}%" r="3.5"/>
    }
  </g>
}
