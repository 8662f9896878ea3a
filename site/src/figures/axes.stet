// The scales of a plot. Positions are percentages of its width and height, from the top left.
import ../working/numerals

// `start` is at the left or the bottom. It's the larger end of a scale of magnitudes.
pub data Axis { start: F64, end: F64 }
pub data Frame { x: Axis, y: Axis }

// An axis that has all of these values well inside it, and is at least `least` long.
pub fn around(values: [F64], least: F64) -> Axis {
  (low, high) = (values.min() else 0.0, values.max() else 0.0)
  margin = max(0.07 * (high - low), (least - (high - low)) / 2.0)
  Axis { start: low - margin, end: high + margin }
}

// The same, but an excluded value only stretches the axis if it's near the others. Otherwise one
// blunder would flatten the plot even after it had been excluded.
pub fn around_used(used: [F64], excluded: [F64], least: F64) -> Axis {
  tight = around(used, least)
  near = excluded.filter(it => used.is_empty() or -300.0 <= tight.percent(it) <= 400.0)
  around(used + near, least)
}

pub fn Axis.flipped(self) -> Axis { Axis { start: @end, end: @start } }

fn Axis.percent(self, value: F64) -> F64 { 100.0 * (value - @start) / (@end - @start) }

pub fn Frame.across(self, x: F64) -> F64 { @x.percent(x).clamp(-1e5, 1e5).round_to(2) }

pub fn Frame.down(self, y: F64) -> F64 { (100.0 - @y.percent(y)).clamp(-1e5, 1e5).round_to(2) }

// Evenly spaced values from one end to the other.
pub fn Axis.samples(self, steps: Int) -> List<F64> {
  List.filled_by(steps + 1, i => @start + (@end - @start) * F64(i) / F64(steps))
}

// Round values to mark, with their labels.
pub fn Axis.ticks(self) -> List<(F64, Text)> {
  (low, high) = (min(@start, @end), max(@start, @end))
  rough = (high - low) / 7.0
  decade = 10.0.pow(rough.log10().floor())
  step = decade * ([1.0, 2.0, 5.0].first_where(it => it * decade >= rough) else 10.0)
  places = (-step.log10() - 1e-9).ceil().to_int_clamped(0, 20)
  first = (low / step).ceil()
  count = ((high / step).floor() - first + 1.0).to_int_clamped(0, 8)
  List
    .filled_by(count, i => (first + F64(i)) * step)
    .map(it => (it, numerals.for_print(numerals.with_places(it, places))))
}

pub fn Frame.points(self, points: [(F64, F64)]) -> Text {
  points.map(((x, y)) => "{@across(x)},{@down(y)}").join(" ")
}

expect Axis { start: -3.0, end: 22.0 }.ticks().map(it => it.1) == ["0", "5", "10", "15", "20"]
expect Axis { start: 0.25, end: -0.15 }.ticks().map(it => it.1) == ["−0.1", "0.0", "0.1", "0.2"]
expect around([5.0], 2.0) == Axis { start: 4.0, end: 6.0 }
expect around_used([0.0, 1.0], [2.0, 900.0], 0.1) == around([0.0, 2.0], 0.1)
