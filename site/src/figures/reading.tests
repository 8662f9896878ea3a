// Reads a figure as a person would, by the numbers on its axes.
import test_tabs { BrowserTab, css }

pub fn number_in(text: Str) -> F64 {
  text.replace("−", "-").replace("%", "").to_float() else panic("not a number: {text}")
}

// The value at a position along the axis "x" or "y".
pub fn value_at(tab: BrowserTab, figure: Str, axis: Str, position: Str) -> F64 {
  selector = "{figure} .{axis}-tick"
  [first, second, ..] = tab.texts(css(selector)) else panic("an axis needs two ticks")
  [from, to] = [first, second].map(
    it => number_in(tab.attribute(css(selector, text: it), axis) else "")
  ) else panic("two")
  number_in(first)
    + (number_in(position) - from) / (to - from) * (number_in(second) - number_in(first))
}

pub fn dot_at(tab: BrowserTab, figure: Str, dot: Str) -> (F64, F64) {
  mark = css("{figure} {dot} .mark")
  (
    value_at(tab, figure, "x", tab.attribute(mark, "cx") else ""),
    value_at(tab, figure, "y", tab.attribute(mark, "cy") else ""),
  )
}

// A trace's point at this share of the way along it.
pub fn trace_at(
  tab: BrowserTab,
  figure: Str,
  trace: Str,
  share: F64,
  has_height: Bool = true,
) -> (F64, F64) {
  written = tab.attribute(css("{figure} polyline{trace}"), "points") else ""
  points = written.words().list()
  (x, y) = points[(share * F64(points.size - 1)).round().to_int_clamped()].cut(',')
  (
    value_at(tab, figure, "x", x),
    if has_height { value_at(tab, figure, "y", y else "") } else { 0.0 },
  )
}
