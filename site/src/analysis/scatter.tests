// Each of these is 0.25 from the line between its neighbors, so that's their scatter.
fn zigzag(count: Int) -> List<Level> {
  List.filled_by(count, i => Level { time: F64(i), faintness: 10.0 + 0.25 * F64(i % 2) })
}

test "a change has to be four times the scatter, or six times with over 50 readings" {
  expect clear_change(zigzag(50)) == 1.0
  expect clear_change(zigzag(51)) == 1.5
}

test "a lone reading is wild only if it's off by over two thirds of the night's range" {
  (fault, is_wild) = each((1.9, false), (2.1, true), (-1.9, false), (-2.1, true))

  // The eclipse is 3 deep, with a flat bottom.
  var levels = List.filled_by(100, i => Level {
    time: F64(i),
    faintness: 0.25 * F64((15 - (i - 60).abs()).clamp(0, 12)),
  })

  levels[10].faintness = fault
  expect find_wild(levels) == List.filled_by(100, i => is_wild and i == 10)
}
