fn with_gaps(gaps: [F64]) -> Cadence { of(List.filled_by(gaps.size + 1, i => gaps[..i].sum())) }

test "a long gap is four times the average spacing, or two and a half times the usual pause" {
  expect with_gaps([1.0; 20]).longest_pause == 4.0

  in_fives = List.filled_by(100, i => if i % 5 == 4 { 46.0 } else { 1.0 })
  expect with_gaps(in_fives) == Cadence { frames: 5, longest_pause: 115.0 }
}

test "four long gaps are clouds, and a fifth makes them the usual pause" {
  expect with_gaps(List.filled(36, 1.0) + List.filled(4, 101.0)).longest_pause == 44.0
  expect with_gaps(List.filled(35, 1.0) + List.filled(5, 101.0)).longest_pause == 252.5
}
