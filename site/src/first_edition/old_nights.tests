// These times are what old saves are counted by, so they mustn't be changed to suit new code.
import ../analysis/v_nights { VNight }
import ../notebook/star { Reading }

// A lopsided, wobbling eclipse with unevenly spaced readings, less those that a cloud hid.
fn rough_night(count: Int, hidden: Int) -> Curve {
  readings = List.filled_by(count, i => {
    share = (F64(i) + 0.3 * F64(i % 3)) / F64(count)
    width = if share < 0.45 { 0.15 } else { 0.2 }
    fading = 0.8 * (-((share - 0.45) / width).powi(2)).exp() + 0.01 * F64(i * i % 5)
    Reading {
      time: :julian((2451000.0 + 0.2 * share).round_to(6)),
      brightness: (10.0 + fading).round_to(3),
      line: i + 1,
    }
  })

  Curve { measure: :magnitude, readings: readings[..count / 4] + readings[count / 4 + hidden..] }
}

test "today's mirroring gives each night the time that old saves were counted by" {
  expect middle_of(VNight { first: 2451000.0 }.curve(), :hjd) == 2451000.1
  expect middle_of(rough_night(15, 0), :hjd) == 2451000.09427
  expect middle_of(rough_night(60, 0), :hjd) == 2451000.094158
  expect middle_of(rough_night(60, 9), :jd) == 2451000.094701
  expect middle_of(rough_night(300, 0), :bjd) == 2451000.094092
}

test "a night that the first edition refused still has no time" {
  expect middle_of(rough_night(10, 0), :hjd) == none
  expect middle_of(VNight { first: 2451000.0, middle: 20 }.curve(), :hjd) == none
}
