import random
import ../notebook/star { Brightness }
import ./made_nights {
  Uneven, burst_night, evenly, every_five_thousandths, in_bursts, in_eclipse, night, night_of,
  noisy, spoiled, true_middle, unevenly_noisy, vee,
}
import ./v_nights { by_eye }

type Position = Int where 0 <= it <= 100
type Hundredths = Int where -300 <= it <= 300
type Length = Int where 41 <= it <= 400
type Frames = Int where 1 <= it <= 15
type Percent = Int where 0 <= it <= 85

fn mirrored(readings: [Reading], measure: Measure = :magnitude) -> Mirror {
  find_middle(samples(Curve { measure, readings }, :jd, "Test"), measure, :jd)
}

fn seconds_off(found: Mirror) -> F64 { (found.best.axis.number - true_middle).abs() * 86400.0 }

fn day_timed(readings: [Reading]) -> F64? {
  found = mirrored(readings) catch _ { return none }
  found.best.axis.number - 2461400.0
}

fn days_off(readings: [Reading], center: F64) -> F64 {
  (mirrored(readings).best.axis.number - 2461400.0 - center).abs()
}

test "a clean eclipse is timed to a second or two, even if it's off center" {
  found = mirrored(night(each(40, 90, 400), each(0.05, 0.08, 0.13), 0.18))
  expect seconds_off(found) < 2.0 and found.best.axis.unit == :date(:jd)
}

test "a long flat stretch isn't taken for the eclipse" {
  expect seconds_off(mirrored(night(300, 0.08, 0.5, noise: 0.005))) < 15.0
}

test "flux falls where magnitudes rise" {
  flux = night(60, 0.07, 0.15).map(it => Reading { ..it, brightness: 20.0 - it.brightness })
  expect seconds_off(mirrored(flux, measure: :flux)) < 2.0
  expect mirrored(flux) fails Trouble.no_dip
}

test "a gap for clouds doesn't pull the middle" {
  readings = night(100, 0.07, 0.15).filter(it => not 28 <= it.line <= 44)
  expect seconds_off(mirrored(readings)) < 5.0
}

test "readings may be out of order, or share a time" {
  readings = night(50, 0.07, 0.15)
  expect seconds_off(mirrored(readings.reversed() + readings)) < 2.0
}

test "an excluded reading counts for as little as one that was never taken" {
  var readings = night(50, 0.07, 0.15, noise: 0.01)
  readings[20] = Reading { ..readings[20], brightness: 15.0, is_excluded: true }
  without = readings.filter(it => not it.is_excluded)
  expect mirrored(readings).best.axis.numeral == mirrored(without).best.axis.numeral
}

test "a curve with no eclipse in it gets no time" {
  expect mirrored([]) fails Trouble.too_few
  expect mirrored(night(10, 0.07, 0.15)) fails Trouble.too_few
  expect mirrored(night(60, 0.07, 0.06, noise: 0.005)) fails Trouble.no_dip
  expect mirrored(night(60, 0.9, 0.1)) fails Trouble.no_dip
  expect mirrored(night(100, 0.9, 0.1, noise: 0.01)) fails Trouble.no_dip
}

test "the stated uncertainty matches the scatter over many nights" {
  count = each(30, 120)
  squares = List.filled_by(100, seed => {
    found = mirrored(night(count, 0.065 + 0.0001 * F64(seed), 0.15, noise: 0.02, seed: seed))
    ((found.best.axis.number - true_middle) / found.error.number).powi(2)
  })

  expect 0.7 < (squares.sum() / 100.0).sqrt() < 1.2
}

test "any readings give a time among them, or a reason why not" (
  points: [(u8, Brightness)],
  is_hurried: Bool,
  has_eclipse: Bool,
) {
  tick = if is_hurried { 1e-9 } else { 0.001 }
  var readings = points.map(((step, brightness)) => Reading {
    time: :julian(true_middle + tick * F64(step)),
    brightness,
    line: 1,
  })

  if has_eclipse { readings += night(20, 70.0 * tick, 150.0 * tick) }
  found = mirrored(readings) catch _ { return }
  expect seconds_off(found) < 0.256 * 86400.0 and found.error.number > 0.0
}

test "noise isn't timed, and nor is the flat start of a night that ends during the fall" {
  magnitudes = each(
    [
      10.00, 10.01, 9.96, 10.01, 10.01, 10.01, 9.97, 10.01, 9.98, 10.01, 10.01, 10.00, 9.98, 9.99,
      10.02,
    ].list(),
    [
      9.99, 9.98, 10.01, 9.99, 10.00, 10.01, 9.99, 9.99, 10.01, 9.98, 9.99, 9.99, 10.05, 10.12,
      10.22, 10.35, 10.48, 10.60, 10.70, 10.76,
    ].list(),
  )
  readings = night_of(evenly(magnitudes.size, 0.01), (i, _) => magnitudes[i])
  expect day_timed(readings) == none
}

test "one bad reading isn't timed in place of a good eclipse" {
  expect days_off(spoiled(10, 10.6), 0.66) < 0.001
}

test "no night is timed that's flat, or only falls, or only rises" {
  set_time_limit(120s)
  count = each(15, 21, 50, 120)
  center = each(9.0, 0.5, 0.7)
  for seed in 0..100 {
    expect day_timed(noisy(count, 0.02, seed, day => 0.8 * vee(day, center, 0.07))) == none
  }
}

test "one reading is never an eclipse, wherever it is and whatever it reads" (
  position: Position,
  brightness: Brightness,
  is_noisy: Bool,
) {
  var readings = noisy(21, if is_noisy { 0.02 } else { 0.0 }, 1, _ => 0.0)
  readings[position % 21].brightness = brightness
  expect day_timed(readings) == none
}

test "one bad reading never hides a good eclipse, or takes its place" (
  position: Position,
  fault: Hundredths,
) {
  // That's less than the time from one reading to the next.
  expect days_off(spoiled(position, 10.0 + 0.01 * F64(fault)), 0.66) < 0.0025
}

test "an eclipse that's ten or twelve times its scatter is timed, with a fair uncertainty" {
  set_time_limit(120s)
  (count, depth, scatter, reach) =
    each((21, 1.2, 0.1, 0.04), (21, 1.2, 0.1, 0.09), (240, 0.1, 0.01, 0.01), (240, 0.1, 0.01, 0.06))
  squares = List.filled_by(100, seed => {
    center = 0.595 + 0.0001 * F64(seed)
    found = mirrored(noisy(count, scatter, seed, day => depth * vee(day, center, reach)))
    ((found.best.axis.number - 2461400.0 - center) / found.error.number).powi(2)
  })

  expect 0.6 < (squares.sum() / 100.0).sqrt() < 1.3
}

test "a flicker in the readings' last digit isn't an eclipse" {
  expect day_timed(night_of(evenly(40, 0.005), (i, _) => if i is 20 | 21 { 10.1 } else { 10.0 }))
    == none
}

test "a small symmetric blip isn't timed in place of the eclipse" {
  readings = night_of(
    evenly(101, 0.002),
    (_, day) => 10.0 + 0.1 * vee(day, 0.53, 0.01) + 0.6 * vee(day, 0.6405, 0.04),
  )
  expect days_off(readings, 0.6405) < 0.0001
}

test "a night whose rise was hidden by clouds gives no timing" {
  for seed in 0..30 {
    readings = noisy(101, 0.01, seed, day => min(0.8, 2.4 * vee(day, 0.6, 0.04)))
    expect day_timed(readings.filter(it => not 59 <= it.line <= 73)) == none
  }
}

test "a short eclipse near either end of a long night is timed" {
  center = each(0.78, 0.52)
  readings = night_of(evenly(301, 0.001), (_, day) => 10.0 + 0.5 * vee(day, center, 0.015))
  expect days_off(readings, center) < 0.0001
}

test "readings that come five at a time are timed" {
  days = in_bursts(List.filled_by(21, i => 0.52 + 0.008 * F64(i)), 5)
  expect days_off(night_of(days, (_, day) => 10.8 - 100.0 * (day - 0.6).powi(2)), 0.6) < 0.0002
}

test "a whole eclipse is timed wherever it falls, in a night of any length" (
  count: Length,
  percent: Position,
) {
  center = 0.508 + 0.001 * F64(count - 17) * F64(percent) / 100.0
  readings = night_of(evenly(count, 0.001), (_, day) => 10.0 + 0.5 * vee(day, center, 0.008))
  expect days_off(readings, center) < 0.0001
}

test "a whole eclipse is timed however many frames come together" (frames: Frames, seed: u16) {
  expect days_off(burst_night(frames, seed), 0.6) < 0.0002
}

test "bursts don't make a timing seem surer than it is" {
  set_time_limit(120s)
  frames = each(5, 12)
  squares = List.filled_by(100, seed => {
    found = mirrored(burst_night(frames, seed, scatter: 0.02))
    ((found.best.axis.number - 2461400.6) / found.error.number).powi(2)
  })

  expect 0.7 < (squares.sum() / 100.0).sqrt() < 1.3
}

test "a long gap for clouds isn't filled in, even among bursts" (frames: Frames, is_in_rise: Bool) {
  (from, to) = if is_in_rise { (0.745, 0.805) } else { (0.595, 0.655) }
  starts = evenly(41, 0.01).filter(day => not from < day < to)
  found = mirrored(night_of(in_bursts(starts, frames), (_, day) => 10.0 + vee(day, 0.7, 0.15)))
  expect found.best.axis.number.is_near(2461400.7, max(0.0002, 2.0 * found.error.number))
  :worked(_, pairs) = found.best.mismatch.origin else panic("no working")
  for side in pairs.flat_map(pair => pair) {
    :worked(_, [[_, before, _, after, _]]) = side.origin else panic("no working")
    expect after.number - before.number < 0.02
  }
}

test "an error that a burst's frames share isn't an eclipse" {
  for seed in 0..50 {
    var rng = random.new(seed)
    shared = List.filled_by(21, _ => 0.02 * rng.normal())
    expect day_timed(night_of(in_bursts(evenly(21, 0.01), 5), (i, _) => 10.0 + shared[i / 5]))
      == none
  }
}

test "a night with both eclipses in it is timed at the primary" {
  readings = noisy(60, 0.01, 1, day => 0.8 * vee(day, 0.58, 0.025) + 0.5 * vee(day, 0.66, 0.025))
  expect days_off(readings, 0.58) < 0.0005
}

test "of two whole eclipses, the deeper is timed, whichever comes first" (
  count: Length,
  secondary: Percent,
  is_primary_first: Bool,
  seed: u16,
) {
  (deep, shallow) = if is_primary_first { (0.57, 0.66) } else { (0.63, 0.54) }
  readings = noisy(count, 0.005, seed, day => {
    vee(day, deep, 0.035) + 0.01 * F64(secondary) * vee(day, shallow, 0.035)
  })

  // That's less than the time from one reading to the next, in the shortest of these nights.
  expect days_off(readings, deep) < 0.005
}

test "a night that ends or starts in a noisy totality isn't timed, but the whole eclipse is" {
  into_totality = List.filled(25, 10.0) + List.filled_by(10, i => 10.2 + 0.2 * F64(i)) + [
    11.98, 11.99, 12.00, 11.99, 12.01, 12.02, 12.02, 12.01, 11.97, 11.97, 12.02, 12.00, 12.00,
    11.97, 11.99,
  ]

  expect day_timed(every_five_thousandths(into_totality)) == none
  expect day_timed(every_five_thousandths(into_totality.reversed())) == none
  whole = into_totality + List.filled_by(11, i => 12.0 - 0.2 * F64(i))
  expect mirrored(every_five_thousandths(whole)).best.axis.numeral == "2461399.959999"
}

test "a flat night with a noisy dawn isn't timed" {
  dawn = [9.97, 9.95, 10.05, 10.02, 10.07, 9.96, 9.94, 10.03, 9.98]
  magnitudes = List.filled_by(40, i => 10.0 + 0.01 * F64(i % 2)) + dawn
  expect day_timed(every_five_thousandths(magnitudes)) == none
}

test "noise is seldom timed, wherever in the night it's largest" {
  set_time_limit(120s)
  (kind, count) = (Uneven.all[each(0..5)], each(50, 120))
  timed =
    List.filled_by(200, seed => day_timed(kind.night(count, seed))).count(it => it is not none)
  expect timed <= 3
}

test "a whole eclipse is timed though it's noisier while it's faint" {
  set_time_limit(120s)
  (count, depth) = (each(50, 120), each(0.3, 2.0))
  for seed in 0..25 {
    readings =
      unevenly_noisy(count, seed, day => in_eclipse(min(1.0, 1.6 * vee(day, 0.6, 0.05)), depth))
    expect days_off(readings, 0.6) < 0.003
  }
}

test "a short eclipse's steep sides aren't taken for scatter" {
  (count, faint) = (each(30, 120), each(3..12))
  readings =
    night_of(evenly(count, 0.001), (i, _) => if 10 <= i < 10 + faint { 12.0 } else { 10.0 })
  expect days_off(readings, 0.51 + 0.0005 * F64(faint - 1)) < 0.0005
}

// Nights whose noise is under their last decimal place, so that rounding is most of their error.
test "a night of coarse readings is never far surer than it's right" {
  set_time_limit(120s)
  (count, places, measure) = (each(13, 25), each(0, 1, 2), each(Measure.magnitude, Measure.flux))
  unit = 10.0.powi(-places) * if measure == :flux { -1.0 } else { 1.0 }
  misses = List.filled_by(150, seed => {
    var rng = random.new(seed)
    (center, depth) = (0.595 + 0.01 * rng.float(), 6.0 + 3.0 * rng.float())
    noise = List.filled_by(count, _ => 0.1 * rng.normal())
    readings = night_of(evenly(count, 0.2 / F64(count - 1)), (i, day) => {
      10.0 + unit * (depth * vee(day, center, 0.1) + noise[i]).round()
    })

    found = mirrored(readings, measure: measure)
    (found.best.axis.number - 2461400.0 - center).abs() / found.error.number
  })

  expect misses.all(it => it < 5.0)
  expect 0.6 < (misses.sum(it => it * it) / 150.0).sqrt() < 1.3
}

test "an uncertainty that's larger than the rounding's stays as it is" {
  var readings = by_eye(2461400.5).readings()
  readings[3].brightness = 10.4
  expect mirrored(readings).error.numeral == "0.0014"
}
