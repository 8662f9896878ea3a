fn empty_star() -> Star {
  catalog = Catalog {
    right_ascension: 0.0,
    declination: 0.0,
    epoch: :julian(2450000.0),
    epoch_scale: :hjd,
    period: 2.0,
    period_error: 0.001,
  }

  Star { name: "Test", catalog }
}

test "a timing isn't added twice, even under another clock" {
  var star = empty_star()
  timing = Evidence.timing(Timing { time: :julian(2450002.0), error: 0.001 })
  expect star.add("first", :hjd, timing)
  expect not star.add("again", :jd, timing)
  expect star.observations.size == 1
}

test "a night isn't added twice, even after one of its readings was excluded" {
  var star = empty_star()
  reading = Reading { time: :julian(2450002.0), brightness: 9.0, line: 1 }
  night = Evidence.curve(Curve { measure: :magnitude, readings: [reading] })
  expect star.add("first", :jd, night)
  star.toggle_reading(1, 0)
  expect star.observations[0].evidence is :curve(curve)
    and curve.readings == [Reading { ..reading, is_excluded: true }]
  expect not star.add("again", :jd, night)
}

test "a removed observation's id isn't used again" {
  var star = empty_star()
  expect star.add("first", :hjd, :timing(Timing { time: :julian(2450002.0), error: 0.001 }))
  star.remove(1)
  expect star.add("second", :hjd, :timing(Timing { time: :julian(2450004.0), error: 0.001 }))
  star.remove(1)
  expect star.observations.map(it => it.label) == ["second"]
}

test "there's room for four rivals, and a dropped one frees its letter" {
  var star = empty_star()
  for letter in [Letter.b, :c, :d, :e] { expect star.keep_rival([]) == letter }
  expect star.keep_rival([]) is none
  star.adopted = :c
  star.drop_rival(:c)
  expect star.adopted == :a and star.keep_rival([]) == :c
}

// Such a mark would give its cycle to another timing, or to the next one that's added.
test "a rival can't have two marks for one timing, or one for a timing that's still to come" {
  (second, is_sound) = each((2, true), (1, false), (3, false))
  marks = [1, second].map(id => Mark { id, date: 2450000.0, cycle: 0 })
  rival = each(Rival { letter: :b, marks }, Rival { letter: :b, asides: marks })
  expect Star { ..empty_star(), next_id: 3, rivals: [rival] }.has_distinct_ids() == is_sound
}
