import ../analysis/helpers { star_timed_at }
import ../working/clock { TimeScale }

test "each timing is stored on its own clock, and a repeat doesn't change the first one's" {
  var subject = star_timed_at([])
  text = "2451234.5\nBJD 2451236.5\nGeocentric 2451238.5\nGeocentric 2451234.5"
  expect add_timings(edit subject, pasted_timings.read(text, :hjd).found) == 1
  expect subject.observations.map(it => it.scale) == [:hjd, :bjd, :jd]
}

test "a night is stored on the clock of its heading" {
  (heading, scale) = each(("JD", TimeScale.jd), ("HJD", TimeScale.hjd), ("BJD", TimeScale.bjd))
  var subject = star_timed_at([])
  add_night(edit subject, pasted_readings.read("{heading} flux\n2451544.6 9.5", none), " ", :flux)
  expect subject.observations.map(it => (it.label, it.scale))
    == [("Night of 2000-01-01 UTC", scale)]
}

test "timings and nights are stored with their kinds, and a repeat doesn't change one" {
  var subject = star_timed_at([])
  expect add_timings(
    edit subject,
    pasted_timings.read("2450003.0\n2450004.0 I", :hjd, unmarked: :secondary).found,
  ) == 0
  expect add_timings(edit subject, pasted_timings.read("2450003.0 I\n2450004.0 II", :hjd).found)
    == 2
  for kind in [Kind.secondary, :primary] {
    add_night(edit subject, pasted_readings.read("2451544.6 9.5 I", :jd), "", :flux, kind: kind)
  }

  expect subject.observations.map(it => it.kind) == [:secondary, :primary, :secondary]
}
