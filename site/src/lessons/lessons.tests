import ../analysis/lateness
import ../analysis/study
import ../analysis/verdict { Verdict }

fn verdict_on(subject: Star) -> Verdict { verdict.reach(study.of(subject)) }

fn minutes_late(lesson: Lesson) -> F64? {
  lateness.of(study.of(lesson.star()))?.row.minutes.number.round()
}

test "RW Felis is twenty minutes late because it changed, at the rate that was built in" {
  expect minutes_late(:felis) == 20.0 and verdict_on(Lesson.felis.star()) == :changed
  curve = study.of(Lesson.felis.star()).adopted.parabola else panic("no fit")
  expect curve.rate.number.is_near(10.757, 2.0 * curve.rate_error.number)
}

test "TY Noctuae is twenty minutes late because its period was rounded" {
  expect minutes_late(:noctuae) == 20.0 and verdict_on(Lesson.noctuae.star()) == :drifted
}

test "V Rangiferi's count is in doubt until one more eclipse shows the nearest count is wrong" {
  var subject = Lesson.rangiferi.star()
  expect verdict_on(subject) == :count_in_doubt
  expect subject.add("", :hjd, Lesson.rangiferi.observe(2461700.0) else panic("no eclipse"))
  found = study.of(subject)
  expect found.doubts.plausible is [only] and found.slips_for(only) == [1]
}

test "SZ Vespae is on time once its last night is no longer corrected twice" {
  var subject = Lesson.vespae.star()
  expect minutes_late(:vespae) == 8.0 and verdict_on(subject) == :wrong_clock([14])
  subject.relabel(14, :hjd)
  expect verdict_on(subject) == :on_time
}

test "U Quadrantis is on time without its miscopied timing" {
  var subject = Lesson.quadrantis.star()
  expect verdict_on(subject) == :stray(10)
  subject.toggle(10)
  expect verdict_on(subject) == :on_time
}
