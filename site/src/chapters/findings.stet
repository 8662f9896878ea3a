// The first page: how late the last eclipse was, and whose fault that is.
import ../analysis/lateness { Lateness }
import ../analysis/study { Solution }
import ../analysis/verdict { Verdict }
import ../desk
import ../figures/diagram { Diagram }
import ../figures/plot { Figure }
import ../lessons/lessons
import ../parts/contents { Chapter, Link }
import ../parts/counts { EpochDoubt }
import ../parts/working { Value }
import ../sky/dates
import ./cutoff { LeftOut }
import ./phase { FitButton, PhaseHeld }

table headline(conclusion: Verdict) -> Str {
  :too_few        => "There are too few timings to say."
  :count_in_doubt => "The cycle count is in doubt."
  :wrong_clock(_) => "A clock seems to be mislabeled."
  :stray(_)       => "One timing disagrees with the rest."
  :displaced(_)   => "The secondary eclipses are displaced."
  :changed        => "The star changed."
  :scattered      => "No simple period fits."
  :drifted        => "The star is steady. The ephemeris drifted."
  :on_time        => "The star is keeping time."
}

table next_step(conclusion: Verdict) -> (Chapter, Str) {
  :too_few                         => (:clocks, "Add timings")
  :count_in_doubt                  => (:cycles, "Try the other counts")
  :wrong_clock(_)                  => (:clocks, "Check the clocks")
  :stray(_) or :scattered          => (:periods, "Go through the timings")
  :displaced(_)                    => (:periods, "See them on the diagram")
  :changed or :drifted or :on_time => (:coming, "See when to look next")
}

pub view Findings() {
  live latest = lateness.of(desk.found, model: desk.conclusion.model())

  (chapter, advice) = next_step(desk.conclusion)

  <hgroup>
    <p class="eyebrow">"{desk.subject.name}: did the star change, or did the arithmetic slip?"</p>
    <h1>{headline(desk.conclusion)}</h1>
    <p class="lede"><Reasons/>" "<Link to={chapter}>"{advice}."</Link></p>
  </hgroup>
  <LeftOut/>
  if desk.conclusion is :displaced(_) { <div><FitButton/></div> }
  if @latest is some(late) { <Balance late={late}/> }
  <EpochDoubt/>
  <PhaseHeld/>
  if not desk.found.adopted.rows.is_empty() {
    <Figure
      number="0"
      caption="""
        How late each eclipse was. A straight line, however steep, means a steady period that was
        misjudged. Only a bend means that the star changed. Pick a point to inspect or exclude it.
        """
    >
      <Diagram/>
    </Figure>
  }
  if desk.volume.lesson is some(lesson) {
    <aside class="exercise"><strong>"Exercise. "</strong>{lessons.exercise(lesson)}</aside>
  }
  <TeachingStars/>
}

view Reasons() {
  Solution { line, parabola, rows, .. } = desk.found.adopted
  has_excluded = rows.any(it => it.eclipse.is_excluded)

  match desk.conclusion {
    :too_few if desk.found.adopted.is_phase_fitted() => """
      With the phase fitted, it takes five timings to test whether the period is steady, of eclipses
      that can tell a bend from the secondaries' shift.
      """
    :too_few => """
      Two eclipses give a period. It takes four timings, of at least three eclipses, to test whether
      that's steady.
      """
    :count_in_doubt => """
      At least one gap between timings can't be counted with confidence. Until it is, the figures
      below hold only if count {desk.found.adopted.letter.label} is the right one.
      """
    :wrong_clock(ids) => """
      A steady period would fit if the light travel time were treated the other way for
      {days_of(ids)}. A heliocentric time that's labeled JD gets the correction a second time, and a
      JD that's labeled heliocentric never gets it.
      """
    :stray(id) => """
      A steady period fits every timing{if has_excluded { " in use" } else { "" }} but that of
      {days_of([id])}. One timing can't show that a star has changed, so check how it was written
      down, and time another.
      """
    :scattered => """
      Some timings stray from both a steady period and an evenly changing one, by over twice their
      uncertainties. The period may have jumped or be wobbling, or several timings may be worse than
      they claim.
      """
    :displaced(model) => if model.shift_in(
      desk.found.adopted.with_phase_fitted(desk.found.ephemeris)
    ) is some(shift) {
      "A {model.name} period fits if they're all shifted by "
      <Value of={shift.minutes} error={shift.minutes_error}/>
      ", to phase "<Value of={shift.phase} error={shift.phase_error}/>
      ", as an eccentric orbit would have them. Until the phase is fitted, the figures below don't "
      "allow for that."
    }
    :changed => if parabola is some(curve) {
      "Its period is {if curve.rate.number > 0.0 { "lengthening" } else { "shortening" }}, at "
      <Value of={curve.rate} error={curve.rate_error}/>
      ". The bend in its timings stands at "<Value of={curve.significance}/>
      ", and no miscounted cycle, mislabeled clock or single stray timing was found to explain it."
    }
    :drifted | :on_time => if line is some(fit) {
      "One period of "<Value of={fit.period} error={fit.period_error}/>
      if has_excluded { " fits the timings in use. " } else { " fits all the timings. " }
      "The starting ephemeris, with its period of "<Value of={desk.found.ephemeris.period}/>
      if desk.conclusion == :drifted { ", has fallen out of step." } else { ", is still in step." }
    }
  }
}

fn days_of(ids: [Int]) -> Text {
  rows = desk.found.adopted.rows.filter(it => ids.has(it.eclipse.id))
  "{rows.map(it => dates.day_text(it.eclipse.seen.number)).join(" and ")} UTC"
}

view Balance(late: Lateness) {
  <dl class="balance">
    <div>
      <dt>"The last eclipse was late by"</dt>
      <dd><Value of={late.row.minutes}/></dd>
      <dd>
        "on {dates.day_text(late.row.eclipse.seen.number)} UTC"
        if late.row.minutes.number < 0.0 { ", so it came early" }
      </dd>
    </div>
    <div>
      <dt>"A {desk.conclusion.model().name} period explains"</dt>
      <dd><Value of={late.drift} error={late.drift_error}/></dd>
      <dd>"when fitted to all the timings in use"</dd>
    </div>
    if late.shift is some(shift) {
      <div>
        <dt>"The secondaries' shift explains"</dt>
        <dd><Value of={shift.minutes} error={shift.minutes_error}/></dd>
        <dd>"since that eclipse was one of them"</dd>
      </div>
    }
    <div>
      <dt>"That leaves"</dt>
      <dd><Value of={late.remainder}/></dd>
      <dd>"for that eclipse alone to answer for"</dd>
    </div>
  </dl>
}

view TeachingStars() {
  <h2>"Five stars to learn on"</h2>
  <div class="lessons">
    for volume in desk.volumes {
      lesson = volume.lesson else continue
      <button
        class="plain"
        aria-pressed={volume.id == desk.volume.id}
        on.click={
          desk.open(volume.id)
          Window.scroll_to("top")
        }
      >
        <strong>{lesson.title}</strong><span>{lesson.riddle}</span>
      </button>
    }
  </div>
}
