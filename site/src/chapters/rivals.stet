// The rival counts of chapter 4, side by side.
import widgets/toasts
import ../analysis/study { Solution }
import ../desk
import ../figures/axes { Axis, Frame }
import ../figures/offsets
import ../figures/plot { Dot, Plot }
import ../parts/counts { UseCount }
import ../parts/working { Value }
import ./phase { ShiftFacts }

// Keeps these counts of the gaps as a rival, or says why not.
pub fn keep(counts: [Int]) {
  if desk.found.letter_of(counts) is some(letter) {
    return toasts.show("That's count {letter.label}, which you have already.")
  }

  marks = desk.found.marks_for(counts)
  var notice = "There's room for five counts. Drop one first."
  desk.change(it => if it.keep_rival(marks) is some(letter) {
    notice = "Kept as count {letter.label}."
  })

  toasts.show(notice)
}

pub view Rivals() {
  live untried = desk.found.doubts.plausible.filter(it => desk.found.letter_of(it) is none)

  if desk.found.doubts.shape.is_bent {
    <p>"No count that was tried fits a steady period, so they're judged by a changing one."</p>
  }
  <div class="rivals">
    for solution in desk.found.solutions { <Rival solution={solution}/> }
  </div>
  if @untried.first() is some(counts) {
    <div class="row">
      <button on.click={keep(counts)}>"Keep the best count that you haven't tried"</button>
      <span class="muted">"The timings allow {@untried.size} more."</span>
    </div>
  }
}

view Rival(solution: Solution) {
  letter = solution.letter
  is_adopted = letter == desk.found.adopted.letter
  twin = desk.found.letter_of(solution.whole_counts()) else letter

  <section class="card stack rival count-{letter.name}" aria-label="Count {letter.label}">
    <div class="spread">
      <h3>"Count {letter.label}"</h3>
      if twin != letter {
        <span class="badge">"Now the same as {twin.label}"</span>
      } else if desk.found.rules_out(solution) {
        <span class="badge danger">"Ruled out"</span>
      } else if desk.found.solutions.size > 1 and solution.line is not none {
        <span class="badge success">"In the running"</span>
      }
    </div>
    <dl class="facts">
      <dt>"Slips"</dt><dd>{slips_text(solution)}</dd>
      if solution.line is some(line) {
        <dt>"Period"</dt><dd><Value of={line.period} error={line.period_error}/></dd>
        <ShiftFacts of={line.split?.shift}/>
        <dt>"Misfit, χ²"</dt><dd><Value of={line.quality.chi_square}/></dd>
      }
      if desk.found.doubts.shape.is_bent and solution.misfit(:parabola) is some(misfit) {
        <dt>"χ² if changing"</dt><dd><Value of={misfit}/></dd>
      }
    </dl>
    if solution.line is not none { <Residuals solution={solution}/> }
    <div class="spread">
      if is_adopted {
        <strong>"In use"</strong>
      } else {
        <UseCount class="small" letter={letter}/>
      }
      if letter != :a {
        <button
          class="small ghost"
          aria-label="Drop count {letter.label}"
          on.click={desk.change(it => it.drop_rival(letter))}
        >
          "Drop"
        </button>
      }
    </div>
  </section>
}

fn slips_text(solution: Solution) -> Text {
  slips = desk.found.slips_for(solution.whole_counts())
  if slips.is_empty() { return "None" }
  slips.map(it => if it > 0 { "+{it}" } else { "−{-it}" }).join(", ")
}

// The timings are evenly spaced here, since by date a long gap would squeeze each season to a line.
view Residuals(solution: Solution) {
  spots = offsets.spots(desk.found.ephemeris, solution, :steady)
  frame = Frame {
    x: Axis { start: 0.2, end: max(5.0, F64(spots.size) + 0.8) },
    y: offsets.frame_for(spots).y,
  }

  <Plot
    frame={frame}
    x_label="Timings, in order"
    y_label="Minutes left over"
    heights={spots.map(it => it.1.minutes)}
  >
    for i, (row, spot) in spots key row.eclipse.id {
      <Dot
        frame={frame}
        x={F64(i + 1)}
        y={spot.minutes}
        error={spot.error}
        is_excluded={row.eclipse.is_excluded}
        is_diamond={row.eclipse.kind == :secondary}
        data-id="{row.eclipse.id}"
      />
    }
  </Plot>
}
