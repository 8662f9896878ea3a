// The O−C diagram, where a timing can be picked, and excluded or restored.
import ../analysis/cycles { Row }
import ../analysis/forecast { Model }
import ../desk
import ../notebook/star { Kind }
import ../parts/working { Value }
import ../sky/dates
import ./offsets { Baseline }
import ./plot { Dot, Plot, Trace }

pub view Diagram(baseline: Baseline = :starting) {
  var chosen: Int? = none
  live solution = desk.found.adopted
  live spots = offsets.spots(desk.found.ephemeris, @solution, baseline)
  live frame = offsets.frame_for(@spots)

  <div class="key">
    if @solution.line is not none { <span class="steady">"Steady period"</span> }
    if @solution.parabola is not none { <span class="changing">"Changing period"</span> }
    if @solution.rows.any(it => it.eclipse.kind == :secondary) {
      for kind in Kind.all { <span class="shape shape-{kind.name}">{kind.label}</span> }
    }
    if @solution.is_phase_fitted() { <span class="shifted real">"With the shift"</span> }
  </div>
  <Plot
    frame={@frame}
    x_label="Year"
    y_label="O−C in minutes (late is up)"
    heights={@spots.map(it => it.1.minutes)}
  >
    for model in Model.all {
      course = offsets.course(desk.found.ephemeris, @solution, baseline, model, @frame.x)
      <Trace frame={@frame} points={offsets.band(course)} class="band {model.name}"/>
      <Trace
        frame={@frame}
        points={course.map(it => (it.year, it.minutes))}
        class="fit {model.name}"
      />
      if @solution.is_phase_fitted() {
        shifted = offsets.course(
          desk.found.ephemeris,
          @solution,
          baseline,
          model,
          @frame.x,
          kind: :secondary,
        )
        <Trace
          frame={@frame}
          points={shifted.map(it => (it.year, it.minutes))}
          class="shifted {model.name}"
        />
      }
    }
    for (row, spot) in @spots key row.eclipse.id {
      <Dot
        frame={@frame}
        x={spot.year}
        y={spot.minutes}
        error={spot.error}
        is_excluded={row.eclipse.is_excluded}
        is_chosen={@chosen == row.eclipse.id}
        is_diamond={row.eclipse.kind == :secondary}
        class="pickable"
        data-id="{row.eclipse.id}"
        on.click={@chosen = row.eclipse.id}
      />
    }
  </Plot>
  if @solution.rows.first_where(it => it.eclipse.id == @chosen) is some(row) { <Picked row={row}/> }
}

view Picked(row: Row) {
  <div class="picked">
    <span>
      "{dates.day_text(row.eclipse.seen.number)} UTC, {row.eclipse.kind.name}, cycle "
      <Value of={row.cycle}/>", "
      <Value of={row.minutes}/>" from the starting ephemeris. "<em>{row.eclipse.label}</em>
    </span>
    <button class="small" on.click={desk.change(it => it.toggle(row.eclipse.id))}>
      if row.eclipse.is_excluded { "Restore this timing" } else { "Exclude this timing" }
    </button>
  </div>
}
