// Chapter 5: the O−C diagram, and the steady and changing periods that are fitted to it.
import fields
import extra/data_table { column }
import widgets/tabs
import ../analysis/changing { Changing }
import ../analysis/steady { Quality, Steady }
import ../analysis/verdict
import ../desk
import ../figures/diagram { Diagram }
import ../figures/offsets { Baseline }
import ../figures/plot { Figure }
import ../parts/contents { Heading }
import ../parts/counts { CountDoubt, EpochDoubt }
import ../parts/observations { Dated, UseBox }
import ../parts/working { Value }
import ../sky/dates
import ./cutoff { CutoffForm, LeftOut }
import ./phase { PhaseChoice, PhaseHeld, ShiftFacts }

live solution = desk.found.adopted

pub view PeriodsChapter() {
  <Heading of={:periods}>
    "Take each observed time, and subtract the time that was calculated for its cycle. A wrong "
    "epoch lifts these O−C values, and a wrong period tilts them. It takes a changing period to "
    "bend them."
  </Heading>
  <CountDoubt/>
  <EpochDoubt/>
  if not @solution.rows.is_empty() { <Comparison/> }
  <CutoffForm/>
  <LeftOut/>
  <PhaseChoice/>
  <PhaseHeld/>
  <div class="side-by-side">
    <section class="card stack rival steady">
      <h3>"If the period is steady"</h3>
      if @solution.line is some(line) {
        <SteadyFacts line={line}/>
      } else {
        <p>"This needs timings of two eclipses."</p>
      }
    </section>
    <section class="card stack rival changing">
      <h3>"If the period is changing"</h3>
      if @solution.parabola is some(curve) {
        <ChangingFacts curve={curve}/>
      } else if @solution.is_phase_fitted() {
        <p>
          "With the phase fitted, a bend would look just like the shift. This needs one more eclipse."
        </p>
      } else {
        <p>"This needs timings of three eclipses."</p>
      }
    </section>
  </div>
  <h2>"Timing by timing"</h2>
  <Offsets/>
}

view Comparison() {
  var wanted = Baseline.starting
  live choices = Baseline.all.filter(it => match it {
    :starting => true
    :steady => @solution.line is not none
    :changing => @solution.parabola is not none
  })

  live baseline = if @choices.has(@wanted) { @wanted } else { :starting }

  <Figure
    number="5"
    caption="""
      The tabs choose what's subtracted. A model that fits leaves only scatter. The shaded bands are
      each fit's uncertainty, and hollow points are excluded.
      """
  >
    <tabs.Tabs
      id="baseline"
      aria-label="Calculated by"
      items={@choices}
      selected={@baseline}
      on.select={@wanted = value}
    >
      view label(choice) { "{choice.label}" }
    </tabs.Tabs>
    <tabs.Panel id="baseline"><Diagram baseline={@baseline}/></tabs.Panel>
  </Figure>
}

view SteadyFacts(line: Steady) {
  <dl class="facts">
    <dt>"Period"</dt><dd><Value of={line.period} error={line.period_error}/></dd>
    <dt>"Epoch"</dt><dd><Value of={line.epoch} error={line.epoch_error()}/></dd>
    <ShiftFacts of={line.split?.shift}/>
    <Misfit quality={line.quality}/>
  </dl>
}

view ChangingFacts(curve: Changing) {
  latest = @solution.used_rows().last() else return
  (period, error) = curve.period_at(latest.cycle)

  <dl class="facts">
    <dt>"Latest period"</dt><dd><Value of={period} error={error}/></dd>
    <dt>"Rate"</dt><dd><Value of={curve.rate} error={curve.rate_error}/></dd>
    <ShiftFacts of={curve.shift}/>
    <Misfit quality={curve.quality}/>
    <dt>"Evidence"</dt>
    <dd>
      <Value of={curve.significance}/>
      if curve.significance.number < verdict.convincing { ", too weak to believe" }
    </dd>
  </dl>
}

view Misfit(quality: Quality) {
  <dt>"Misfit, χ²"</dt>
  <dd><Value of={quality.chi_square}/>", where "<Value of={quality.freedom}/>" is par"</dd>
}

data Entry is fields.Fields { id: Int, position: Int, date: Moment, minutes: F64, error: F64 }

const columns = [
  column("date", "Date (UTC)"),
  column("cycle", "Cycle", numeric: true, has_data: false),
  column("minutes", "O−C"),
  column("error", "Uncertainty"),
  column("kind", "Kind", has_data: false),
  column("use", "Use", has_data: false),
]

view Offsets() {
  live entries = List.filled_by(@solution.rows.size, position => {
    row = @solution.rows[position]
    Entry {
      id: row.eclipse.id,
      position,
      date: dates.to_moment(row.eclipse.at_sun.number),
      minutes: row.minutes.number,
      error: row.eclipse.error.number,
    }
  })

  live table = data_table.table(@entries, it => "{it.id}", columns, default_sort: "-date")

  <data_table.Table
    table={@table}
    label="Observed minus calculated"
    empty="There are no timings yet."
  >
    view cell(entry, field) {
      row = @solution.rows.get(entry.position) else return
      match field {
        "date" => <Dated eclipse={row.eclipse}/>
        "cycle" => <Value of={row.cycle}/>
        "minutes" => <Value of={row.minutes}/>
        "error" => <Value of={row.eclipse.error}/>
        "kind" => "{row.eclipse.kind.label}"
        else => <UseBox eclipse={row.eclipse}/>
      }
    }
  </data_table.Table>
  <data_table.Footer table={@table}/>
}
