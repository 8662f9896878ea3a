// Chapter 2: from a night of brightness readings to the time of mid-eclipse.
import fields
import extra/data_table { column }
import ../analysis/eclipses { Night }
import ../analysis/mirror { Mirror }
import ../desk
import ../figures/light_curve { LightCurve, Mismatches }
import ../figures/plot { Figure }
import ../notebook/adding
import ../notebook/pasted_readings
import ../notebook/star { Measure }
import ../parts/contents { Heading }
import ../parts/observations
import ../parts/paste_box { PasteBox }
import ../parts/working { Value }

pub view NightsChapter() {
  var chosen: Int? = none
  live shown = desk.found.nights.first_where(it => it.id == @chosen) else desk.found.nights.last()

  <Heading of={:mirror}>
    "An eclipse fades and recovers at the same pace, so its curve is its own mirror image. Stand a "
    "mirror at some time, and see how badly the reflection misses the readings. Mid-eclipse is "
    "where it misses least."
  </Heading>
  if @shown is some(night) {
    <div class="row">
      <select aria-label="Night" value={night.id} on.change={@chosen = value}>
        for other in desk.found.nights key other.id {
          <option value="{other.id}">{other.label}</option>
        }
      </select>
      <span class="kind">"{night.kind.label} eclipse"</span>
      <button class="ghost end" on.click={observations.remove(night.id)}>
        "Remove this night"
      </button>
    </div>
    <OneNight key={night.id} night={night}/>
  }
  <h2>"Add a night of readings"</h2>
  <p>
    "Give each line a time and a brightness, covering both the fall and the rise of one "
    "eclipse, and say which kind it is. Any later columns are ignored."
  </p>
  <ReadingsForm
    on.add={
      @chosen = none
      Window.scroll_to("top")
    }
  />
}

view OneNight(night: Night) {
  <Figure
    number="2.1"
    class="curve"
    caption="""
      Pick a reading to exclude it, and pick it again to restore it. The slider is only for looking,
      and changes no result.
      """
  >
    <LightCurve night={night} on.pick={desk.change(it => it.toggle_reading(night.id, value))}/>
  </Figure>
  match night.outcome {
    :timed(found) => <Outcome found={found}/>
    :untimed(trouble) => <p class="alert warning">"{trouble.advice} This night gives no timing."</p>
  }
  <details>
    <summary>
      "All {night.samples.size} readings ({night.samples.count(it => it.is_excluded)} excluded)"
    </summary>
    <Readings night={night}/>
  </details>
}

view Outcome(found: Mirror) {
  <div class="side-by-side">
    <section class="stack outcome">
      <h3>"Mid-eclipse"</h3>
      <p class="headline"><Value of={found.best.axis} error={found.error}/></p>
      <p>"Three mirrors were tried, each on "<Value of={found.pairs}/>" pairs of points."</p>
      <ol>
        for i, trial in [found.parabola.early, found.parabola.central, found.parabola.late] key i {
          <li>"At "<Value of={trial.axis}/>", "<var>"S"</var>" = "<Value of={trial.mismatch}/></li>
        }
      </ol>
      if not found.wild.is_empty() {
        <p>
          "Left out for standing alone, far from the curve: "
          "{found.wild.map(it => "line {it.line}").join(", ")}."
        </p>
      }
    </section>
    <Figure number="2.2" class="short" caption="The parabola through those three mismatches.">
      <Mismatches found={found}/>
    </Figure>
  </div>
}

data Entry is fields.Fields { order: Int, line: Int, brightness: F64 }

const columns = [
  column("line", "Line"),
  column("order", "Time"),
  column("brightness", "Brightness"),
  column("use", "Use", has_data: false),
]

view Readings(night: Night) {
  live entries = List.filled_by(night.samples.size, i => Entry {
    order: i,
    line: night.samples[i].line,
    brightness: night.samples[i].brightness.number,
  })

  live table = data_table.table(@entries, it => "{it.order}", columns)

  <data_table.Table table={@table} label="Readings" cards={false}>
    view cell(entry, field) {
      sample = night.samples.get(entry.order) else return
      match field {
        "line" => <span class.struck={sample.is_excluded}>"{sample.line}"</span>
        "order" => <Value of={sample.time}/>
        "brightness" => <Value of={sample.brightness}/>
        else => <input
          type="checkbox"
          aria-label="Use line {sample.line}"
          checked={not sample.is_excluded}
          on.change={desk.change(it => it.toggle_reading(night.id, sample.position))}
        />
      }
    }
  </data_table.Table>
  <data_table.Footer table={@table}/>
}

const example =
  "JD             mag\n2461402.52011  9.418\n2461402.52356  9.431\n2461402.52704  9.476"

view ReadingsForm(on.add) {
  var typed = desk.typed_in(:readings)
  live pasted = pasted_readings.read(@typed.text, @typed.scale)
  live original = desk.subject.original_of(:curve(@pasted.curve(@typed.measure)))?.label
  live is_enough = @pasted.found.size >= mirror.least_readings
  live can_add = @is_enough and @original is none

  task remember {
    restart on @typed

    desk.keep_typed(:readings, @typed)
  }

  fn add() {
    if not @can_add { return }
    desk.change(
      subject => adding.add_night(
        edit subject,
        @pasted,
        @typed.name,
        @typed.measure,
        kind: @typed.kind,
      )
    )
    if @pasted.problems.is_empty() { @typed = desk.Typed { measure: @typed.measure } }
    on.add()
  }

  <form on.submit={add()}>
    <PasteBox
      label="Readings to add"
      sample={example}
      text={edit @typed.text}
      scale={edit @typed.scale}
      kind={edit @typed.kind}
      problems={@pasted.problems}
    >
      <label>
        "Brightness"
        <select value={edit @typed.measure}>
          for choice in Measure.all { <option value={choice.name}>{choice.label}</option> }
        </select>
      </label>
      <label>"Name for the night" <input placeholder="Optional" value={edit @typed.name}/></label>
    </PasteBox>
    <div class="row">
      <button class="primary" disabled={not @can_add}>
        {paste_box.button_text(@pasted.found.size, "reading", @pasted.problems)}
      </button>
      if @pasted.scale is some(scale) {
        <span class="badge">"On {scale.label}, {scale.meaning}"</span>
        if not @is_enough { <span>{mirror.Trouble.too_few.advice}</span> }
        if @original is some(name) {
          <span>"You have this night already."</span>
          <span>"It's stored as “{name}”. To add these readings, remove that first."</span>
        }
      }
    </div>
  </form>
}
