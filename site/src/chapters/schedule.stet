// A table of coming eclipses, with each rival count's time for them.
import fields
import extra/data_table { column }
import widgets/toasts
import ../analysis/forecast { Occasion, Prediction }
import ../desk
import ../lessons/lessons { Lesson }
import ../notebook/star { Letter }
import ../parts/working { Opens, Value }
import ../sky/dates

data Entry is fields.Fields { position: Int, cycle: Text, when: Text, power: F64, sky: Text }

pub view Schedule(label: Str, occasions: [Occasion]) {
  live entries =
    List.filled_by(occasions.size, position => entry_for(position, occasions[position]))
  live columns = [
    column("when", "By count {desk.found.adopted.letter.label}"),
    column(
      "others",
      "By its rivals",
      hidden: occasions.all(it => it.others.is_empty()),
      has_data: false,
    ),
    column("power", "Apart by", hidden: occasions.all(it => it.contrast is none)),
    column("kind", "Kind", has_data: false),
    column("sky", "Your sky", hidden: occasions.all(it => it.adopted.sky is none)),
    column("observe", "Pretend to", hidden: desk.volume.lesson is none, has_data: false),
  ].filter(it => not it.hidden)
  live table = data_table.table(@entries, it => "{it.cycle}", @columns)

  <data_table.Table table={@table} label={label}>
    view cell(entry, field) {
      occasion = occasions.get(entry.position) else return
      match field {
        "others" => <div>
          for other in occasion.others key other.letter {
            <div><Initial letter={other.letter}/><When prediction={other}/></div>
          }
        </div>
        "power" => if occasion.contrast is some(contrast) { <Value of={contrast.strength}/> }
        "kind" => "{occasion.adopted.kind.label}"
        "sky" => <div>
          for prediction in [occasion.adopted] + occasion.others key prediction.letter {
            <Conditions prediction={prediction} is_lettered={not occasion.others.is_empty()}/>
          }
        </div>
        "observe" => if desk.volume.lesson is some(lesson) {
          <button
            class="small"
            aria-label="Observe cycle {entry.cycle}"
            on.click={observe(lesson, occasion.adopted)}
          >
            "Observe"
          </button>
        }
        else => <When prediction={occasion.adopted}/>
      }
    }
  </data_table.Table>
  if @entries.size > 10 { <data_table.Footer table={@table}/> }
}

fn entry_for(position: Int, occasion: Occasion) -> Entry {
  Entry {
    position,
    cycle: occasion.adopted.cycle.numeral,
    when: calendar_text(occasion.adopted),
    power: occasion.power(),
    sky: occasion.adopted.sky?.seeing().label else "",
  }
}

fn calendar_text(prediction: Prediction) -> Text {
  "{dates.day_text(prediction.on_earth.number)} {dates.time_text(prediction.on_earth.number)}"
}

pub view When(prediction: Prediction) {
  <span>
    <Opens to={prediction.on_earth}>{calendar_text(prediction)}</Opens>
    <span class="clock clock-jd">" UTC"</span>" "
    <span class="margin">"± "<Value of={prediction.error}/></span>
  </span>
}

view Initial(letter: Letter) {
  <strong class="letter count-{letter.name}">"{letter.label} "</strong>
}

view Conditions(prediction: Prediction, is_lettered: Bool) {
  sky = prediction.sky else return

  <div>
    if is_lettered { <Initial letter={prediction.letter}/> }
    <span class="badge" class.success={sky.seeing() == :good}>{sky.seeing().label}</span>
    <div>
      <small>"Star "<Value of={sky.star_altitude}/>", Sun "<Value of={sky.sun_altitude}/></small>
    </div>
  </div>
}

fn observe(lesson: Lesson, prediction: Prediction) {
  timing = lesson.observe(prediction.at_sun.number, kind: prediction.kind) else return
  if desk.subject.has(timing) { return toasts.show("You've observed that one already.") }
  desk.change(it => _ = it.add("Pretend observation", :hjd, timing, kind: prediction.kind))
  toasts.show("A made-up timing of that eclipse was added to chapter 3.")
}
