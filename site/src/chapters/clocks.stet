// Chapter 3: every timing, and how it's brought onto the Sun's clock.
import fields
import icons { Icon }
import extra/data_table { column }
import widgets/toasts
import ../analysis/eclipses { Eclipse }
import ../desk
import ../figures/orbit { Orbit, YearlySwing }
import ../figures/plot { Figure }
import ../notebook/adding
import ../notebook/pasted_timings
import ../notebook/star { Kind }
import ../notebook/timing_fields
import ../parts/contents { Heading }
import ../parts/observations { Dated, UseBox }
import ../parts/paste_box { PasteBox }
import ../parts/working { Value }
import ../sky/correction
import ../sky/dates
import ../working/clock { TimeScale }

pub view ClocksChapter() {
  live all = desk.found.adopted.rows.map(it => it.eclipse)

  <Heading of={:clocks}>
    "As the Earth circles the Sun, it meets the star's light up to eight minutes early or late. So "
    "each time is moved to when the light passed the Sun. A time that has been moved already is "
    "left alone, and its clock says whether it has."
  </Heading>
  if (@all.last_where(it => it.scale == :jd) else @all.last()) is some(eclipse) {
    <Example eclipse={eclipse}/>
  }
  <h2>"The timings"</h2>
  <Timings all={@all}/>
  <h2>"Add earlier timings"</h2>
  <p>
    "Give each line a time of mid-eclipse, and then, if you have them, its uncertainty in days, a "
    "mark for its kind and a label. The marks are I, Min I, p, pri or primary, and II, Min II, s, "
    "sec or secondary. A line with no mark is of the kind that you choose, and one with no "
    "uncertainty is given {timing_fields.assumed_error} d."
  </p>
  <TimingsForm/>
}

view Example(eclipse: Eclipse) {
  direction = desk.found.ephemeris.direction

  <div class="side-by-side">
    <Figure
      number="3.1"
      caption="""
        The orbit on {dates.day_text(eclipse.seen.number)} UTC, from above. The red bar is the extra
        way that the light has to go.
        """
    >
      <Orbit date={eclipse.seen} star={direction}/>
    </Figure>
    <Figure
      number="3.2"
      class="short"
      caption="The swing is smaller for a star that's far from the plane of the orbit."
    >
      <YearlySwing date={eclipse.seen} star={direction}/>
    </Figure>
  </div>
  if correction.light_time_in(eclipse.at_sun) is some(light_time) {
    <p class="exercise">
      <strong>"Worked example. "</strong>
      "The eclipse was seen at "
      <Value of={eclipse.seen}/>
      ". Adding "
      <Value of={light_time}/>" of light travel time gives "<Value of={eclipse.at_sun}/>"."
    </p>
  }
}

data Entry is fields.Fields { position: Int, id: Int, date: Moment }

const columns = [
  column("date", "Date (UTC)"),
  column("seen", "As observed", has_data: false),
  column("light", "Light time", numeric: true, has_data: false),
  column("sun", "At the Sun", has_data: false),
  column("kind", "Kind", has_data: false),
  column("use", "Use", has_data: false),
]

view Timings(all: [Eclipse]) {
  live entries = List.filled_by(all.size, i => Entry {
    position: i,
    id: all[i].id,
    date: dates.to_moment(all[i].at_sun.number),
  })

  live table = data_table.table(@entries, it => "{it.id}", columns, default_sort: "-date")

  <data_table.Table
    table={@table}
    label="Timings"
    empty="There are no timings yet. Paste some below."
  >
    view cell(entry, field) {
      eclipse = all.get(entry.position) else return
      match field {
        "date" => <Dated eclipse={eclipse}/>
        "seen" => <span class="spread">
          <Value of={eclipse.seen} shows_unit={false}/><Relabel eclipse={eclipse}/>
        </span>
        "light" => if correction.light_time_in(eclipse.at_sun) is some(added) {
          <Value of={added}/>
        } else {
          <span class="muted">"already in"</span>
        }
        "sun" => <Value of={eclipse.at_sun}/>
        "kind" => <KindChoice eclipse={eclipse}/>
        else => <span class="spread">
          <UseBox eclipse={eclipse}/>
          <button
            class="ghost icon small"
            aria-label="Remove {eclipse.seen.printed()}"
            on.click={observations.remove(eclipse.id)}
          >
            <Icon name={icons.x}/>
          </button>
        </span>
      }
    }
  </data_table.Table>
  <data_table.Footer table={@table}/>
}

view Relabel(eclipse: Eclipse) {
  <select
    class="clock clock-{eclipse.scale.name}"
    aria-label="Clock of {eclipse.seen.numeral}"
    value={eclipse.scale}
    on.change={desk.change(it => it.relabel(eclipse.id, value))}
  >
    for scale in TimeScale.all { <option value={scale.name}>{scale.label}</option> }
  </select>
}

view KindChoice(eclipse: Eclipse) {
  <select
    class="kind"
    aria-label="Kind of {eclipse.seen.printed()}"
    value={eclipse.kind}
    on.change={if value != eclipse.kind { desk.change(it => it.switch_kind(eclipse.id)) }}
  >
    for kind in Kind.all { <option value={kind.name}>{kind.label}</option> }
  </select>
}

const example = """
  HJD 2451204.4132  0.0005  Archive
  BJD 2458512.49102  0.0002  II  Satellite
  Geocentric 2026-12-28 02:14:05  0.001  My notebook
  """

fn kinds_text(pasted: pasted_timings.Timings) -> Text {
  Kind.all
    .map(kind => pasted.found.count(it => it.kind == kind).with_noun(kind.name, kind.plural))
    .join(" and ")
}

view TimingsForm() {
  var typed = desk.typed_in(:timings)
  live pasted = pasted_timings.read(@typed.text, @typed.scale, unmarked: @typed.kind)
  live assumed = @pasted.found.count(it => it.timing.is_error_assumed)

  task remember {
    restart on @typed

    desk.keep_typed(:timings, @typed)
  }

  fn add() {
    timings = @pasted
    var repeats = 0
    desk.change(subject => repeats = adding.add_timings(edit subject, timings.found))
    skipped = if repeats > 0 { ", and skipped {repeats} that you had already" } else { "" }
    toasts.show("Added {(timings.found.size - repeats).with_noun("timing", "timings")}{skipped}.")

    // A line that can't be read stays to be mended. Otherwise the next paste may be on another
    // clock.
    if timings.problems.is_empty() { @typed = desk.Typed {} }
  }

  <form on.submit={add()}>
    <PasteBox
      label="Timings to add"
      sample={example}
      text={edit @typed.text}
      scale={edit @typed.scale}
      kind={edit @typed.kind}
      problems={@pasted.problems}
    />
    if @assumed > 0 {
      <p class="assumed">
        "{@assumed.with_noun("timing", "timings")} with no uncertainty will get "
        "{timing_fields.assumed_error} d."
      </p>
    }
    <div class="row">
      <button class="primary" disabled={@pasted.found.is_empty()}>
        {paste_box.button_text(@pasted.found.size, "timing", @pasted.problems)}
      </button>
      for scale in TimeScale.all {
        count = @pasted.found.count(it => it.scale == scale)
        if count > 0 {
          <span class="badge">"{count} on {scale.label}, {scale.meaning}"</span>
        }
      }
      if not @pasted.found.is_empty() { <span class="kinds">{kinds_text(@pasted)}</span> }
    </div>
  </form>
}
