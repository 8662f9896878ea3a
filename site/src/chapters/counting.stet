// Chapter 4: how many eclipses went by unseen, and how sure that is.
import fields
import extra/data_table { column }
import ../analysis/cycles { Gap }
import ../analysis/doubt { Standing }
import ../desk
import ../figures/plot { Figure }
import ../figures/ruler { Ruler }
import ../parts/contents { Heading }
import ../parts/counts { EpochDoubt }
import ../parts/working { Value }
import ../sky/dates
import ./rivals { Rivals }

const most_figures = 3

data Entry is fields.Fields { position: Int, from: Moment, span: F64, standing: Standing }

live entries = List.filled_by(desk.found.gaps.size, position => Entry {
  position,
  from: dates.to_moment(desk.found.gaps[position].from),
  span: desk.found.gaps[position].span.number,
  standing: desk.found.doubts.standings[position],
})

pub view CountingChapter() {
  live worst = @entries.sorted_by(it => (-Int(it.standing), -it.span))

  <Heading of={:cycles}>
    "Between two timings lies a whole number of cycles, give or take the phase if just one is a "
    "secondary. Dividing by the period finds it, unless the gap is so long that the period's "
    "uncertainty adds up to much of a cycle. Then two counts can both look right, and each gives "
    "its own period."
  </Heading>
  <EpochDoubt/>

  // If every gap is firm, the longest serves as the example.
  for i, entry in @worst
      if i == 0 or (i < most_figures and entry.standing != :firm)
      key entry.position {
    <GapFigure number={i + 1} entry={entry}/>
  }
  <h2>"Rival counts"</h2>
  <p>
    "Slipping a gap of the count in use makes a rival. A wrong count tilts each season's timings, "
    "and so fits worse."
  </p>
  <Rivals/>
  <h2>"Every gap"</h2>
  <Gaps/>
}

fn explanation(standing: Standing) -> Str {
  match standing {
    :firm => """
      The bell shows where the starting period puts this gap. Only one count is near it.
      """
    :confirmed => """
      The starting period alone doesn't settle this gap, but the other counts that it allows fit the
      timings far worse.
      """
    :doubtful => """
      The bell shows where the starting period puts this gap. Neither that nor the timings can
      single out the count in use.
      """
    :off_beat => """
      This gap is far from any count that its ends allow. One end may be the other kind of eclipse
      or a slip of the pen, or the phase or the starting period may be off.
      """
  }
}

view GapFigure(number: Int, entry: Entry) {
  gap = desk.found.gaps.get(entry.position) else return

  <Figure number="4.{number}" caption={explanation(entry.standing)}>
    <div class="row"><h3>{span_text(gap)}</h3><Badge standing={entry.standing}/></div>
    <Ruler
      gap={gap}
      kept={desk.found.solutions.map(it => (it.letter, it.counts[entry.position].count()))}
      ephemeris={desk.found.ephemeris}
    />
    <div class="picked">
      <span>
        "Measured as "
        <Value of={gap.span} error={gap.spread}/>
        ", and counted as "
        <Counted position={entry.position}/>"."
      </span>
      <span class="row">
        <SlipButton position={entry.position} by={-1}>"Try one fewer"</SlipButton>
        <SlipButton position={entry.position} by={1}>"Try one more"</SlipButton>
      </span>
    </div>
    <KindOffers position={entry.position}/>
  </Figure>
}

view Counted(position: Int) {
  gap = desk.found.gaps.get(position) else return
  count = gap.counted_as(desk.found.adopted.counts[position], desk.found.ephemeris)

  <Value of={count} shows_unit={false}/>
}

view KindOffers(position: Int) {
  if position >= desk.found.gaps.size { return }

  ends = desk.found.ends_to_switch(position)

  if not ends.is_empty() {
    <div class="row offers">
      for end in ends key end.id {
        <button class="small" on.click={desk.change(it => it.switch_kind(end.id))}>
          "Make {end.seen.printed()} a {end.kind.other().name}"
        </button>
      }
    </div>
  }
}

fn span_text(gap: Gap) -> Text { "{dates.day_text(gap.from)} to {dates.day_text(gap.to)} UTC" }

view Badge(standing: Standing) {
  <span
    class="badge"
    class.warning={not standing.is_trusted}
    class.success={standing == :confirmed}
  >
    {standing.label}
  </span>
}

fn slip(position: Int, cycles: Int) {
  var counts = desk.found.adopted.whole_counts()
  counts[position] += cycles
  rivals.keep(counts)
}

view SlipButton(position: Int, by: Int, children: view(), ...button) {
  gap = desk.found.gaps.get(position) else return
  is_possible =
    gap.from < gap.to and desk.found.adopted.counts[position].count() + by >= gap.ends.fewest()
  <button class="small" disabled={not is_possible} on.click={slip(position, by)} ...>
    children()
  </button>
}

const columns = [
  column("from", "Gap"),
  column("span", "Cycles measured"),
  column("count", "Counted", numeric: true, has_data: false),
  column("standing", "Standing"),
  column("ends", "Ends", has_data: false),
  column("slip", "Slip", has_data: false),
]

view Gaps() {
  live table = data_table.table(@entries, it => "{it.position}", columns, default_sort: "-standing")

  <data_table.Table table={@table} label="Gaps" empty="It takes two timings to make a gap.">
    view cell(entry, field) {
      gap = desk.found.gaps.get(entry.position) else return
      match field {
        "from" => "{span_text(gap)}"
        "span" => <Value of={gap.span} error={gap.spread} shows_unit={false}/>
        "count" => <Counted position={entry.position}/>
        "standing" => <Badge standing={entry.standing}/>
        "ends" => <div>
          "{gap.ends.from.label} to {gap.ends.to.name}"<KindOffers position={entry.position}/>
        </div>
        else => <span>
          <SlipButton
            position={entry.position}
            by={-1}
            aria-label="One fewer from {span_text(gap)}"
          >
            "−1"
          </SlipButton>
          " "
          <SlipButton position={entry.position} by={1} aria-label="One more from {span_text(gap)}">
            "+1"
          </SlipButton>
        </span>
      }
    }
  </data_table.Table>
  <data_table.Footer table={@table}/>
}
