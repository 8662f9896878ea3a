// A gap's measured length, as a bell curve over the counts that it might be.
import ../analysis/cycles { Gap }
import ../analysis/eclipses { Ephemeris }
import ../notebook/star { Letter }
import ../working/quantity { whole }
import ./axes { Axis, Frame }
import ./plot { Trace }

// `kept` has each rival's whole cycles for this gap.
pub view Ruler(gap: Gap, kept: [(Letter, Int)], ephemeris: Ephemeris) {
  nearest = gap.nearest.count()
  middle = gap.nearest.number + gap.fraction
  frame = Frame {
    x: Axis { start: middle - 2.5, end: middle + 2.5 },
    y: Axis { start: 0.0, end: 1.25 },
  }

  bell = Axis { start: -4.0, end: 4.0 }.samples(80)
    .map(z => (gap.span.number + z * gap.spread.number, (-z * z / 2.0).exp()))

  <svg class="ruler" role="img" aria-label="The gap's length among the nearest counts">
    <Trace frame={frame} points={bell} class="band steady"/>
    <Trace frame={frame} points={bell} class="bell"/>
    <line x1="0" x2="100%" y1="100%" y2="100%"/>
    for count in max(gap.ends.fewest(), nearest - 2)..=nearest + 2 {
      x = frame.across(F64(count) + gap.fraction)
      <line x1="{x}%" x2="{x}%" y1="20" y2="100%"/>
      <text class="x-tick" x="{x}%" y="100%" dy="16">
        {gap.counted_as(whole("", count, ""), ephemeris).numeral}
      </text>
      <text class="letters" x="{x}%" y="13">
        {kept.filter(it => it.1 == count).map(it => it.0.label).join(" ")}
      </text>
    }
  </svg>
}
