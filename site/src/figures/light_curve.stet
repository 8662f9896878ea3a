// One night's readings with their mirror image, and the mismatch between the two.
import ../analysis/eclipses { Night }
import ../analysis/mirror { Mirror }
import ../working/numerals
import ../working/quantity { Quantity }
import ./axes { Axis, Frame }
import ./plot { Dot, Plot, Trace, Upright }

// The slider moves the mirror by up to this share of the night, each way.
const slider_reach = 0.2

fn minutes_after(origin: Quantity, time: Quantity) -> F64 { (time.number - origin.number) * 1440.0 }

fn frame_for(night: Night, origin: Quantity) -> Frame {
  used = night.samples.filter(it => not it.is_excluded).map(it => it.brightness.number)
  excluded = night.samples.filter(it => it.is_excluded).map(it => it.brightness.number)
  y = axes.around_used(used, excluded, 1e-18 + 0.001 * night.samples[0].brightness.number.abs())
  Frame {
    x: axes.around(night.samples.map(it => minutes_after(origin, it.time)), 1.0),
    y: if night.measure == :magnitude { y.flipped() } else { y },
  }
}

pub view LightCurve(night: Night, on.pick: Int) {
  var slider = 0

  middle = if night.outcome is :timed(found) { some(found.best.axis) } else { none }
  wild = if night.outcome is :timed(found) { found.wild.map(it => it.position) } else { [] }
  origin = middle else night.samples.first()?.time else return
  frame = frame_for(night, origin)
  axis = F64(@slider) / 100.0 * slider_reach * (frame.x.end - frame.x.start)

  <div class="key dots">
    <span class="real">"Readings"</span>
    if middle is not none { <span class="reflected">"Mirror image"</span> }
  </div>
  <Plot
    frame={frame}
    x_label="Minutes from {origin.printed()}"
    y_label="Brightness in {night.measure.unit}"
    heights={night.samples.map(it => it.brightness.number)}
  >
    if middle is not none {
      <Upright frame={frame} x={axis} label="Mirror"/>
      <svg class="reflected">
        for sample in night.samples
            if not sample.is_excluded and not wild.has(sample.position)
            key sample.position {
          <Dot
            frame={frame}
            x={2.0 * axis - minutes_after(origin, sample.time)}
            y={sample.brightness.number}
            data-image="{sample.line}"
          />
        }
      </svg>
    }
    for sample in night.samples key sample.position {
      <Dot
        frame={frame}
        x={minutes_after(origin, sample.time)}
        y={sample.brightness.number}
        is_excluded={sample.is_excluded}
        class="pickable"
        data-line="{sample.line}"
        on.click={on.pick(sample.position)}
      />
    }
  </Plot>
  if middle is not none {
    <div class="picked">
      <label class="slider">
        "Slide the mirror" <input type="range" min="-100" max="100" value={edit @slider}/>
      </label>
      <output>
        if @slider == 0 {
          "At mid-eclipse"
        } else {
          "{numerals.with_places(axis.abs(), 1)} min too {if axis < 0.0 { "early" } else { "late" }}"
        }
      </output>
      <button class="small" disabled={@slider == 0} on.click={@slider = 0}>"Put it back"</button>
    </div>
  }
}

pub view Mismatches(found: Mirror) {
  (middle, parabola) = (found.best.axis, found.parabola)
  trials = [parabola.early, parabola.central, parabola.late].map(
    it => (minutes_after(middle, it.axis), it.mismatch.number)
  )
  frame = Frame {
    x: axes.around(trials.map(it => 1.2 * it.0), 0.01),
    y: axes.around([0.0] + trials.map(it => it.1), 1e-40),
  }

  (center, least) = trials[1]
  curve = frame.x.samples(40).map(
    x => (x, least + parabola.sharpness.number * (x * x - center * center) / (1440.0 * 1440.0))
  )

  <Plot frame={frame} x_label="Mirror's minutes from mid-eclipse" y_label="Mismatch, S">
    <Upright frame={frame} x={0.0} label="Mid-eclipse"/>
    <Trace frame={frame} points={curve}/>
    for i, (x, y) in trials key i { <Dot frame={frame} x={x} y={y} data-trial="{i}"/> }
  </Plot>
}
