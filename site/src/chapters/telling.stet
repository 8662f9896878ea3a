// The part of chapter 6 that says which eclipses would best tell the rival counts apart.
import ../analysis/forecast { Occasion, Prediction }
import ../desk
import ../figures/axes { Frame }
import ../figures/plot { Dot, Figure, Plot, Trace }
import ../notebook/star { Kind }
import ../parts/contents { Link }
import ../parts/counts { UseCount }
import ../parts/working { Value }
import ../sky/dates
import ./schedule { Schedule, When }

const most_listed = 5

pub view Telling(all: [Occasion]) {
  if desk.found.solutions.size > 1 {
    <h2>"Telling the rivals apart"</h2>
    if forecast.contenders(desk.found) is [winner] {
      <p class="ruling">
        "Of the counts that you've kept, only {winner.label} is still in the running. "
        if winner != desk.found.adopted.letter {
          <UseCount class="primary" letter={winner}/>
        } else {
          <Link to={:cycles}>"See how each one fits."</Link>
        }
      </p>
    } else if desk.found.rules_out(desk.found.adopted) {
      <p class="ruling">
        "The times here are by count {desk.found.adopted.letter.label}, which is ruled out. Use "
        "one that's still in the running to see which eclipses would tell them apart."
      </p>
      <div class="row">
        for letter in forecast.contenders(desk.found) {
          <UseCount class="primary" letter={letter}/>
        }
      </div>
    } else {
      <Advice all={all}/>
    }
  }
}

view Advice(all: [Occasion]) {
  live ranked = forecast.most_telling(all)
  live best = @ranked[..min(most_listed, @ranked.size)]
  live is_one_sided = @best.any(it => not it.suits_all)

  <p class="ruling">
    if @is_one_sided { "None of these eclipses is dark and high by every count. " }
    if forecast.first_decisive(all) is some(occasion) and occasion.contrast is some(contrast) {
      if occasion.suits_all {
        <SureLook occasion={occasion}/>
      } else {
        <OneSidedLook watchable={occasion.watchable} kind={occasion.adopted.kind}/>
      }
      " Even the rivals that are hardest to tell apart differ then by "
      <Value of={contrast.minutes}/>
      ", or "
      <Value of={contrast.strength}/>"."
    } else {
      "No eclipse that you can watch in this stretch would settle it. Try looking further ahead."
    }
  </p>
  <Power all={all} best={@best} is_one_sided={@is_one_sided}/>
  if @is_one_sided {
    <p>
      "For each of these, look at the time of a count that's in the running and is dark and high. "
      "That can only confirm it or rule it out."
    </p>
  }
  if not @best.is_empty() {
    <div class="best"><Schedule label="The most telling eclipses" occasions={@best}/></div>
  }
}

view SureLook(occasion: Occasion) {
  "The first eclipse that would settle it is at "<When prediction={occasion.adopted}/>
  ", and is a {occasion.adopted.kind.name}."
  for rival in occasion.watchable if rival.letter != occasion.adopted.letter key rival.letter {
    " By count {rival.letter.label} it comes at "<When prediction={rival}/>"."
  }
}

view OneSidedLook(watchable: [Prediction], kind: Kind) {
  names = watchable.map(it => it.letter.label).join(" or ")

  "The first that's worth watching is a {kind.name}, and comes "
  for i, prediction in watchable key prediction.letter {
    if i > 0 { ", or " }
    "by count {prediction.letter.label} at "<When prediction={prediction}/>
    if prediction.sky is some(sky) { ", with the Sun at "<Value of={sky.sun_altitude}/> }
  }
  ". Looking can only confirm {names} or rule {if watchable.size == 1 { "it" } else { "them" }} out."
}

view Power(all: [Occasion], best: [Occasion], is_one_sided: Bool) {
  dark_by = if is_one_sided { "at least one count" } else { "every count that's in the running" }
  start = all.first()?.adopted.on_earth.number else return
  points = all.map(it => (it.adopted.on_earth.number - start, it.power()))
  frame = Frame {
    x: axes.around(points.map(it => it.0), 1.0),
    y: axes.around([0.0, forecast.decisive] + points.map(it => it.1), 1.0),
  }

  <Figure
    number="6"
    class="short"
    caption="""
      How clearly each coming eclipse would tell the rivals apart. Any above the dashed line would
      settle it. The dots are the best ones, which are listed below. If you've given your site,
      they're in a dark sky by {dark_by}.
      """
  >
    <Plot
      frame={frame}
      x_label="Days from the eclipse of {dates.day_text(start)} UTC"
      y_label="Standard deviations apart"
    >
      <Trace
        frame={frame}
        points={[(frame.x.start, forecast.decisive), (frame.x.end, forecast.decisive)]}
        class="fit steady"
      />
      <Trace frame={frame} points={points} class="changing"/>
      for i, occasion in best key i {
        <Dot
          frame={frame}
          x={occasion.adopted.on_earth.number - start}
          y={occasion.power()}
          is_diamond={occasion.adopted.kind == :secondary}
          data-rank="{i + 1}"
        />
      }
    </Plot>
  </Figure>
}
