// Chapter 6: when to look next, and which eclipse would settle a doubtful count.
import locale
import storage
import time
import ../analysis/forecast { Model, Outlook, Prediction, Shown }
import ../analysis/verdict
import ../desk
import ../parts/contents { Heading, Link }
import ../parts/counts { CountDoubt }
import ../parts/working { Opens, Value }
import ../sky/dates { Written }
import ../sky/horizon { Latitude, Longitude, Site }
import ./cutoff { LeftOut }
import ./phase { FitButton, PhaseHeld }
import ./schedule { Schedule, When }
import ./telling { Telling }

table Span | label: Str | days: F64 {
  month    | "30 days"  | 30.0
  season   | "90 days"  | 90.0
  year     | "A year"   | 365.0
}

live latitude = storage.slot<Latitude?>("latitude", none)
live longitude = storage.slot<Longitude?>("longitude", none)
live site = site_at(@latitude.value, @longitude.value)

fn site_at(north: Latitude?, east: Longitude?) -> Site? {
  Site { latitude: try north, longitude: try east }
}

pub view ComingChapter() {
  var now = Clock.now()
  var from: time.Date? = none
  var span = Span.season
  var shown = Shown.primaries
  var chosen: Model? = none

  live model = @chosen else desk.conclusion.model()
  live start = Written.of(:calendar(@from?.start_of_day() else @now))
  live outlook = @start.map(it => Outlook {
    start: dates.julian_date(it),
    days: @span.days,
    model: @model,
    site: @site,
    shown: @shown,
  })

  live all = @outlook.map(it => forecast.occasions(desk.found, it)) else []
  live candidates = @outlook.map(it => forecast.candidates(@all, desk.found, it)) else []

  task keep_time {
    loop {
      await sleep(10m)
      @now = Clock.now()
    }
  }

  <Heading of={:coming}>
    "A fitted period is a forecast. These times have the light travel time taken back out, so "
    "they're what your own clock will read. Each carries the uncertainty of the fit that it came "
    "from."
  </Heading>
  <LeftOut/>
  <CountDoubt/>
  <PhaseHeld/>
  if verdict.rejects(desk.conclusion, @model) {
    <p class="caution">
      if desk.conclusion is :displaced(_) {
        "The secondary eclipses are displaced, and their phase is held. "
      }
      "A {@model.name} period doesn't account for these timings, so its predictions may be out by "
      "far more than their uncertainties. "
      <Link to={:verdict}>"See the verdict."</Link>
    </p>
  }
  if desk.conclusion is :displaced(_) { <div><FitButton/></div> }
  <div class="controls outlook">
    <label>
      "Predict with"
      <select value={@model} on.change={@chosen = value}>
        for choice in Model.all { <option value={choice.name}>{choice.label}</option> }
      </select>
    </label>
    <label>
      "Show"
      <select value={edit @shown}>
        for choice in Shown.all { <option value={choice.name}>{choice.label}</option> }
      </select>
    </label>
    <label>"From (UTC), if not now" <input type="date" value={edit @from}/></label>
    <label>
      "Look ahead"
      <select value={edit @span}>
        for choice in Span.all { <option value={choice.name}>{choice.label}</option> }
      </select>
    </label>
    <label>
      "Your latitude, °N"
      <input placeholder="Optional" value={@latitude.value} on.change={@latitude.set(value)}/>
    </label>
    <label>
      "Your longitude, °E"
      <input placeholder="Optional" value={@longitude.value} on.change={@longitude.set(value)}/>
    </label>
  </div>
  if @all.first() is some(first) {
    if @shown.has(:secondary) and not desk.found.adopted.is_phase_fitted() {
      <p>
        "Secondaries are put at phase "<Value of={desk.found.ephemeris.phase}/>
        ", and their uncertainties take that as exact."
      </p>
    }
    <Next prediction={first.adopted}/>
    <Telling all={@candidates}/>
    <h2>"The timetable"</h2>
    if @all.size == forecast.most_occasions {
      <p>"Only the first {@all.size} eclipses are considered."</p>
    }
    if @site is none {
      <p>"Give your latitude and longitude to see which of these fall in a dark sky."</p>
    }
    <Schedule label="Timetable" occasions={@all}/>
  } else if @start is none {
    <p class="empty">"Choose a date between the years 1700 and 2200."</p>
  } else {
    <p class="empty">
      "There's nothing to predict with. A steady period needs timings of two eclipses. A changing "
      "one needs three, far enough apart to reach this date."
    </p>
  }
}

view Next(prediction: Prediction) {
  moment = dates.to_moment(prediction.on_earth.number)

  <section class="card stack next">
    <h3>"The next {prediction.kind.name} eclipse"</h3>
    <p class="headline"><When prediction={prediction}/></p>
    <dl class="facts">
      <dt>"Local time"</dt>
      <dd>
        <Opens to={prediction.on_earth}>{locale.date_time(moment)}</Opens>" "
        <span class="clock">{locale.zone_name() else "this device's zone"}</span>
      </dd>
      <dt>"On Earth"</dt><dd><Value of={prediction.on_earth}/></dd>
      <dt>"At the Sun"</dt><dd><Value of={prediction.at_sun}/></dd>
    </dl>
    if prediction.is_lost(desk.found) {
      <p class="caution">
        "By then, the uncertainty is so much of a cycle that the eclipse could come at any time."
      </p>
    }
  </section>
}
