// Chapter 1: where the star is, and the ephemeris that everything is compared with.
import browser
import icons { Icon }
import json
import uploads
import widgets/dialog
import widgets/toasts
import ../analysis/cycles
import ../desk
import ../figures/plot { Figure }
import ../first_edition/old_saves
import ../notebook/draft
import ../notebook/star { Star }
import ../parts/contents { Heading }
import ../parts/star_form { StarForm }
import ../parts/working { Value }
import ../working/quantity { whole, work }

pub view CatalogChapter() {
  var is_editing = false
  live entry = draft.of(desk.subject)

  <Heading of={:star}>
    "An ephemeris is a promise that primary eclipse number "
    <var>"E"</var>
    " will come at "
    <var>"T₀ + P₀ × E"</var>
    ". Start with the one that you planned your night by. The chapters that follow put it to the "
    "test."
  </Heading>
  <section class="card stack">
    <h3>{desk.subject.name}</h3>
    <dl class="facts">
      <dt>"Position (J2000)"</dt><dd>"RA {@entry.right_ascension}, Dec {@entry.declination}"</dd>
      <dt>"Starting epoch, T₀"</dt><dd><Value of={desk.found.ephemeris.epoch}/></dd>
      <dt>"Starting period, P₀"</dt>
      <dd><Value of={desk.found.ephemeris.period} error={desk.found.ephemeris.period_error}/></dd>
    </dl>
    <div><button class="primary" on.click={@is_editing = true}>"Edit this entry"</button></div>
  </section>
  <PhaseForm/>
  <Figure
    number="1"
    caption="""
      Once in each orbit, the dimmer star hides the brighter. These are the first three primary
      eclipses that the starting ephemeris calls for.
      """
  >
    <div class="eclipses">
      for cycle in 0..3 { <Promised cycle={cycle}/> }
    </div>
  </Figure>
  <Keeping/>
  if @is_editing {
    <StarForm
      title="Edit the entry"
      start={@entry}
      on.save={desk.change(it => (it.name, it.catalog) = value)}
      on.close={@is_editing = false}
    />
  }
}

// This is apart from the entry's form, which would round the position as it saved the phase.
view PhaseForm() {
  live phase = desk.found.ephemeris.phase.numeral
  var typed = @phase
  var is_refused = false

  task follow {
    restart on @phase

    (@typed, @is_refused) = (@phase, false)
  }

  fn submit() {
    entered = draft.read_phase(@typed)
    @is_refused = entered is none
    if entered is some(new) { desk.change(it => it.catalog.phase = new) }
  }

  <form class="card stack phase" on.submit={submit()}>
    <p>
      "The epoch is a primary's, and each secondary eclipse follows a primary by "
      <Value of={desk.found.ephemeris.phase}/>
      " of a period. That's its phase, which is 0.5 if the orbit is a circle."
    </p>
    <div class="controls">
      <label>"Secondary's phase" <input placeholder="0.5" value={edit @typed}/></label>
      <div><button>"Set the phase"</button></div>
    </div>
    if @is_refused {
      <p role="alert" class="alert danger">"Give a phase from 0.05 to 0.95."</p>
    }
  </form>
}

view Promised(cycle: Int) {
  ephemeris = desk.found.ephemeris
  number = whole("Cycle number", cycle, "The eclipse at the epoch is number 0.")

  <div>
    <svg viewBox="0 0 200 104" aria-hidden="true">
      <circle class="bright" cx="22" cy="22" r="13"/><circle class="dim" cx="52" cy="22" r="11"/>
      <circle class="bright" cx="100" cy="22" r="13"/><circle class="dim" cx="100" cy="26" r="11"/>
      <circle class="bright" cx="178" cy="22" r="13"/><circle class="dim" cx="148" cy="22" r="11"/>
      <path d="M0 54 H72 C88 54 92 98 100 98 S112 54 128 54 H200"/>
    </svg>
    <p><var>"E"</var>" = {cycle}"</p>
    <Value of={work(cycles.calculated, [number, ephemeris.epoch, ephemeris.period])}/>
  </div>
}

action open_file(file: File) {
  queue if running

  text = await Files.read_text(file)
  if json.try_decode<Star>(text else "") is some(subject) and subject.has_distinct_ids() {
    desk.add(old_saves.up_to_date(subject))
  } else {
    toasts.show("That file isn't a star that was saved from this workbench.", kind: :error)
  }
}

action discard() {
  skip if running

  (id, verb) = (desk.volume.id, if desk.volume.lesson is none { "Delete" } else { "Reset" })
  detail = "Your work on it goes. Undo can bring that back until you leave the page."
  if await dialog.confirm(
    "{verb} {desk.subject.name}?",
    detail: detail,
    accept: verb,
    is_destructive: true,
  ) {
    desk.discard(id)
  }
}

view Keeping() {
  <h2>"Keeping your work"</h2>
  <p>
    "Everything is saved in this browser as you go, and is never sent anywhere. Save a file to "
    "keep a copy, or to let a friend check your working."
  </p>
  <div class="row">
    <button
      on.click={Files.download(File([json.encode(desk.subject)], "{desk.subject.name}.json"))}
    >
      <Icon name={icons.download}/>"Save to a file"
    </button>
    <uploads.FileButton accept=".json" on.files={for file in value { open_file(file) }}>
      <Icon name={icons.folder_open}/>"Open a file"
    </uploads.FileButton>
    <button class="ghost end" on.click={discard()}>
      if desk.volume.lesson is none { "Delete this star" } else { "Reset this teaching star" }
    </button>
  </div>
}
