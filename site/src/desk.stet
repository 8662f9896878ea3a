// The page's state: the saved shelf, the star that's open, and what's been worked out about it.
import json
import storage
import extra/undo
import ./analysis/study
import ./analysis/verdict
import ./first_edition/old_saves
import ./notebook/shelf { Shelf }
import ./notebook/star { Kind, Measure, Star }
import ./working/clock { TimeScale }

pub type Form = timings | readings

// What's been typed into a form, but not yet added to the star. Only readings use the last two.
pub data Typed {
  text: Text = "",
  scale: TimeScale? = none,
  kind: Kind = :primary,
  name: Text = "",
  measure: Measure = :magnitude,
}

// These are by the volume's id, and last until the page is closed or reloaded.
var half_filled = Map<(Int, Form), Typed>()

var history = undo.History<Shelf>.new(max_steps: 100)

live saved = storage.slot(
  "shelf",
  shelf.with_lessons(),
  from_text: read_shelf,
  on.outside_change: @history.clear(),
)

live last_opened = storage.slot("last-opened", 0)

// This isn't the slot itself, so that two tabs can show two stars.
var open_id = @last_opened.value

pub live volumes = @saved.value.volumes
pub live volume = @volumes[@saved.value.position_of(@open_id)]
pub live subject = @volume.star
pub live found = study.of(@subject)
pub live conclusion = verdict.reach(@found)
pub live is_unreadable = @saved.is_unreadable
pub live can_undo = @history.can_undo()
pub live can_redo = @history.can_redo()

fn read_shelf(text: Str) -> Shelf? {
  var stored = try json.try_decode<Shelf>(text)
  for edit it in stored.volumes { it.star = old_saves.up_to_date(it.star) }
  stored
}

pub fn open(id: Int) {
  @open_id = id
  @last_opened.set(id)
}

// Changes the open star, as one step that can be undone.
pub fn change(make_change: fn(edit Star)) {
  var changed = copy @saved.value
  position = changed.position_of(@open_id)
  make_change(edit changed.volumes[position].star)
  save(changed)
}

pub fn add(new_star: Star) {
  var changed = copy @saved.value
  id = changed.add(new_star)
  save(changed)

  // A star that was deleted may have had this id.
  @half_filled.retain((place, _) => place.0 != id)
  open(id)
}

pub fn typed_in(form: Form) -> Typed { @half_filled.get((@volume.id, form)) else Typed {} }

pub fn keep_typed(form: Form, typed: Typed) { @half_filled[(@volume.id, form)] = typed }

pub fn discard(id: Int) {
  var changed = copy @saved.value
  changed.discard(id)
  save(changed)
}

fn save(changed: Shelf) {
  if changed == @saved.value { return }
  @history.record(@saved.value)
  @saved.set(changed)
}

pub fn step_back() {
  var state = copy @saved.value
  if @history.undo(edit state) { restore(state) }
}

pub fn step_forward() {
  var state = copy @saved.value
  if @history.redo(edit state) { restore(state) }
}

// This opens the star that changes, so that nothing is undone out of sight.
fn restore(state: Shelf) {
  if state.volumes.first_where(it => not @volumes.has(it)) is some(changed) { open(changed.id) }
  @saved.set(state)
}
