// The ways to show, exclude and remove one observation, which several chapters share.
import widgets/toasts
import ../analysis/eclipses { Eclipse }
import ../desk
import ../sky/dates

pub view Dated(eclipse: Eclipse) {
  <span class="dated" class.struck={eclipse.is_excluded}>
    {dates.day_text(eclipse.seen.number)}" "<small>{eclipse.label}</small>
  </span>
}

pub view UseBox(eclipse: Eclipse) {
  <input
    type="checkbox"
    aria-label="Use {eclipse.seen.printed()}"
    checked={not eclipse.is_excluded}
    on.change={desk.change(it => it.toggle(eclipse.id))}
  />
}

pub fn remove(id: Int) {
  desk.change(it => it.remove(id))
  toasts.show("Removed. Undo brings it back.")
}
