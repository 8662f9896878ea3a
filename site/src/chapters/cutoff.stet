// The date before which timings are excluded, and what's said while it leaves any out.
import time
import ../analysis/recent
import ../desk

pub view CutoffForm() {
  live stored = desk.subject.cutoff?.day
  var typed: time.Date? = @stored

  task follow {
    restart on @stored

    @typed = @stored
  }

  fn exclude() {
    day = @typed else return
    desk.change(it => recent.exclude_before(edit it, day, desk.found.adopted.rows))
  }

  <form class="controls" on.submit={exclude()}>
    <label>"Exclude timings before" <input type="date" value={edit @typed}/></label>
    <div class="row">
      <button>"Exclude"</button>
      <button
        type="button"
        disabled={@stored is none}
        on.click={desk.change(it => it.restore_earlier())}
      >
        "Restore earlier timings"
      </button>
    </div>
  </form>
}

// For the chapters whose results would otherwise seem to speak of the whole record.
pub view LeftOut() {
  live count = recent.left_out(desk.subject, desk.found.adopted.rows)

  if @count > 0 and desk.subject.cutoff is some(cutoff) {
    <p class="caution cutoff">
      "The cutoff at {cutoff.day} UTC leaves out "
      "{@count.with_noun("earlier timing", "earlier timings")}, so these results don't speak for "
      "the whole record."
    </p>
  }
}
