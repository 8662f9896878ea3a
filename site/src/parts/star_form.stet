import widgets/dialog
import ../notebook/draft { Draft }
import ../notebook/star { Catalog }
import ../working/clock { TimeScale }

pub view StarForm(title: Str, start: Draft, on.save: (Text, Catalog), on.close) {
  var typed = start
  var complaint = ""

  fn submit() {
    entry = @typed.read() catch e {
      @complaint = e.reason
      return
    }

    on.save(entry)
    on.close()
  }

  <dialog.AlertDialog aria-label={title} on.close={on.close()}>
    <form on.submit={submit()}>
      <h2>{title}</h2>
      <label>"Name" <input placeholder="Algol" value={edit @typed.name}/></label>
      <div class="pair">
        <label>
          "Right ascension (J2000)"
          <input placeholder="03 08 10.1" value={edit @typed.right_ascension}/>
        </label>
        <label>
          "Declination (J2000)" <input placeholder="+40 57 20" value={edit @typed.declination}/>
        </label>
        <label>
          "Epoch of one eclipse" <input placeholder="2445641.5135" value={edit @typed.epoch}/>
        </label>
        <label>
          "The epoch's clock" <ClockChoice scale={edit @typed.epoch_scale} blank="Choose one"/>
        </label>
        <label>"Period in days" <input placeholder="2.867304" value={edit @typed.period}/></label>
        <label>
          "Its uncertainty in days"
          <input placeholder="5 in its last digit" value={edit @typed.period_error}/>
        </label>
      </div>
      <p class="muted">"The epoch has to be that of a primary eclipse."</p>
      if not @complaint.is_empty() { <p role="alert" class="alert danger">{@complaint}</p> }
      <footer>
        <button type="button" on.click={on.close()}>"Cancel"</button>
        <button class="primary">"Save"</button>
      </footer>
    </form>
  </dialog.AlertDialog>
}

pub view ClockChoice(edit scale: TimeScale?, blank: Str) {
  <select value={edit @scale}>
    <option value="">{blank}</option>
    for choice in TimeScale.all {
      <option value={choice.name}>"{choice.label}, {choice.meaning}"</option>
    }
  </select>
}
