// The choice between holding the secondary's phase and fitting it, and what's shown of each.
import ../analysis/shift { Shift }
import ../desk
import ../parts/working { Value }

table Treatment | label: Str {
  held          | "Hold it as entered"
  fitted        | "Fit it"
}

pub view PhaseChoice() {
  live treatment = if desk.subject.fits_phase { Treatment.fitted } else { :held }

  <div class="controls">
    <label>
      "The secondary's phase"
      <select value={@treatment} on.change={desk.change(it => it.fits_phase = value == :fitted)}>
        for choice in Treatment.all { <option value={choice.name}>{choice.label}</option> }
      </select>
    </label>
    <p class="muted">
      "An eccentric orbit displaces the secondaries, which can pass for a changing period. Fitting "
      "the phase gives them all one shift."
    </p>
  </div>
}

// For the chapters whose results would have gone by a fitted phase.
pub view PhaseHeld() {
  if desk.subject.fits_phase and not shift.can_be_fitted(desk.found.adopted.used_rows()) {
    <p class="caution">
      "The phase is held at "<Value of={desk.found.ephemeris.phase}/>
      ". Fitting it needs two different eclipses of each kind in use."
    </p>
  }
}

pub view ShiftFacts(of: Shift?) {
  if of is some(found) {
    <dt>"Shift"</dt><dd><Value of={found.minutes} error={found.minutes_error}/></dd>
    <dt>"Phase"</dt><dd><Value of={found.phase} error={found.phase_error}/></dd>
  }
}

pub view FitButton() {
  <button class="primary" on.click={desk.change(it => it.fits_phase = true)}>
    "Fit the phase"
  </button>
}
