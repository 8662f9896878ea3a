// How much later the secondaries come than the entered phase says, by a fit that lets them.
import ../notebook/star { Kind }
import ../working/quantity { Quantity, Recipe, recipe, work }
import ./cycles { Row }

pub data Shift {
  days: Quantity,
  days_error: Quantity,
  minutes: Quantity,
  minutes_error: Quantity,
  phase: Quantity,
  phase_error: Quantity,
}

const minutes = recipe("Shift of the secondaries", "m(δ) = 1440 * δ", "min", :places(1))
const minutes_error = recipe("Uncertainty of the shift", "σₘ(σ) = 1440 * σ", "min", :figures(2))
const phase = recipe("Fitted phase", "φ₁(φ, δ, P) = φ + δ / P", "", :places(5))
const phase_error = recipe("Uncertainty of the phase", "σ₁(σ, P) = σ / P", "", :figures(2))

// It takes two different eclipses of each kind. With one, the shift would hide any mistake in it.
pub fn can_be_fitted(used: [Row]) -> Bool {
  claim result == (has_two(used, :primary) and has_two(used, :secondary))

  differ(used, :primary) and differ(used, :secondary)
}

fn differ(used: [Row], kind: Kind) -> Bool {
  claim result == has_two(used, kind)

  first = used.first_where(it => it.eclipse.kind == kind) else return false
  used.any(it => it.eclipse.kind == kind and it.orbit.count() != first.orbit.count())
}

spec fn has_two(used: [Row], kind: Kind) -> Bool {
  any a in used {
    any b in used {
      a.eclipse.kind == kind
        and b.eclipse.kind == kind
        and a.orbit.shown_count() != b.orbit.shown_count()
    }
  }
}

pub fn of(
  days: Quantity,
  days_error: Quantity,
  entered_phase: Quantity,
  period: Quantity,
) -> Shift {
  in_minutes = work(minutes_error, [days_error])
  in_phase = work(phase_error, [days_error, period])
  Shift {
    days,
    days_error,
    minutes: work(as_fine_as(in_minutes, minutes), [days]),
    minutes_error: in_minutes,
    phase: work(as_fine_as(in_phase, phase), [entered_phase, days, period]),
    phase_error: in_phase,
  }
}

// Adds places to a recipe if it needs them to reach the second figure of this uncertainty.
fn as_fine_as(error: Quantity, method: Recipe) -> Recipe {
  needed = (1.0 - error.number.log10().floor()).to_int_clamped(0, 13)
  if method.precision is :places(usual) and usual < needed {
    quantity.to_places(method, needed)
  } else {
    method
  }
}
