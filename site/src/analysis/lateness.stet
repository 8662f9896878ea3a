// Accounts for how late the latest eclipse was.
import ../working/quantity { Quantity, recipe, work }
import ./cycles { Row }
import ./eclipses { Ephemeris }
import ./forecast { Model }
import ./shift { Shift }
import ./study { Solution, Study }

// The latest eclipse's O−C, split into what a fitted model explains and what's left, in minutes.
// A secondary's fitted shift is kept apart from the drift, since it's no fault of the period.
pub data Lateness {
  row: Row,
  drift: Quantity,
  drift_error: Quantity,
  shift: Shift?,
  remainder: Quantity,
}

const drift = recipe(
  "Drift of the starting ephemeris",
  "d(T, C) = (T - C) * 1440",
  "min",
  :places(1),
  note: "How far the fitted period has run from the starting one by this cycle.",
)

const remainder = recipe("Lateness that's left over", "r(O, T) = (O - T) * 1440", "min", :places(1))

pub fn of(found: Study, model: Model = :steady) -> Lateness? {
  by_count(found.adopted, found.ephemeris, model)
}

pub fn by_count(solution: Solution, ephemeris: Ephemeris, model: Model) -> Lateness? {
  row = try solution.used_rows().last()
  (unshifted, drift_error) = try model.predict(solution, row.cycle, :primary)
  (fitted, _) = try model.predict(solution, row.cycle, row.eclipse.kind)
  expected = work(cycles.calculated, [row.cycle, ephemeris.epoch, ephemeris.period])
  Lateness {
    row,
    drift: work(drift, [unshifted, expected]),
    drift_error,
    shift: if row.eclipse.kind == :secondary { model.shift_in(solution) } else { none },
    remainder: work(remainder, [row.eclipse.at_sun, fitted]),
  }
}

pub proof fn excluded_rows_sway_no_lateness(a: Study, b: Study, model: Model) {
  require a.adopted.agrees_with(b.adopted), identical(a.ephemeris, b.ephemeris)

  claim if of(a, model) returns x and of(b, model) returns y { identical(x, y) }
}
