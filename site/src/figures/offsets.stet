// Where timings and fitted periods fall on an O−C diagram.
import ../analysis/cycles { Row }
import ../analysis/eclipses { Ephemeris }
import ../analysis/forecast { Model }
import ../analysis/study { Solution }
import ../notebook/star { Kind }
import ../sky/dates
import ../working/quantity { Quantity, whole, work }
import ./axes { Axis, Frame }

const minutes_per_day = 1440.0
const curve_steps = 80

// What gives the C in O−C.
pub table Baseline | label: Str           | model: Model? {
  starting         | "Starting ephemeris" | none
  steady           | "Steady period"      | :steady
  changing         | "Changing period"    | :changing
}

// `error` is in minutes too.
pub data Spot { year: F64, minutes: F64, error: F64 }

pub fn spots(ephemeris: Ephemeris, solution: Solution, baseline: Baseline) -> List<(Row, Spot)> {
  solution.rows.map(row => {
    time = row.eclipse.at_sun.number
    minutes = (time - calculated(ephemeris, solution, baseline, row.cycle, row.eclipse.kind))
      * minutes_per_day
    (
      row,
      Spot { year: dates.year(time), minutes, error: row.eclipse.error.number * minutes_per_day },
    )
  })
}

// A fitted model's path across these years, for one kind. It's empty if that model has no fit.
pub fn course(
  ephemeris: Ephemeris,
  solution: Solution,
  baseline: Baseline,
  model: Model,
  years: Axis,
  kind: Kind = :primary,
) -> List<Spot> {
  line = solution.line else return []
  years.samples(curve_steps).filter_map(year => {
    number = ((dates.from_year(year) - line.epoch.number) / line.period.number).round()
    cycle = whole("Cycle number", number.to_int_clamped(), "")
    (time, error) = try model.predict(solution, cycle, kind)
    minutes =
      (time.number - calculated(ephemeris, solution, baseline, cycle, kind)) * minutes_per_day
    Spot { year: dates.year(time.number), minutes, error: error.number }
  })
}

// The outline of one standard deviation on each side of a path.
pub fn band(path: [Spot]) -> List<(F64, F64)> {
  path.map(it => (it.year, it.minutes + it.error))
    + path.reversed().map(it => (it.year, it.minutes - it.error))
}

pub fn frame_for(all: [(Row, Spot)]) -> Frame {
  var used: List<F64> = [0.0], excluded = List<F64>()
  for (row, spot) in all {
    if row.eclipse.is_excluded {
      excluded.push(spot.minutes)
    } else {
      used += [spot.minutes - spot.error, spot.minutes + spot.error]
    }
  }

  Frame { x: axes.around(all.map(it => it.1.year), 0.05), y: axes.around_used(used, excluded, 1.0) }
}

fn calculated(
  ephemeris: Ephemeris,
  solution: Solution,
  baseline: Baseline,
  cycle: Quantity,
  kind: Kind,
) -> F64 {
  if baseline.model?.predict(solution, cycle, kind) is some((time, _)) { return time.number }
  work(cycles.calculated, [cycle, ephemeris.epoch, ephemeris.period]).number
}
