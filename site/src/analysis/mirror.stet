// Finds mid-eclipse by Kwee and van Woerden's method: reflect the curve in three trial times,
// measure how badly each reflection matches, and take the bottom of the parabola through the three.
//
// Take care with `samples`, `are_enough`, `levels_of`, `Grid` and `Plan`. Old saves are still timed
// through them, by first_edition/old_nights.stet, so a change there can renumber an old save.
import ../notebook/star { Curve, Measure, Reading }
import ../sky/correction { is_on }
import ../sky/dates
import ../working/clock { TimeScale }
import ../working/numerals
import ../working/quantity {
  Quantity, Recipe, add_up, date_recipe, given, on_clock, recipe, whole, work,
}
import ./cadence
import ./scatter { Level }
import ./symmetry { Node }

pub const least_readings = 11

pub data Sample {
  position: Int,
  line: Int,
  time: Quantity,
  brightness: Quantity,
  is_excluded: Bool,
}

pub data Trial { axis: Quantity, mismatch: Quantity }

pub data Parabola { early: Trial, central: Trial, late: Trial, step: Quantity, sharpness: Quantity }

// `wild` has the readings that were left out, though they aren't excluded.
pub data Mirror {
  parabola: Parabola,
  best: Trial,
  pairs: Quantity,
  error: Quantity,
  wild: List<Sample> = [],
}

pub table Trouble | advice: Str {
  too_few         | "Mirroring needs at least 11 readings, at different times."
  no_dip          | "These readings don't show both the fall and the rise of one eclipse, clear of their scatter."
}

const grid_step =
  recipe("Average spacing of the readings", "δ(t₁, t₂, N) = (t₂ - t₁) / (N - 1)", "d", :figures(8))

const grid_time = date_recipe("A time on the grid", "t(t₀, k, δ) = t₀ + k * δ", :jd)
const trial_step = recipe("Distance between the trial mirrors", "h(k, δ) = k * δ", "d", :figures(8))

const interpolated = recipe(
  "Brightness between two readings",
  "m(t, t₁, m₁, t₂, m₂) = m₁ + (m₂ - m₁) * (t - t₁) / (t₂ - t₁)",
  "",
  :figures(7),
  note: "A reflection seldom lands on a reading, so a straight line joins the two nearest.",
)

const mismatch = recipe(
  "Mismatch with the mirror image",
  "S(a, b) = Σ (a - b)^2",
  "",
  :figures(5),
  note: "Each pair is the brightness at equal times before and after the mirror.",
)

const sharpness = recipe(
  "Sharpness of the parabola",
  "A(S₁, S₂, S₃, h) = (S₁ - 2 * S₂ + S₃) / (2 * h^2)",
  "",
  :figures(6),
)

const rough_middle = date_recipe(
  "First estimate of mid-eclipse",
  "t(t₂, S₁, S₃, A, h) = t₂ + (S₁ - S₃) / (4 * A * h)",
  :jd,
  note: "The three trial mirrors are moved to center on this, and the work is done again.",
)

const middle = date_recipe(
  "Mid-eclipse",
  "t(t₂, S₁, S₃, A, h) = t₂ + (S₁ - S₃) / (4 * A * h)",
  :jd,
  note: "The bottom of the parabola through the mismatches of the three trial mirrors.",
)

const rounding_error = recipe(
  "Uncertainty from rounding alone",
  "ρ(q, A) = q / sqrt(6 * A)",
  "d",
  :figures(2),
  note: "Rounding to a step q gives each reading a variance of q² / 12, and each pair twice that.",
)

const middle_error = recipe(
  "Uncertainty of mid-eclipse",
  "σ(S, A, n, ρ) = max(sqrt(S / (A * (n / 2 - 1))), max(ρ, 0.00001))",
  "d",
  :figures(2),
  note: "Kwee and van Woerden's estimate, from the mismatch that's left at mid-eclipse. Rounded "
    + "readings can mirror exactly by luck, so it's never less than their rounding gives.",
)

pub fn samples(curve: Curve, scale: TimeScale, label: Str) -> List<Sample> {
  claim are_on(result, scale)
  claim are_samples_of(result, curve)

  var all = List<Sample>()
  for position, reading in curve.readings {
    detail = "Line {reading.line} of the readings for “{label}”."
    all.push(Sample {
      position,
      line: reading.line,
      time: dates.worked(reading.time, scale, "Time of a reading", :reading, detail),
      brightness: given(
        "Brightness reading",
        "{reading.brightness}",
        :plain(curve.measure.unit),
        :reading,
        detail,
      ),
      is_excluded: reading.is_excluded,
    })
  }

  all.sorted_by(sample => sample.time.number)
}

// There's one sample for each reading, with its figures and its mark.
pub spec fn are_samples_of(all: [Sample], curve: Curve) -> Bool {
  all.size == curve.readings.size and every position, reading in curve.readings {
    any sample in all { sample.position == position and sample.is_from(reading) }
  }
}

spec fn Sample.is_from(self, reading: Reading) -> Bool {
  @is_excluded == reading.is_excluded
    and dates.is_worked_from(@time, reading.time)
    and @brightness.numeral == "{reading.brightness}"
}

pub spec fn are_on(all: [Sample], scale: TimeScale) -> Bool {
  every sample in all { is_on(sample.time, scale) }
}

pub fn find_middle(all: [Sample], measure: Measure, scale: TimeScale) -> Mirror {
  middle_of(all.filter(sample => not sample.is_excluded), measure, scale)
}

fn middle_of(used: [Sample], measure: Measure, scale: TimeScale) -> Mirror {
  // Mirroring neither adds a light travel time nor changes the clock.
  claim if succeeds and are_on(used, scale) { is_on(result.best.axis, scale) }

  if not are_enough(used) { fail Trouble.too_few }
  var sound = List<Sample>(), wild = List<Sample>()
  for i, is_wild in scatter.find_wild(levels_of(used, measure)) {
    invariant if are_on(used, scale) { are_on(sound, scale) }

    if is_wild { wild.push(used[i]) } else { sound.push(used[i]) }
  }

  if not are_enough(sound) { fail Trouble.no_dip }
  grid = Grid(sound, scale)
  levels = levels_of(sound, measure)
  rhythm = cadence.of(levels.map(it => it.time))
  nodes = grid.nodes(scatter.steadied(levels), rhythm.longest_pause)
  clear_change = scatter.clear_change(levels)
  dip = symmetry.find_dip(nodes, clear_change) else fail Trouble.no_dip
  (time, width) = (grid.node(dip.axis).number, F64(dip.width) * grid.step.number)
  if dip.depth <= scatter.clear_change_near(levels, time, width) { fail Trouble.no_dip }
  farthest = symmetry.useful_reach(nodes, dip, clear_change)

  // Mirrors that stand close may differ more by noise than by the eclipse, and then they're moved
  // apart.
  for parts in [8, 4, 2] {
    plan = Plan(nodes, dip.axis, dip.width / parts, farthest, rhythm.frames)
    found = grid.mirror(plan, scale) catch _ { continue }
    return Mirror { ..found, wild }
  }

  fail Trouble.no_dip
}

pub fn are_enough(used: [Sample]) -> Bool {
  Set.of(used.map(it => it.time.number.bits())).size >= least_readings
}

pub fn levels_of(used: [Sample], measure: Measure) -> List<Level> {
  sign = if measure == :magnitude { 1.0 } else { -1.0 }
  used.map(it => Level { time: it.time.number, faintness: sign * it.brightness.number })
}

// If this times other nights than it does today, or at other times, old saves can be renumbered.
pub fn Grid.mirror(self, plan: Plan, scale: TimeScale) -> Mirror {
  claim if succeeds and @keeps_to(scale) { is_on(result.best.axis, scale) }

  // The mismatch isn't quite a parabola, which biases mirrors that stand off center. So the first
  // answer only centers a second set.
  rough = @parabola(@node(plan.axis), plan).bottom(on_clock(rough_middle, scale))
  parabola = @parabola(rough, plan)
  best = @trial(parabola.bottom(on_clock(middle, scale)), plan.reaches)

  pairs = whole(
    "Mirrored pairs",
    plan.reaches.size,
    "Those near the dip that have readings on both sides.",
  )
  rounding = work(rounding_error, [@last_place(), parabola.sharpness])
  error = work(middle_error, [best.mismatch, parabola.sharpness, pairs, rounding])
  Mirror { parabola, best, pairs, error }
}

fn Grid.last_place(self) -> Quantity {
  places = numerals.most_places(@used.map(it => it.brightness.number))
  given(
    "Last decimal place of the readings",
    F64.from_decimal(1, -places).without_exponent(),
    @used[0].brightness.unit,
    :chosen,
    "The finest that any reading in use needs. Zeros at the end don't count.",
  )
}

fn Parabola.bottom(self, method: Recipe) -> Quantity {
  time = work(method, [@central.axis, @early.mismatch, @late.mismatch, @sharpness, @step])
  if not @early.axis.number <= time.number <= @late.axis.number { fail Trouble.no_dip }
  time
}

// The readings that are in use, and an even grid of times across them.
pub type Grid { pub readonly used: List<Sample>, pub readonly step: Quantity, time_recipe: Recipe }

spec fn Grid.keeps_to(self, scale: TimeScale) -> Bool {
  are_on(@used, scale) and identical(@time_recipe, on_clock(grid_time, scale))
}

// Where the central mirror stands, how far off the other two do, and how far from a mirror each
// pair is, all in grid steps.
pub type Plan { axis: Int, stride: Int, reaches: List<Int> }

pub fn Grid.new(take used: List<Sample>, scale: TimeScale) -> Grid {
  count = whole("Readings in use", used.size, "Those that aren't excluded or left out.")
  step = work(grid_step, [used[0].time, used[used.size - 1].time, count])
  Grid { used, step, time_recipe: on_clock(grid_time, scale) }
}

// The curve at each grid time. A line across a long gap, as for clouds, would be made-up data.
pub fn Grid.nodes(self, levels: [Level], longest_pause: F64) -> List<Node> {
  List.filled_by(@used.size, k => {
    time = @node(k)
    next = @next_reading(time)
    (before, after) = (levels[next - 1], levels[next])
    Node {
      faintness: scatter.between(before, after, time.number),
      is_covered: after.time - before.time <= longest_pause,
    }
  })
}

pub fn Plan.new(nodes: [Node], axis: Int, apart: Int, farthest: Int, frames: Int) -> Plan {
  room = min(axis, nodes.size - 1 - axis)
  stride = apart.clamp(1, max(1, room / 4))

  // Only two readings stand behind a pause, so more pairs in it would understate the uncertainty.
  spacing = max(1, frames / 2)
  var reaches = List<Int>()
  for reach in 1..=min(farthest, room - stride) {
    is_usable = [axis - stride, axis, axis + stride].all(
      mirror => nodes[mirror - reach].is_covered and nodes[mirror + reach].is_covered
    )
    if is_usable and reach % spacing == 0 { reaches.push(reach) }
  }

  if reaches.size < symmetry.least_pairs { fail Trouble.no_dip }
  Plan { axis, stride, reaches }
}

fn Grid.node(self, k: Int) -> Quantity {
  reason =
    "A search of every grid time chose the central mirror, where the curve is most symmetric."
  work(@time_recipe, [@used[0].time, whole("Grid steps from the first reading", k, reason), @step])
}

fn Grid.moved(self, time: Quantity, steps: Int) -> Quantity {
  count = whole("Grid steps from a mirror", steps, "The same number is taken on each side.")
  work(@time_recipe, [time, count, @step])
}

fn Grid.parabola(self, center: Quantity, plan: Plan) -> Parabola {
  claim if succeeds { identical(result.central.axis, center) }

  stride = whole(
    "Grid steps between the mirrors",
    plan.stride,
    "About an eighth of the dip's width, or more if it's noisy.",
  )
  step = work(trial_step, [stride, @step])
  early = @trial(@moved(center, -plan.stride), plan.reaches)
  central = @trial(center, plan.reaches)
  late = @trial(@moved(center, plan.stride), plan.reaches)
  bend = work(sharpness, [early.mismatch, central.mismatch, late.mismatch, step])
  if bend.number <= 0.0 { fail Trouble.no_dip }
  Parabola { early, central, late, step, sharpness: bend }
}

fn Grid.trial(self, axis: Quantity, reaches: [Int]) -> Trial {
  rows = reaches.map(reach => [-reach, reach].map(steps => @brightness_at(@moved(axis, steps))))
  Trial { axis, mismatch: add_up(mismatch, rows) }
}

fn Grid.brightness_at(self, time: Quantity) -> Quantity {
  next = @next_reading(time)
  (before, after) = (@used[next - 1], @used[next])
  work(interpolated, [time, before.time, before.brightness, after.time, after.brightness])
}

// The position of the later of the two readings around a time. Those are never at the same instant,
// even if some readings are.
fn Grid.next_reading(self, time: Quantity) -> Int {
  (first, last) = (@used[0].time.number, @used[@used.size - 1].time.number)
  limit = max(time.number, first)
  @used.partition_point(it => it.time.number <= limit and it.time.number < last)
}
