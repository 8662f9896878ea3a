// Quick fits of a steady period, which the verdict tries with a timing left out or moved.
import ./quick_fit { Fit, Point, Shape }

// A single timing has to be this many standard deviations out, since a long record gives noise many
// chances.
const glaring = 5.0

// `shape` is a straight line, with the secondaries' shift if that's fitted. `misfit` is its χ².
pub type Attempt {
  pub readonly points: List<Point>,
  pub readonly shape: Shape,
  pub readonly misfit: F64,
}

// What an attempt's shape and misfit come to without the timing at one position.
pub data Omission { position: Int, shape: Shape, misfit: F64 }

pub fn Attempt.new(take points: List<Point>, shape: Shape) -> Attempt {
  misfit = quick_fit.chi_square(points, shape)
  Attempt { points, shape, misfit }
}

pub fn Attempt.with_moved(self, position: Int, days: F64) -> Attempt {
  var points = copy @points
  points[position].time += days
  Attempt(points, @shape)
}

// Leaves out each timing in turn. Every search for one bad timing starts from these.
pub fn Attempt.omissions(self) -> List<Omission> {
  List.filled_by(@points.size, position => @omission(position, @shape))
}

pub fn Attempt.omission(self, position: Int, shape: Shape) -> Omission {
  Omission { position, shape, misfit: quick_fit.chi_square(@points_without(position), shape) }
}

pub fn Attempt.after(self, omission: Omission) -> Attempt {
  Omission { position, shape, misfit } = omission
  Attempt { points: @points_without(position), shape, misfit }
}

fn Attempt.points_without(self, position: Int) -> List<Point> {
  @points[..position] + @points[position + 1..]
}

// The one that leaves the best fit, and so is of the worst timing.
pub fn best_of(omissions: [Omission]) -> Omission {
  omissions.min_by(it => it.misfit) else panic("there are no timings")
}

// Whether the timings scatter by more than any star's may.
pub fn Attempt.is_poor(self) -> Bool {
  quick_fit.excess(@misfit, @points.size, @shape) > quick_fit.worst_excess
}

pub fn Attempt.has_blunder(self) -> Bool { @is_blunder(best_of(@omissions())) }

// Whether that timing is glaringly far from the line through the others, going by their scatter.
pub fn Attempt.is_blunder(self, omission: Omission) -> Bool {
  variance = quick_fit.excess(omission.misfit, @points.size - 1, omission.shape)
  @misfit - omission.misfit > glaring * glaring * variance
}

// Whether a parabola does better by three standard deviations, however badly that fits too.
pub fn Attempt.is_beaten_by_parabola(self) -> Bool {
  bent = quick_fit.chi_square(@points, @shape.bent())
  quick_fit.is_ruled_out(@misfit, bent, @points.size, @shape.bent())
}

// Whether the bend goes away without those timings that even the parabola misses glaringly.
pub fn Attempt.owes_bend_to_blunders(self) -> Bool {
  fit = Fit(@points, @shape.bent())
  variance = quick_fit.excess(@points.sum(it => fit.misfit(it)), @points.size, @shape.bent())
  sound = @points.filter(it => fit.misfit(it) <= glaring * glaring * variance)
  sound.size < @points.size and not Attempt(sound, @shape).is_beaten_by_parabola()
}
