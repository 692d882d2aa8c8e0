// How the ship's balance changes with depth and trim, close to one pose.

import vectors { Vec2, vec2 }
import ./balance { Pose, Reading, read_hull, rounding }
import ./geometry { Geometry }
import ./loading { load }
import ./mirror { Likeness }
import ./search { Reason }
import ./task { Task }

// How each error changes with a step, whose x is sinkage in units of the task's scale and whose y
// is trim in radians. `running` is how far the liquids move the center of gravity ahead, per
// radian.
pub type Slopes { excess: Vec2<F64>, moment: Vec2<F64>, pub readonly running: F64 }

// The step by which slopes are measured. It's long enough for geometry in single precision.
const slope_step = 1e-4

// Returns the whole ship's slopes, and those of just the hull.
pub fn measure_slopes(
  task: Task,
  pose: Pose,
  here: Reading,
  measure: Geometry,
  known: Likeness? = none,
) -> (Slopes, Likeness) fails Reason {
  deeper = Pose { ..pose, sinkage: pose.sinkage + slope_step * task.scale() }
  tipped = Pose { ..pose, trim: pose.trim + slope_step.to_degrees(), surfaces: here.surfaces() }
  at_depth = read_hull(task, deeper, here.loading, measure, known)
  shifted = load(task, tipped.heel, tipped.trim, tipped.surfaces, measure)
  at_trim = read_hull(task, tipped, shifted, measure, known)
  by_sinkage = (errors_of(at_depth) - errors_of(here)) / slope_step
  by_trim = (errors_of(at_trim) - errors_of(here)) / slope_step
  pivot = here.loading.weight.center
  slopes = Slopes {
    excess: vec2(by_sinkage.x, by_trim.x),
    moment: vec2(by_sinkage.y, by_trim.y),
    running: (shifted.weight.center.x - pivot.x) / slope_step,
  }

  (slopes, Likeness(pivot, here.measurement(), at_depth.measurement(), at_trim.measurement()))
}

// A hull that's all under water gains nothing by sinking, but for rounding.
fn Slopes.is_under(self) -> Bool { @excess.x <= 1e-7 }

// Returns the trimming lever that one more degree of trim would add, if the ship stayed afloat.
fn Slopes.trim_stiffness(self) -> F64 {
  // A hull that's all under water doesn't change its depth as it trims.
  per_radian = if @is_under() { @moment.y } else { @excess.cross(@moment) / @excess.x }
  per_radian.to_radians()
}

// Returns how much of that the ship could lose and not fall away. A hull that's content at any trim
// has none but for rounding, so it may lose what would take a radian of trim to give a lever.
pub fn Slopes.spare_stiffness(self, task: Task) -> F64 {
  @trim_stiffness() + task.settings.lever_tolerance.to_radians()
}

// Returns a generous estimate of the stiffness, per degree, that a hull can lose as it moves.
pub fn stiffness_lost_over(distance: F64) -> F64 { (100.0 * distance).to_radians() }

// Returns the step that would cancel both errors, or just the moment of a hull that's all under.
// It isn't finite if there's no such step.
pub fn Slopes.step_to_zero(self, reading: Reading) -> Vec2<F64> {
  errors = errors_of(reading)
  if @is_under() { return vec2(0.0, -errors.y / @moment.y) }
  vec2(errors.y * @excess.y - errors.x * @moment.y, errors.x * @moment.x - errors.y * @excess.x)
    / @excess.cross(@moment)
}

// Changes the slopes as little as it takes to explain the errors that the step left.
pub fn Slopes.learn(edit self, step: Vec2<F64>, reading: Reading) {
  errors = errors_of(reading)
  if not @is_under() { @excess += step * (errors.x / step.length_squared()) }
  @moment += step * (errors.y / step.length_squared())
}

// Returns the excess and the trimming moment, which is closer to linear than its lever is.
fn errors_of(reading: Reading) -> Vec2<F64> {
  vec2(reading.excess, reading.trimming_lever * (1.0 + reading.excess))
}

// Returns a generous estimate of how far out the righting lever is. An error in trim moves the
// center of buoyancy, and so does one in weight unless the hull is all under. Even within the
// tolerances, that could change the sign of a small righting lever, and so invent a resting angle.
pub fn Slopes.blur(self, reading: Reading, task: Task) -> F64 {
  by_weight = if @is_under() { 0.0 } else { 4.0 * reading.excess.abs() }
  max(by_weight, @trim_error(reading, task).to_radians()) * task.scale()
}

// Returns about how many degrees away the trim is that balances exactly.
pub fn Slopes.trim_error(self, reading: Reading, task: Task) -> F64 {
  if reading.trimming_lever.abs() <= rounding(task) { return 0.0 }
  @step_to_zero(reading).y.abs().to_degrees()
}
