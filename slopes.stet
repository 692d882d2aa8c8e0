// How the ship's balance changes with depth and trim, close to one pose.

import vectors { Vec2, vec2 }
import ./balance { Imbalance, Pose, rounding }
import ./task { Task }

// How each error changes with a step, whose x is sinkage in units of the task's scale and whose y
// is trim in radians. `running` is how far the liquids move the center of gravity ahead, per
// radian.
pub type Slopes { excess: Vec2<F64>, moment: Vec2<F64>, pub readonly running: F64 }

// The step by which slopes are measured. It's long enough for geometry in single precision.
const slope_step = 1e-4

// Returns the two poses that slopes are taken to: one a step deeper, and one a step by the bow.
pub fn poses_beside(pose: Pose, task: Task) -> (Pose, Pose) {
  Pose { heel, trim, sinkage, .. } = pose
  (
    Pose { heel, trim, sinkage: sinkage + slope_step * task.scale() },
    Pose { heel, trim: trim + slope_step.to_degrees(), sinkage },
  )
}

// Takes the imbalance at a pose and at the two beside it. `shift` is how far ahead the center of
// gravity moved as the ship was tipped.
pub fn Slopes.new(here: Imbalance, deeper: Imbalance, tipped: Imbalance, shift: F64) -> Slopes {
  by_sinkage = (errors_of(deeper) - errors_of(here)) / slope_step
  by_trim = (errors_of(tipped) - errors_of(here)) / slope_step
  Slopes {
    excess: vec2(by_sinkage.x, by_trim.x),
    moment: vec2(by_sinkage.y, by_trim.y),
    running: shift / slope_step,
  }
}

// A hull that's all under water gains nothing by sinking, but for rounding, which gives it a slope
// of up to this much. The search for depth has its own limit, on the gain over a far longer step.
const max_submerged_slope = 1e-7

fn Slopes.is_under(self) -> Bool { @excess.x <= max_submerged_slope }

// Returns the trimming lever that one more degree of trim would add, if the ship stayed afloat.
fn Slopes.trim_stiffness(self) -> F64 {
  // A hull that's all under water doesn't change its depth as it trims.
  per_radian = if @is_under() { @moment.y } else { @excess.cross(@moment) / @excess.x }
  per_radian.to_radians()
}

// Returns how much of that the ship could lose and not fall away. A hull that's content at any trim
// has none but for rounding, so it may lose what would take a radian of trim to give a lever.
pub fn Slopes.spare_stiffness(self, task: Task) -> F64 {
  @trim_stiffness() + task.settings.lever_tolerance.to_radians()
}

// Returns a generous estimate of the stiffness, per degree, that a hull can lose as it moves.
pub fn stiffness_lost_over(distance: F64) -> F64 { (100.0 * distance).to_radians() }

// Returns the step that would cancel both errors, or just the moment of a hull that's all under.
// It isn't finite if there's no such step.
pub fn Slopes.step_to_zero(self, imbalance: Imbalance) -> Vec2<F64> {
  errors = errors_of(imbalance)
  if @is_under() { return vec2(0.0, -errors.y / @moment.y) }
  vec2(errors.y * @excess.y - errors.x * @moment.y, errors.x * @moment.x - errors.y * @excess.x)
    / @excess.cross(@moment)
}

// Changes the slopes as little as it takes to explain the errors that the step left.
pub fn Slopes.learn(edit self, step: Vec2<F64>, imbalance: Imbalance) {
  errors = errors_of(imbalance)
  if not @is_under() { @excess += step * (errors.x / step.length_squared()) }
  @moment += step * (errors.y / step.length_squared())
}

// Returns the excess and the trimming moment, which is closer to linear than its lever is.
fn errors_of(imbalance: Imbalance) -> Vec2<F64> {
  vec2(imbalance.excess, imbalance.trimming_lever * (1.0 + imbalance.excess))
}

// Returns a generous estimate of how far out the righting lever is. An error in trim moves the
// center of buoyancy, and so does one in weight unless the hull is all under. Even within the
// tolerances, that could change the sign of a small righting lever, and so invent a resting angle.
pub fn Slopes.blur(self, imbalance: Imbalance, task: Task) -> F64 {
  by_weight = if @is_under() { 0.0 } else { 4.0 * imbalance.excess.abs() }
  max(by_weight, @trim_error(imbalance, task).to_radians()) * task.scale()
}

// Returns about how many degrees away the trim is that balances exactly.
pub fn Slopes.trim_error(self, imbalance: Imbalance, task: Task) -> F64 {
  if imbalance.trimming_lever.abs() <= rounding(task) { return 0.0 }
  @step_to_zero(imbalance).y.abs().to_degrees()
}
