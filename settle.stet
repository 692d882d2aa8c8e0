// The full search for an equilibrium at one angle of heel, which needs no good guess.

import ./afloat { float_at }
import ./balance { Equilibrium, Pose, is_balanced, read }
import ./correction { correct }
import ./fall { fall_until_held, longest_fall_step, max_trim }
import ./geometry { Geometry }
import ./reason { Reason }
import ./task { Task }

// Finds the equilibrium that the ship falls into from `start`, however far away that is. It floats
// the ship at each trim that it tries, so it's sure but takes many measurements.
pub fn settle(task: Task, start: Pose, measure: Geometry) -> Equilibrium fails Reason {
  claim if succeeds { is_balanced(result, task) }
  claim if succeeds { identical(result.position.heel, start.heel) }
  claim every correct(_, _, _, _, _) returned done { succeeds and identical(result, done.found) }

  found = fall_until_held(task, start, measure) catch reason {
    if reason is not :upends | :no_convergence { fail reason }
    float_if_content(task, start, measure) else fail reason
  }

  if read(task, found, measure).accept(task) is some(point) { return point }

  // Depth and trim were each found by themselves, and very fine tolerances can need them together.
  correct(task, found, measure).found
}

// These stand for every trim: level, and as many of a fall's longest steps as fit to each side.
const steps_each_way = (max_trim / longest_fall_step).floor().to_int() else panic("it's finite")

const sampled_trims =
  List.filled_by(2 * steps_each_way + 1, i => F64(i - steps_each_way) * longest_fall_step)

// Floats the ship at the trim that it has, if it has no trimming lever there or at any other trim.
// What's left of such a lever may be just the geometry's error, and leads nowhere.
fn float_if_content(task: Task, start: Pose, measure: Geometry) -> Pose? {
  claim if result is some(floated) { identical(floated.heel, start.heel) }

  var pose = copy start
  for trim in sampled_trims + [start.trim] {
    lever = float_at(task, edit pose, trim, measure) catch _ { return none }
    if lever.abs() > task.settings.lever_tolerance { return none }
  }

  pose
}
