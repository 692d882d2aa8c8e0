// Steps from a guess to a balance that's close by, whether or not the ship would stay there.

import ./balance { Equilibrium, Pose, is_balanced, read }
import ./fall { max_trim }
import ./geometry { Geometry }
import ./reason { Reason }
import ./slopes { Slopes }
import ./tangent { Tangent }
import ./task { Task }

const max_corrections = 10

// In degrees. An equilibrium that's further than this from its guess may not be the one that the
// ship would reach, since a hull can have several at one heel.
const max_trim_correction = 2.0

// Where the steps ended.
pub data Arrival {
  found: Equilibrium,
  // The slopes, as the steps revised them.
  slopes: Slopes,
  // In degrees. About how far the last step left the trim from the exact one.
  trim_error: F64,
}

// Follows a tangent by Broyden's method. `accepted` is the guess itself, if it was measured and
// balances.
pub fn converge(task: Task, tangent: Tangent, accepted: Equilibrium?, measure: Geometry) -> Arrival
    fails Reason {
  // A claim only knows of its own function's measurements, so the caller vouches for the guess.
  claim if succeeds and not identical(accepted, some(result.found)) {
    is_balanced(result.found, task) and identical(result.found.position.heel, tangent.pose.heel)
  }

  guess = tangent.pose
  var pose = copy guess, imbalance = tangent.imbalance, slopes = tangent.slopes, best = accepted
  for _ in 0..max_corrections {
    invariant identical(best, accepted)
      or if best is some(point) {
        is_balanced(point, task) and identical(point.position.heel, guess.heel)
      }

    blur = slopes.blur(imbalance, task)
    if best is not none and blur <= task.settings.lever_tolerance { break }
    step = slopes.step_to_zero(imbalance)
    pose.sinkage += step.x * task.scale()
    pose.trim += step.y.to_degrees()
    if not is_within_reach(pose, guess, task) { break }

    next = read(task, pose, measure) catch reason {
      if best is none { fail reason }
      break
    }

    // Coarse geometry can't do much better than the tolerance that was chosen for it.
    if best is not none and slopes.blur(next.imbalance, task) > blur / 2.0 { break }
    if next.accept(task) is some(point) { best = point }
    pose.surfaces = next.surfaces()
    imbalance = next.imbalance
    slopes.learn(step, imbalance)
  }

  found = best else fail :no_convergence
  Arrival { found, slopes, trim_error: slopes.trim_error(imbalance, task) }
}

fn is_within_reach(pose: Pose, guess: Pose, task: Task) -> Bool {
  (pose.sinkage - guess.sinkage).abs() <= task.scale()
    and (pose.trim - guess.trim).abs() <= max_trim_correction
    and pose.trim.abs() <= max_trim
}
