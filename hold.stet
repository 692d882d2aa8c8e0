// Judges whether a corrected trim is one that the ship would come to, and be held at.

import ./balance { Equilibrium, Pose, is_balanced, read }
import ./converge { Arrival }
import ./fall { fall_to, trim_nudge }
import ./geometry { Geometry }
import ./reason { Reason }
import ./slopes { Slopes, stiffness_lost_over }
import ./tangent { Tangent, survey_at }
import ./task { Task }

// Fails unless the ship gets to the balance `from` the trim that it had, and stays there. Slopes
// show that for a ship that's stiff in trim. A soft one is let fall, and is taken where it lands.
pub fn confirm_trim(
  task: Task,
  tangent: Tangent,
  take arrival: Arrival,
  from: F64?,
  measure: Geometry,
) -> Equilibrium fails Reason {
  claim if succeeds {
    is_balanced(result, task) or identical(result, arrival.found)
  }

  claim if succeeds { identical(result.position.heel, arrival.found.position.heel) }

  trim = arrival.found.position.trim
  last_trim = from else trim
  if is_held_by_slopes(task, tangent, arrival, last_trim, measure) { return arrival.found }

  fallen = fall_to(task, Pose { ..arrival.found.pose(), trim: last_trim }, trim, measure)
  read(task, fallen, measure).accept(task) else arrival.found
}

// Returns whether the ship is stiff enough to be held all the way from its last trim to a little
// beyond its new one. The slopes are measured again if those at the guess may no longer be true.
fn is_held_by_slopes(
  task: Task,
  tangent: Tangent,
  arrival: Arrival,
  last_trim: F64,
  measure: Geometry,
) -> Bool fails Reason {
  pose = arrival.found.pose()
  reach = (last_trim - pose.trim).abs() + arrival.trim_error + trim_nudge
  needed = stiffness_lost_over(reach.to_radians() * task.scale())
  margin = tangent.slopes.spare_stiffness(task) - tangent.doubt - needed
  is_stale = has_surged(task, tangent.slopes, arrival.slopes)
    or margin < stiffness_at_risk(task, tangent.pose, pose)
  slopes = if is_stale { steady_slopes(task, pose, measure) } else { tangent.slopes }

  // Slopes can't vouch for a ship whose running liquid already takes half of the hull's stiffness.
  slopes.spare_stiffness(task) >= max(needed, slopes.running.to_radians())
}

// Liquid that starts to run, as from one space into another, can take any amount of stiffness at
// once. The steps' own slopes then show it.
fn has_surged(task: Task, at_guess: Slopes, after_steps: Slopes) -> Bool {
  not after_steps.spare_stiffness(task) >= at_guess.spare_stiffness(task) / 2.0
    and task.tanks.any(tank => tank.amount > 0.0)
}

// The stiffness in trim is measured at the guess, and a short hull can lose all of it on the way
// to the equilibrium. A long hull with a close guess has far more to spare, and so needn't be
// measured again.
fn stiffness_at_risk(task: Task, guess: Pose, found: Pose) -> F64 {
  distance = (found.sinkage - guess.sinkage).abs()
    + (found.trim - guess.trim).abs().to_radians() * task.scale()
  stiffness_lost_over(distance)
}

// Measures the slopes again, and fails if the ship would fall away from this trim.
fn steady_slopes(task: Task, pose: Pose, measure: Geometry) -> Slopes fails Reason {
  slopes = survey_at(task, pose, measure).slopes()
  if not slopes.spare_stiffness(task) >= 0.0 { fail :no_convergence }
  slopes
}
