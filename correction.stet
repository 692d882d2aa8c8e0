// Finds the equilibrium that's close to a good guess, at one angle of heel.

import ./balance { Equilibrium, Pose, is_balanced, read_hull }
import ./converge { converge }
import ./fall { max_trim }
import ./geometry { Geometry }
import ./hold { confirm_trim }
import ./loading { load }
import ./mirror { Likeness }
import ./reason { Reason }
import ./tangent { estimate_tangent, survey_at }
import ./task { Task }

// An equilibrium, and the hull's likeness there if its slopes were measured and not borrowed.
pub data Correction { found: Equilibrium, likeness: Likeness? }

// Finds the equilibrium that's close to `guess`. It fails at the first sign of trouble, so that its
// caller can try a better guess. It's trouble if the ship wouldn't get there `from` the trim that
// it had, or be held there.
// A ship that's stiff in trim takes a few measurements of the hull, or about one if the hull is
// `known` there. A soft one has to be let fall as well, which can take dozens.
pub fn correct(
  task: Task,
  guess: Pose,
  measure: Geometry,
  known: Likeness? = none,
  from: F64? = none,
) -> Correction fails Reason {
  claim if succeeds { is_balanced(result.found, task) }
  claim if succeeds { identical(result.found.position.heel, guess.heel) }

  if not guess.trim.abs() <= max_trim { fail :upends }

  // A likeness can mislead, so it never decides that a guess is trouble.
  if known is some(borrowed) {
    quick: Equilibrium? = correct_by_likeness(borrowed, task, guess, from, measure) catch _ { none }
    if quick is some(found) { return Correction { found, likeness: none } }
  }

  survey = survey_at(task, guess, measure)
  tangent = survey.tangent()
  if not tangent.is_steady(task) { fail :no_convergence }

  arrival = converge(task, tangent, survey.here.accept(task), measure)
  found = confirm_trim(task, tangent, arrival, from, measure)
  Correction { found, likeness: survey.likeness().through(found.position, found.immersion) }
}

// Takes the hull's slopes from a likeness, and the first step too if that's at the same heel.
fn correct_by_likeness(
  likeness: Likeness,
  task: Task,
  guess: Pose,
  from: F64?,
  measure: Geometry,
) -> Equilibrium fails Reason {
  claim if succeeds { is_balanced(result, task) }
  claim if succeeds { identical(result.position.heel, guess.heel) }

  loading = load(task, guess.heel, guess.trim, guess.surfaces, measure)
  var tangent = estimate_tangent(likeness, task, guess, loading, measure)
  if not tangent.is_steady(task) { fail :no_convergence }

  // An estimate is enough to step away from a guess, but it takes a reading to accept one.
  looks_right = tangent.imbalance.is_close(task)
    and tangent.slopes.blur(tangent.imbalance, task) <= task.settings.lever_tolerance
  var accepted: Equilibrium? = none
  if looks_right or not likeness.is_at(guess.heel) {
    here = read_hull(task, guess, loading, measure)
    tangent.imbalance = here.imbalance
    accepted = here.accept(task)
  }

  arrival = converge(task, tangent, accepted, measure)
  confirm_trim(task, tangent, arrival, from, measure)
}
