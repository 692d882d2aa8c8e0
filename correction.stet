// Finds the equilibrium that's close to a good guess, at one angle of heel.

import ./balance { Equilibrium, Pose, is_balanced, read, read_hull }
import ./fall { fall_to, max_trim, trim_nudge }
import ./geometry { Geometry }
import ./loading { load }
import ./mirror { Likeness }
import ./search { Reason }
import ./slopes { Slopes, stiffness_lost_over }
import ./tangent { Tangent, estimate_tangent, survey_at }
import ./task { Task }

const max_corrections = 10

// In degrees. An equilibrium that's further than this from its guess may not be the one that the
// ship would reach, since a hull can have several at one heel.
const max_trim_correction = 2.0

// An equilibrium, and the hull's likeness there if its slopes were measured and not borrowed.
pub data Correction { found: Equilibrium, likeness: Likeness? }

// Finds the equilibrium that's close to `guess` in a few measurements, or in about one if the hull
// is `known` there. It fails at the first sign of trouble, so that its caller can try a better
// guess. It's trouble if the ship wouldn't get there `from` the trim that it had, or be held there.
pub fn correct(
  task: Task,
  guess: Pose,
  measure: Geometry,
  known: Likeness? = none,
  from: F64? = none,
) -> Correction fails Reason {
  claim if succeeds { is_balanced(result.found, task) }
  claim if succeeds { identical(result.found.position.heel, guess.heel) }

  if not guess.trim.abs() <= max_trim { fail :upends }

  // A likeness can mislead, so it never decides that a guess is trouble.
  if known is some(borrowed) {
    quick: Equilibrium? = correct_by(borrowed, task, guess, from, measure) catch _ { none }
    if quick is some(found) { return Correction { found, likeness: none } }
  }

  survey = survey_at(task, guess, measure)
  found = converge(task, survey.tangent(), from, survey.here.accept(task), measure)
  Correction { found, likeness: survey.likeness().through(found.position, found.immersion) }
}

// Takes the hull's slopes from a likeness, and the first step too if that's at the same heel.
fn correct_by(
  likeness: Likeness,
  task: Task,
  guess: Pose,
  from: F64?,
  measure: Geometry,
) -> Equilibrium fails Reason {
  claim if succeeds { is_balanced(result, task) }
  claim if succeeds { identical(result.position.heel, guess.heel) }

  loading = load(task, guess.heel, guess.trim, guess.surfaces, measure)
  var tangent = estimate_tangent(likeness, task, guess, loading, measure)
  if not tangent.is_steady(task) { fail :no_convergence }

  // An estimate is enough to step away from a guess, but it takes a reading to accept one.
  looks_right = tangent.imbalance.is_close(task)
    and tangent.slopes.blur(tangent.imbalance, task) <= task.settings.lever_tolerance
  var accepted: Equilibrium? = none
  if looks_right or not likeness.is_at(guess.heel) {
    here = read_hull(task, guess, loading, measure)
    tangent.imbalance = here.imbalance
    accepted = here.accept(task)
  }

  converge(task, tangent, from, accepted, measure)
}

// Goes from a guess to the equilibrium, by Broyden's method. `accepted` is the guess itself, if it
// was measured and balances.
fn converge(
  task: Task,
  tangent: Tangent,
  from: F64?,
  accepted: Equilibrium?,
  measure: Geometry,
) -> Equilibrium fails Reason {
  // A claim only knows of its own function's measurements, so the caller vouches for the guess.
  claim if succeeds {
    is_balanced(result, task) or identical(accepted, some(result))
  }

  claim if succeeds {
    identical(result.position.heel, tangent.pose.heel) or identical(accepted, some(result))
  }

  guess = tangent.pose
  var imbalance = tangent.imbalance, slopes = tangent.slopes, surfaces = guess.surfaces
  spare = slopes.spare_stiffness(task)
  if not tangent.is_steady(task) { fail :no_convergence }

  var trim = guess.trim, sinkage = guess.sinkage, best = accepted
  for _ in 0..max_corrections {
    invariant identical(best, accepted)
      or if best is some(point) {
        is_balanced(point, task) and identical(point.position.heel, guess.heel)
      }

    blur = slopes.blur(imbalance, task)
    if best is not none and blur <= task.settings.lever_tolerance { break }
    step = slopes.step_to_zero(imbalance)
    sinkage += step.x * task.scale()
    trim += step.y.to_degrees()
    is_near = (sinkage - guess.sinkage).abs() <= task.scale()
      and (trim - guess.trim).abs() <= max_trim_correction
      and trim.abs() <= max_trim

    if not is_near { break }
    pose = Pose { heel: guess.heel, trim, sinkage, surfaces }
    next = read(task, pose, measure) catch reason {
      if best is none { fail reason }
      break
    }

    // Coarse geometry can't do much better than the tolerance that was chosen for it.
    if best is not none and slopes.blur(next.imbalance, task) > blur / 2.0 { break }
    imbalance = next.imbalance
    surfaces = next.surfaces()
    if next.accept(task) is some(point) { best = point }
    slopes.learn(step, imbalance)
  }

  found = best else fail :no_convergence

  // Liquid that starts to run, as from one space into another, can take any amount of stiffness at
  // once. The steps' own slopes then show it.
  has_surged =
    not slopes.spare_stiffness(task) >= spare / 2.0 and task.tanks.any(tank => tank.amount > 0.0)

  // The ship has to be held all the way from its last trim to a little beyond this one.
  last_trim = from else found.position.trim
  reach = (last_trim - found.position.trim).abs() + slopes.trim_error(imbalance, task) + trim_nudge
  needed = stiffness_lost_over(reach.to_radians() * task.scale())
  is_at_risk =
    has_surged or spare - tangent.doubt - needed < stiffness_at_risk(task, guess, found.pose())
  local = if is_at_risk { steady_slopes(task, found.pose(), measure) } else { tangent.slopes }

  // Slopes can't tell that if running liquid already takes half of the hull's stiffness.
  if local.spare_stiffness(task) >= max(needed, local.running.to_radians()) { return found }
  start = Pose { ..found.pose(), heel: guess.heel, trim: last_trim }
  read(task, fall_to(task, start, found.position.trim, measure), measure).accept(task) else found
}

// The stiffness in trim is measured at the guess, and a short hull can lose all of it on the way
// to the equilibrium. A long hull with a close guess has far more to spare, and so needn't be
// measured again.
fn stiffness_at_risk(task: Task, guess: Pose, found: Pose) -> F64 {
  distance = (found.sinkage - guess.sinkage).abs()
    + (found.trim - guess.trim).abs().to_radians() * task.scale()
  stiffness_lost_over(distance)
}

// Measures the slopes again, and fails if the ship would fall away from this trim.
fn steady_slopes(task: Task, pose: Pose, measure: Geometry) -> Slopes fails Reason {
  slopes = survey_at(task, pose, measure).slopes()
  if not slopes.spare_stiffness(task) >= 0.0 { fail :no_convergence }
  slopes
}
