// Lets the ship fall in trim at one heel, and pushes it to see whether it stays where it lands.

import ./afloat { float_at }
import ./balance { Pose, rounding }
import ./geometry { Geometry }
import ./search { Focus, Reason, Search, find_zero }
import ./task { Task }

// In degrees. At 90 the ship stands on end, and heeling it only turns it on the spot.
pub const max_trim = 89.0

// In degrees. The first push in trim, and the shortest step of a fall. A knife edge from which the
// ship would fall by twice this much is noticed.
pub const trim_nudge = 0.005

// In degrees. An error in trim that's too small to show in the righting lever. A ship that's
// hardly held in trim has no trimming lever to speak of much further off than this.
fn sharp_trim(task: Task) -> F64 { (task.settings.lever_tolerance / task.scale()).to_degrees() }

// How many times over a ship can come to a balance that doesn't hold it.
const max_falls = 20

// Lets the ship fall in trim, and go on from any balance that a push would upset.
pub fn fall_until_held(task: Task, start: Pose, measure: Geometry) -> Pose fails Reason {
  claim if succeeds { identical(result.heel, start.heel) }

  var pose = fall(task, start, measure)

  // A search that ends on a knife edge has passed a trim that holds, so that side is tried first.
  first_side = if pose.trim > start.trim { -1.0 } else { 1.0 }

  // The other is pushed a little less, so that rounding can't choose between ends that are alike.
  var tipped =
    upset(task, pose, first_side, measure) else upset(task, pose, -0.9 * first_side, measure)
  for _ in 0..max_falls {
    falling = tipped else return pose
    side = (falling.trim - pose.trim).sign()
    pose = fall(task, falling, measure)
    tipped = upset(task, pose, side, measure)
  }

  fail :no_convergence
}

// Lets the ship fall from `start`, and fails unless it comes to the `expected` trim and is held
// there. That takes many more measurements than slopes do.
pub fn fall_to(task: Task, start: Pose, expected: F64, measure: Geometry) -> Pose fails Reason {
  claim if succeeds { identical(result.heel, start.heel) }

  fallen = fall(task, start, measure)
  if not (fallen.trim - expected).abs() <= trim_nudge + 2.0 * sharp_trim(task) {
    fail :no_convergence
  }

  for side in [1.0, -1.0] {
    var pushed = copy fallen
    restoring = float_at(task, edit pushed, fallen.trim + trim_nudge * side, measure) * side
    if restoring < -rounding(task) { fail :no_convergence }
  }

  fallen
}

// Follows the trimming lever from `start` to a pose that has none.
fn fall(task: Task, start: Pose, measure: Geometry) -> Pose fails Reason {
  claim if succeeds { identical(result.heel, start.heel) }

  search = Search {
    start: start.trim,
    first_step: 0.1,
    longest_step: 4.0,
    limit: max_trim,
    beyond_limit: :upends,
    tolerance: task.settings.lever_tolerance,
    focus: Focus {
      accuracy: min(sharp_trim(task), trim_nudge / 2.0),
      rounding: rounding(task),
      // Few ships are stiffer in trim than this, per degree.
      steepest: (10.0 * task.scale()).to_radians(),
      shortest_step: trim_nudge,
    },
  }

  var pose = copy start
  trim = find_zero(search, tried => float_at(task, edit pose, tried, measure))
  Pose { ..pose, heel: start.heel, trim }
}

// In degrees. Each push after the first few is twice the last, up to most of a radian.
const pushes: List<F64> = [trim_nudge, 0.025] + List.filled_by(10, i => 0.1 * 2.0.powi(i))

// Tips a balanced ship by the bow (1) or the stern (-1) until it has a trimming lever, which takes
// further the looser the tolerance is. Returns that pose if the lever tips it further still.
fn upset(task: Task, balanced: Pose, side: F64, measure: Geometry) -> Pose? fails Reason {
  claim if succeeds and result is some(tipped) { identical(tipped.heel, balanced.heel) }

  tolerance = task.settings.lever_tolerance
  var pose = copy balanced, last = 0.0
  for count, push in pushes {
    trim = balanced.trim + push * side
    if trim.abs() > max_trim { break }

    // Trims that are close together may have no lever beyond the tolerance between them. So any
    // lever upsets the ship at the first push, and holds it if it has grown well by the second.
    restoring = float_at(task, edit pose, trim, measure) / side
    if restoring < -(if count == 0 { rounding(task) } else { tolerance }) { return pose }
    if restoring > tolerance or (count == 1 and rounding(task) < last < restoring / 2.0) { break }
    last = restoring
  }

  none
}
