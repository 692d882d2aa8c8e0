// Lets the ship fall in trim at one heel, and pushes it to see whether it stays where it lands.

import ./afloat { float_at }
import ./balance { Pose, rounding }
import ./geometry { Geometry }
import ./reason { Reason }
import ./search { Focus, Search, find_zero }
import ./task { Task }

// In degrees. At 90 the ship stands on end, and heeling it only turns it on the spot.
pub const max_trim = 89.0

// In degrees. The first push in trim, and the shortest step of a fall. A knife edge from which the
// ship would fall by twice this much is noticed.
pub const trim_nudge = 0.005

// In degrees. A fall can pass a narrower range of trim that would hold the ship.
pub const longest_fall_step = 4.0

// In degrees. An error in trim that's too small to show in the righting lever. A ship that's
// hardly held in trim has no trimming lever to speak of much further off than this.
fn sharp_trim(task: Task) -> F64 { (task.settings.lever_tolerance / task.scale()).to_degrees() }

// How many times over a ship can come to a balance that doesn't hold it.
const max_falls = 20

// Lets the ship fall in trim, and go on from any balance that a push would upset.
pub fn fall_until_held(task: Task, start: Pose, measure: Geometry) -> Pose fails Reason {
  claim if succeeds { identical(result.heel, start.heel) }

  var pose = fall(task, start, measure)

  // A search that ends on a knife edge has passed a trim that holds, so that side is tried first.
  first_side = if pose.trim > start.trim { -1.0 } else { 1.0 }

  // The other is pushed a little less, so that rounding can't choose between ends that are alike.
  var tipped =
    upset(task, pose, first_side, measure) else upset(task, pose, -0.9 * first_side, measure)
  for _ in 0..max_falls {
    falling = tipped else return pose
    side = (falling.trim - pose.trim).sign()
    pose = fall(task, falling, measure)
    tipped = upset(task, pose, side, measure)
  }

  fail :no_convergence
}

// Lets the ship fall from `start`, and fails unless it comes to the `expected` trim and is held
// there. That takes many more measurements than slopes do.
pub fn fall_to(task: Task, start: Pose, expected: F64, measure: Geometry) -> Pose fails Reason {
  claim if succeeds { identical(result.heel, start.heel) }

  fallen = fall(task, start, measure)
  if not (fallen.trim - expected).abs() <= trim_nudge + 2.0 * sharp_trim(task) {
    fail :no_convergence
  }

  // Unlike `upset`, this stops at the nudge. The caller's slopes have ruled out a broad knife edge,
  // which is what harder pushes find. And the ship doesn't fall on from the pushed pose, so that
  // isn't kept, and may be beyond `max_trim`.
  for side in [1.0, -1.0] {
    var pushed = copy fallen
    restoring = float_at(task, edit pushed, fallen.trim + trim_nudge * side, measure) * side
    if Push.nudge.upsets(restoring, task) { fail :no_convergence }
  }

  fallen
}

// Follows the trimming lever from `start` to a pose that has none.
fn fall(task: Task, start: Pose, measure: Geometry) -> Pose fails Reason {
  claim if succeeds { identical(result.heel, start.heel) }

  search = Search {
    start: start.trim,
    first_step: 0.1,
    longest_step: longest_fall_step,
    limit: max_trim,
    below_limit: :upends,
    above_limit: :upends,
    tolerance: task.settings.lever_tolerance,
    focus: Focus {
      accuracy: min(sharp_trim(task), trim_nudge / 2.0),
      rounding: rounding(task),
      // Few ships are stiffer in trim than this, per degree.
      steepest: (10.0 * task.scale()).to_radians(),
      shortest_step: trim_nudge,
    },
    // A ship that's alike at both ends can have a knife edge at 0, and be held just short of it.
    slows_toward: 0.0,
  }

  var pose = copy start
  trim = find_zero(search, tried => float_at(task, edit pose, tried, measure)).at
  Pose { ..pose, heel: start.heel, trim }
}

// A push in trim away from a balance. A lever beyond the tolerance always decides whether the ship
// is held. But trims that are close together may have no such lever between them, so the first two
// pushes each have a rule for smaller ones.
type Push =
  // Any lever that tips the ship further upsets it.
  | nudge
  // A lever that pushes back holds the ship if it has more than doubled since the nudge.
  | follow_up
  // It's this many degrees, and only a lever beyond the tolerance counts.
  | shove(F64)

// Each shove is twice the last, up to most of a radian.
const pushes: List<Push> =
  [Push.nudge, :follow_up] + List.filled_by(10, i => Push.shove(0.1 * 2.0.powi(i)))

fn Push.degrees(self) -> F64 {
  match self {
    :nudge => trim_nudge
    :follow_up => 0.025
    :shove(degrees) => degrees
  }
}

// `restoring` is the trimming lever after the push, which is positive if it pushes back.
fn Push.upsets(self, restoring: F64, task: Task) -> Bool {
  least = if self is :nudge { rounding(task) } else { task.settings.lever_tolerance }
  restoring < -least
}

// `earlier` is that lever after the push before this one.
fn Push.is_resisted(self, restoring: F64, earlier: F64, task: Task) -> Bool {
  restoring > task.settings.lever_tolerance
    or (self is :follow_up and rounding(task) < earlier < restoring / 2.0)
}

// Tips a balanced ship until it has a trimming lever, which takes further the looser the tolerance
// is. Returns that pose if the lever tips it further still. A full search has no slopes to go by,
// so these pushes are all that can show it a knife edge.
// `side` is positive for the bow and negative for the stern. Its size scales each push, and the
// lever is scaled back to match.
fn upset(task: Task, balanced: Pose, side: F64, measure: Geometry) -> Pose? fails Reason {
  claim if succeeds and result is some(tipped) { identical(tipped.heel, balanced.heel) }

  var pose = copy balanced, earlier = 0.0
  for push in pushes {
    trim = balanced.trim + push.degrees() * side
    if trim.abs() > max_trim { break }

    restoring = float_at(task, edit pose, trim, measure) / side
    if push.upsets(restoring, task) { return pose }
    if push.is_resisted(restoring, earlier, task) { break }
    earlier = restoring
  }

  none
}
