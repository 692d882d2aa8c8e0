// Finds the depth and trim at which the ship floats, at one angle of heel.

import ./correction { correct }
import ./geometry { Geometry, immersion_at, was_measured }
import ./level { Liquid, negligible }
import ./loading { Loading, is_whole_weight, keeps_liquids, load, surfaces_of }
import ./mirror { Likeness, Measurement }
import ./search { Focus, Reason, Search, find_zero }
import ./space { Immersion, Position, Vector, distance_ahead, distance_to_starboard, has_true_up }
import ./task { Task, Weight }

// A position in which weight and buoyancy balance, both vertically and fore and aft.
pub data Equilibrium {
  position: Position,
  // What the geometry measured in that position.
  immersion: Immersion,
  // The righting lever, GZ: how far to starboard of the weight the buoyancy acts, horizontally. A
  // positive lever rolls the ship to port, so it rights a positive heel.
  lever: F64,
  // The whole ship's weight, and its center of gravity with the liquids as they lie there.
  weight: Weight,
  // The liquid in each of the ship's tanks, in the caller's order.
  tanks: List<Liquid>,
}

// Says what it takes for a point to be accepted. The solver doesn't use this.
pub spec fn is_balanced(point: Equilibrium, task: Task) -> Bool {
  was_measured(:hull, point.position, point.immersion)
    and point.immersion.volume > 0.0
    and keeps_liquids(point.tanks, point.position.heel, point.position.trim, task)
    and is_whole_weight(point.weight, point.tanks, task)
    and forces_balance(point, task)
}

spec fn forces_balance(point: Equilibrium, task: Task) -> Bool {
  opaque
  buoyancy = point.immersion.volume * task.water_density
  (gravity, center) = (point.weight.center, point.immersion.center)
  has_true_up(point.position)
    and (buoyancy / point.weight.amount - 1.0).abs() <= task.settings.weight_tolerance
    and distance_ahead(point.position, gravity, center).abs() <= task.settings.lever_tolerance
    and identical(point.lever, distance_to_starboard(point.position, gravity, center))
}

// A position as the solver sees it. `sinkage` is the depth of the center of gravity, so that how
// well a guess carries over to another angle doesn't depend on where the caller put the origin.
// `surfaces` is only where the search for each tank's level starts.
pub data Pose { heel: F64, trim: F64, sinkage: F64, surfaces: List<Vector> = [] }

pub fn Equilibrium.pose(self) -> Pose {
  sinkage = -@position.height_of(@weight.center)
  surfaces = surfaces_of(@tanks, @position.up)
  Pose { heel: @position.heel, trim: @position.trim, sinkage, surfaces }
}

// In degrees. At 90 the ship stands on end, and heeling it only turns it on the spot.
pub const max_trim = 89.0

// Finds the equilibrium that the ship falls into from `start`, however far away that is. It floats
// the ship at each trim that it tries, so it's sure but takes many measurements.
pub fn settle(task: Task, start: Pose, measure: Geometry) -> Equilibrium fails Reason {
  claim if succeeds { is_balanced(result, task) }
  claim if succeeds { identical(result.position.heel, start.heel) }
  claim every correct(_, _, _, _, _) returned done { succeeds and identical(result, done.found) }

  found = fall_until_held(task, start, measure) catch reason {
    if reason is not :upends | :no_convergence { fail reason }
    float_if_content(task, start, measure) else fail reason
  }

  if read(task, found, measure).accept(task) is some(point) { return point }

  // Depth and trim were each found by themselves, and very fine tolerances can need them together.
  correct(task, found, measure).found
}

// Floats the ship at the trim that it has, if it has no trimming lever there or at any other trim.
// What's left of such a lever may be just the geometry's error, and leads nowhere.
fn float_if_content(task: Task, start: Pose, measure: Geometry) -> Pose? {
  claim if result is some(floated) { identical(floated.heel, start.heel) }

  var pose = copy start
  for trim in List.filled_by(45, i => F64(i - 22) * 4.0) + [start.trim] {
    lever = float_at(task, edit pose, trim, measure) catch _ { return none }
    if lever.abs() > task.settings.lever_tolerance { return none }
  }

  pose
}

// How many times over a ship can come to a balance that doesn't hold it.
const max_falls = 20

// Lets the ship fall in trim, and go on from any balance that a push would upset.
fn fall_until_held(task: Task, start: Pose, measure: Geometry) -> Pose fails Reason {
  claim if succeeds { identical(result.heel, start.heel) }

  var pose = fall(task, start, measure)

  // A search that ends on a knife edge has passed a trim that holds, so that side is tried first.
  first_side = if pose.trim > start.trim { -1.0 } else { 1.0 }

  // The other is pushed a little less, so that rounding can't choose between ends that are alike.
  var tipped =
    upset(task, pose, first_side, measure) else upset(task, pose, -0.9 * first_side, measure)
  for _ in 0..max_falls {
    falling = tipped else return pose
    side = (falling.trim - pose.trim).sign()
    pose = fall(task, falling, measure)
    tipped = upset(task, pose, side, measure)
  }

  fail :no_convergence
}

// In degrees. The first push in trim, and the shortest step of a fall. A knife edge from which the
// ship would fall by twice this much is noticed.
pub const trim_nudge = 0.005

// In degrees. An error in trim that's too small to show in the righting lever. A ship that's
// hardly held in trim has no trimming lever to speak of much further off than this.
fn sharp_trim(task: Task) -> F64 { (task.settings.lever_tolerance / task.scale()).to_degrees() }

// A trimming lever that's too short for its sign to mean anything.
pub fn rounding(task: Task) -> F64 { min(task.scale() * 1e-14, task.settings.lever_tolerance) }

// Follows the trimming lever from `start` to a pose that has none.
fn fall(task: Task, start: Pose, measure: Geometry) -> Pose fails Reason {
  claim if succeeds { identical(result.heel, start.heel) }

  search = Search {
    start: start.trim,
    first_step: 0.1,
    longest_step: 4.0,
    limit: max_trim,
    beyond_limit: :upends,
    tolerance: task.settings.lever_tolerance,
    focus: Focus {
      accuracy: min(sharp_trim(task), trim_nudge / 2.0),
      rounding: rounding(task),
      // Few ships are stiffer in trim than this, per degree.
      steepest: (10.0 * task.scale()).to_radians(),
      shortest_step: trim_nudge,
    },
  }

  var pose = copy start
  trim = find_zero(search, tried => float_at(task, edit pose, tried, measure))
  Pose { ..pose, heel: start.heel, trim }
}

// In degrees. Each push after the first few is twice the last, up to most of a radian.
const pushes: List<F64> = [trim_nudge, 0.025] + List.filled_by(10, i => 0.1 * 2.0.powi(i))

// Tips a balanced ship by the bow (1) or the stern (-1) until it has a trimming lever, which takes
// further the looser the tolerance is. Returns that pose if the lever tips it further still.
fn upset(task: Task, balanced: Pose, side: F64, measure: Geometry) -> Pose? fails Reason {
  claim if succeeds and result is some(tipped) { identical(tipped.heel, balanced.heel) }

  tolerance = task.settings.lever_tolerance
  var pose = copy balanced, last = 0.0
  for count, push in pushes {
    trim = balanced.trim + push * side
    if trim.abs() > max_trim { break }

    // Trims that are close together may have no lever beyond the tolerance between them. So any
    // lever upsets the ship at the first push, and holds it if it has grown well by the second.
    restoring = float_at(task, edit pose, trim, measure) / side
    if restoring < -(if count == 0 { rounding(task) } else { tolerance }) { return pose }
    if restoring > tolerance or (count == 1 and rounding(task) < last < restoring / 2.0) { break }
    last = restoring
  }

  none
}

// Moves the pose to this trim and to the depth at which it floats. Returns the trimming lever.
fn float_at(task: Task, edit pose: Pose, trim: F64, measure: Geometry) -> F64 fails Reason {
  claim identical(pose.heel, old pose.heel)

  // A hull's size isn't known, so one that's still too light a million lengths down is all under.
  limit = task.scale() * 1e6
  search = Search {
    start: pose.sinkage,
    first_step: task.scale() / 16.0,
    longest_step: limit,
    limit,
    beyond_limit: :sinks,
    // An error in depth shows up in the trimming lever, and would mislead the search for trim.
    tolerance: min(task.settings.weight_tolerance, 1e-9),
  }

  // The liquids don't move as the depth changes.
  heel = pose.heel
  loading = load(task, heel, trim, pose.surfaces, measure)

  var lever = 0.0, excess = 0.0, surfaces = List<Vector>()
  var last = pose.sinkage, is_under = false
  sinkage = find_zero(search, tried => {
    reading = read_hull(task, Pose { heel, trim, sinkage: tried }, loading, measure)
    surfaces = reading.surfaces()
    lever = reading.trimming_lever

    // A hull that gains nothing from a step down is all under, and can't balance any better.
    is_under = -task.settings.weight_tolerance <= reading.excess < 0.0
      and tried - last >= search.first_step / 2.0
      and reading.excess <= excess + negligible
    excess = reading.excess
    last = tried
    if is_under { 0.0 } else { excess }
  }) catch reason {
    // A hull that's still too buoyant far above the water isn't sinking. It's been measured
    // wrongly.
    fail if reason is :sinks and excess > 0.0 { Reason.no_measurement } else { reason }
  }

  // Any depth will do for a hull that's all under. One that has only just got there goes further,
  // so that it stays under as it turns.
  has_dived = is_under and sinkage > pose.sinkage + 2.0 * search.first_step
  dive = if has_dived { 2.0 * task.scale() } else { 0.0 }
  pose = Pose { heel, trim, sinkage: sinkage + dive, surfaces }
  lever
}

// Lets the ship fall from `start`, and fails unless it comes to the `expected` trim and is held
// there. That takes many more measurements than slopes do.
pub fn fall_to(task: Task, start: Pose, expected: F64, measure: Geometry) -> Pose fails Reason {
  claim if succeeds { identical(result.heel, start.heel) }

  fallen = fall(task, start, measure)
  if not (fallen.trim - expected).abs() <= trim_nudge + 2.0 * sharp_trim(task) {
    fail :no_convergence
  }

  for side in [1.0, -1.0] {
    var pushed = copy fallen
    restoring = float_at(task, edit pushed, fallen.trim + trim_nudge * side, measure) * side
    if restoring < -rounding(task) { fail :no_convergence }
  }

  fallen
}

// One measurement, and how far out of balance it is.
pub type Reading {
  pub readonly position: Position,
  pub readonly immersion: Immersion,
  pub readonly loading: Loading,
  // How much buoyancy exceeds weight, as a fraction of the weight.
  pub readonly excess: F64,
  // How far ahead of the weight the buoyancy acts. A positive lever lifts the bow.
  pub readonly trimming_lever: F64,
}

spec fn is_true_reading(reading: Reading, task: Task) -> Bool {
  opaque
  Immersion { volume, center } = reading.immersion
  weight = reading.loading.weight
  has_true_up(reading.position)
    and identical(reading.excess, volume * task.water_density / weight.amount - 1.0)
    and if volume > 0.0 {
      identical(reading.trimming_lever, distance_ahead(reading.position, weight.center, center))
    }
}

pub fn read(task: Task, pose: Pose, measure: Geometry) -> Reading fails Reason {
  claim if succeeds {
    is_true_reading(result, task) and identical(result.position.heel, pose.heel)
  }

  claim if succeeds { was_measured(:hull, result.position, result.immersion) }
  claim if succeeds {
    Loading { weight, liquids } = result.loading
    keeps_liquids(liquids, result.position.heel, result.position.trim, task)
      and is_whole_weight(weight, liquids, task)
  }

  read_hull(task, pose, load(task, pose.heel, pose.trim, pose.surfaces, measure), measure)
}

// Measures just the hull, given the loading at this pose's heel and trim. If the hull is `known`,
// it's only estimated.
pub fn read_hull(
  task: Task,
  pose: Pose,
  take loading: Loading,
  measure: Geometry,
  known: Likeness? = none,
) -> Reading fails Reason {
  claim if succeeds {
    is_true_reading(result, task) and identical(result.position.heel, pose.heel)
  }

  claim if succeeds and known is none { was_measured(:hull, result.position, result.immersion) }
  claim if succeeds {
    identical((result.position.trim, result.loading), (pose.trim, loading))
  }

  weight = loading.weight
  position = Position.holding(weight.center, pose.sinkage, pose.heel, pose.trim)
  immersion = known?.estimate(position) else immersion_at(:hull, position, measure)
  offset = immersion.center - weight.center
  Reading {
    position,
    immersion,
    loading,
    excess: immersion.volume * task.water_density / weight.amount - 1.0,
    trimming_lever: if immersion.volume > 0.0 { position.ahead().dot(offset) } else { 0.0 },
  }
}

pub fn Reading.measurement(self) -> Measurement {
  Measurement { position: @position, immersion: @immersion }
}

pub fn Reading.surfaces(self) -> List<Vector> { surfaces_of(@loading.liquids, @position.up) }

pub fn Reading.is_close(self, task: Task) -> Bool {
  @immersion.volume > 0.0
    and @excess.abs() <= task.settings.weight_tolerance
    and @trimming_lever.abs() <= task.settings.lever_tolerance
}

pub fn Reading.accept(self, task: Task) -> Equilibrium? {
  claim if result is some(point) {
    identical(point.position, @position)
      and identical(point.immersion, @immersion)
      and identical(point.weight, @loading.weight)
      and identical(point.tanks, @loading.liquids)
      and point.immersion.volume > 0.0
      and if is_true_reading(self, task) { forces_balance(point, task) }
  }

  if not @is_close(task) { return none }
  Loading { weight, liquids } = @loading
  lever = -@position.left().dot(@immersion.center - weight.center)
  Equilibrium { position: @position, immersion: @immersion, lever, weight, tanks: liquids }
}
