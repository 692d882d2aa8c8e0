// Finds the depth and trim at which the ship floats, at one angle of heel.

import vectors { Vec2, vec2 }
import ./geometry { Geometry, immersion_at, was_measured }
import ./level { Liquid, negligible }
import ./loading { Loading, is_whole_weight, keeps_liquids, load, surfaces_of }
import ./mirror { Likeness, Measurement }
import ./search { Focus, Reason, Search, find_zero }
import ./space { Immersion, Position, Vector, distance_ahead, distance_to_starboard, has_true_up }
import ./task { Task, Weight }

// A position in which weight and buoyancy balance, both vertically and fore and aft.
pub data Equilibrium {
  position: Position,
  // What the geometry measured in that position.
  immersion: Immersion,
  // The righting lever, GZ: how far to starboard of the weight the buoyancy acts, horizontally. A
  // positive lever rolls the ship to port, so it rights a positive heel.
  lever: F64,
  // The whole ship's weight, and its center of gravity with the liquids as they lie there.
  weight: Weight,
  // The liquid in each of the ship's tanks, in the caller's order.
  tanks: List<Liquid>,
}

// Says what it takes for a point to be accepted. The solver doesn't use this.
pub spec fn is_balanced(point: Equilibrium, task: Task) -> Bool {
  was_measured(:hull, point.position, point.immersion)
    and point.immersion.volume > 0.0
    and keeps_liquids(point.tanks, point.position.heel, point.position.trim, task)
    and is_whole_weight(point.weight, point.tanks, task)
    and forces_balance(point, task)
}

spec fn forces_balance(point: Equilibrium, task: Task) -> Bool {
  opaque
  buoyancy = point.immersion.volume * task.water_density
  (gravity, center) = (point.weight.center, point.immersion.center)
  has_true_up(point.position)
    and (buoyancy / point.weight.amount - 1.0).abs() <= task.settings.weight_tolerance
    and distance_ahead(point.position, gravity, center).abs() <= task.settings.lever_tolerance
    and identical(point.lever, distance_to_starboard(point.position, gravity, center))
}

// A position as the solver sees it. `sinkage` is the depth of the center of gravity, so that how
// well a guess carries over to another angle doesn't depend on where the caller put the origin.
// `surfaces` is only where the search for each tank's level starts.
pub data Pose { heel: F64, trim: F64, sinkage: F64, surfaces: List<Vector> = [] }

pub fn Equilibrium.pose(self) -> Pose {
  sinkage = -@position.height_of(@weight.center)
  surfaces = surfaces_of(@tanks, @position.up)
  Pose { heel: @position.heel, trim: @position.trim, sinkage, surfaces }
}

// In degrees. At 90 the ship stands on end, and heeling it only turns it on the spot.
const max_trim = 89.0

// Finds the equilibrium that the ship falls into from `start`, however far away that is. It floats
// the ship at each trim that it tries, so it's sure but takes many measurements.
pub fn settle(task: Task, start: Pose, measure: Geometry) -> Equilibrium fails Reason {
  claim if succeeds { is_balanced(result, task) }
  claim if succeeds { identical(result.position.heel, start.heel) }
  claim every correct(_, _, _, _, _) returned done { succeeds and identical(result, done.found) }

  found = fall_until_held(task, start, measure) catch reason {
    if reason is not :upends | :no_convergence { fail reason }
    float_if_content(task, start, measure) else fail reason
  }

  if read(task, found, measure).accept(task) is some(point) { return point }

  // Depth and trim were each found by themselves, and very fine tolerances can need them together.
  correct(task, found, measure).found
}

// Floats the ship at the trim that it has, if it has no trimming lever there or at any other trim.
// What's left of such a lever may be just the geometry's error, and leads nowhere.
fn float_if_content(task: Task, start: Pose, measure: Geometry) -> Pose? {
  claim if result is some(floated) { identical(floated.heel, start.heel) }

  var pose = copy start
  for trim in List.filled_by(45, i => F64(i - 22) * 4.0) + [start.trim] {
    lever = float_at(task, edit pose, trim, measure) catch _ { return none }
    if lever.abs() > task.settings.lever_tolerance { return none }
  }

  pose
}

// How many times over a ship can come to a balance that doesn't hold it.
const max_falls = 20

// Lets the ship fall in trim, and go on from any balance that a push would upset.
fn fall_until_held(task: Task, start: Pose, measure: Geometry) -> Pose fails Reason {
  claim if succeeds { identical(result.heel, start.heel) }

  var pose = fall(task, start, measure)

  // A search that ends on a knife edge has passed a trim that holds, so that side is tried first.
  first_side = if pose.trim > start.trim { -1.0 } else { 1.0 }

  // The other is pushed a little less, so that rounding can't choose between ends that are alike.
  var tipped =
    upset(task, pose, first_side, measure) else upset(task, pose, -0.9 * first_side, measure)
  for _ in 0..max_falls {
    falling = tipped else return pose
    side = (falling.trim - pose.trim).sign()
    pose = fall(task, falling, measure)
    tipped = upset(task, pose, side, measure)
  }

  fail :no_convergence
}

// In degrees. The first push in trim, and the shortest step of a fall. A knife edge from which the
// ship would fall by twice this much is noticed.
pub const trim_nudge = 0.005

// In degrees. An error in trim that's too small to show in the righting lever. A ship that's
// hardly held in trim has no trimming lever to speak of much further off than this.
fn sharp_trim(task: Task) -> F64 { (task.settings.lever_tolerance / task.scale()).to_degrees() }

// A trimming lever that's too short for its sign to mean anything.
fn rounding(task: Task) -> F64 { min(task.scale() * 1e-14, task.settings.lever_tolerance) }

// Follows the trimming lever from `start` to a pose that has none.
fn fall(task: Task, start: Pose, measure: Geometry) -> Pose fails Reason {
  claim if succeeds { identical(result.heel, start.heel) }

  search = Search {
    start: start.trim,
    first_step: 0.1,
    longest_step: 4.0,
    limit: max_trim,
    beyond_limit: :upends,
    tolerance: task.settings.lever_tolerance,
    focus: Focus {
      accuracy: min(sharp_trim(task), trim_nudge / 2.0),
      rounding: rounding(task),
      // Few ships are stiffer in trim than this, per degree.
      steepest: (10.0 * task.scale()).to_radians(),
      shortest_step: trim_nudge,
    },
  }

  var pose = copy start
  trim = find_zero(search, tried => float_at(task, edit pose, tried, measure))
  Pose { ..pose, heel: start.heel, trim }
}

// In degrees. Each push after the first few is twice the last, up to most of a radian.
const pushes: List<F64> = [trim_nudge, 0.025] + List.filled_by(10, i => 0.1 * 2.0.powi(i))

// Tips a balanced ship by the bow (1) or the stern (-1) until it has a trimming lever, which takes
// further the looser the tolerance is. Returns that pose if the lever tips it further still.
fn upset(task: Task, balanced: Pose, side: F64, measure: Geometry) -> Pose? fails Reason {
  claim if succeeds and result is some(tipped) { identical(tipped.heel, balanced.heel) }

  tolerance = task.settings.lever_tolerance
  var pose = copy balanced, last = 0.0
  for count, push in pushes {
    trim = balanced.trim + push * side
    if trim.abs() > max_trim { break }

    // Trims that are close together may have no lever beyond the tolerance between them. So any
    // lever upsets the ship at the first push, and holds it if it has grown well by the second.
    restoring = float_at(task, edit pose, trim, measure) / side
    if restoring < -(if count == 0 { rounding(task) } else { tolerance }) { return pose }
    if restoring > tolerance or (count == 1 and rounding(task) < last < restoring / 2.0) { break }
    last = restoring
  }

  none
}

// Moves the pose to this trim and to the depth at which it floats. Returns the trimming lever.
fn float_at(task: Task, edit pose: Pose, trim: F64, measure: Geometry) -> F64 fails Reason {
  claim identical(pose.heel, old pose.heel)

  // A hull's size isn't known, so one that's still too light a million lengths down is all under.
  limit = task.scale() * 1e6
  search = Search {
    start: pose.sinkage,
    first_step: task.scale() / 16.0,
    longest_step: limit,
    limit,
    beyond_limit: :sinks,
    // An error in depth shows up in the trimming lever, and would mislead the search for trim.
    tolerance: min(task.settings.weight_tolerance, 1e-9),
  }

  // The liquids don't move as the depth changes.
  heel = pose.heel
  loading = load(task, heel, trim, pose.surfaces, measure)

  var lever = 0.0, excess = 0.0, surfaces = List<Vector>()
  var last = pose.sinkage, is_under = false
  sinkage = find_zero(search, tried => {
    reading = read_hull(task, Pose { heel, trim, sinkage: tried }, loading, measure)
    surfaces = reading.surfaces()
    lever = reading.trimming_lever

    // A hull that gains nothing from a step down is all under, and can't balance any better.
    is_under = -task.settings.weight_tolerance <= reading.excess < 0.0
      and tried - last >= search.first_step / 2.0
      and reading.excess <= excess + negligible
    excess = reading.excess
    last = tried
    if is_under { 0.0 } else { excess }
  }) catch reason {
    // A hull that's still too buoyant far above the water isn't sinking. It's been measured
    // wrongly.
    fail if reason is :sinks and excess > 0.0 { Reason.no_measurement } else { reason }
  }

  // Any depth will do for a hull that's all under. One that has only just got there goes further,
  // so that it stays under as it turns.
  has_dived = is_under and sinkage > pose.sinkage + 2.0 * search.first_step
  dive = if has_dived { 2.0 * task.scale() } else { 0.0 }
  pose = Pose { heel, trim, sinkage: sinkage + dive, surfaces }
  lever
}

const max_corrections = 10

// In degrees. An equilibrium that's further than this from its guess may not be the one that the
// ship would reach, since a hull can have several at one heel.
const max_trim_correction = 2.0

// An equilibrium, and the hull's likeness there if its slopes were measured and not borrowed.
pub data Correction { found: Equilibrium, likeness: Likeness? }

// Finds the equilibrium that's close to `guess` in a few measurements, or in about one if the hull
// is `known` there. It fails at the first sign of trouble, so that its caller can try a better
// guess. It's trouble if the ship wouldn't get there `from` the trim that it had, or be held there.
pub fn correct(
  task: Task,
  guess: Pose,
  measure: Geometry,
  known: Likeness? = none,
  from: F64? = none,
) -> Correction fails Reason {
  claim if succeeds { is_balanced(result.found, task) }
  claim if succeeds { identical(result.found.position.heel, guess.heel) }

  if not guess.trim.abs() <= max_trim { fail :upends }

  // A likeness can mislead, so it never decides that a guess is trouble.
  if known is some(borrowed) {
    quick: Equilibrium? = correct_by(borrowed, task, guess, from, measure) catch _ { none }
    if quick is some(found) { return Correction { found, likeness: none } }
  }

  here = read(task, guess, measure)
  (slopes, likeness) = measure_slopes(task, guess, here, measure)
  found = converge(task, guess, from, here, here.accept(task), slopes, 0.0, measure)
  Correction { found, likeness: likeness.through(found.position, found.immersion) }
}

// Takes the hull's slopes from a likeness, and the first step too if that's at the same heel. The
// tanks are measured as always, since they may make this side less stiff than the other.
fn correct_by(
  likeness: Likeness,
  task: Task,
  guess: Pose,
  from: F64?,
  measure: Geometry,
) -> Equilibrium fails Reason {
  claim if succeeds { is_balanced(result, task) }
  claim if succeeds { identical(result.position.heel, guess.heel) }

  loading = load(task, guess.heel, guess.trim, guess.surfaces, measure)
  estimate = read_hull(task, guess, loading, measure, likeness)
  (slopes, _) = measure_slopes(task, guess, estimate, measure, likeness)
  doubt = stiffness_lost_over(likeness.distance_to(estimate.position, task.scale()))
  if not slopes.spare_stiffness(task) >= doubt { fail :no_convergence }

  // An estimate is enough to step away from a guess, but never to accept one.
  is_sharp = estimate.blur(slopes, task) <= task.settings.lever_tolerance
  if not (estimate.is_close(task) and is_sharp) and likeness.is_at(guess.heel) {
    return converge(task, guess, from, estimate, none, slopes, doubt, measure)
  }

  here = read_hull(task, guess, loading, measure)
  converge(task, guess, from, here, here.accept(task), slopes, doubt, measure)
}

// Goes from the reading at `guess` to the equilibrium, by Broyden's method. `accepted` is the
// guess itself, if it was measured and balances. `doubt` is how much less stiff in trim the ship
// could be there than the slopes say.
fn converge(
  task: Task,
  guess: Pose,
  from: F64?,
  take first: Reading,
  accepted: Equilibrium?,
  first_slopes: Slopes,
  doubt: F64,
  measure: Geometry,
) -> Equilibrium fails Reason {
  // A claim only knows of its own function's measurements, so the caller vouches for the guess.
  claim if succeeds {
    is_balanced(result, task) or identical(accepted, some(result))
  }

  claim if succeeds {
    identical(result.position.heel, guess.heel) or identical(accepted, some(result))
  }

  var reading = first, slopes = first_slopes
  spare = slopes.spare_stiffness(task)
  if not spare >= 0.0 { fail :no_convergence }

  var trim = guess.trim, sinkage = guess.sinkage, best = accepted
  for _ in 0..max_corrections {
    invariant identical(best, accepted)
      or if best is some(point) {
        is_balanced(point, task) and identical(point.position.heel, guess.heel)
      }

    blur = reading.blur(slopes, task)
    if best is not none and blur <= task.settings.lever_tolerance { break }
    step = slopes.step_to_zero(reading.errors())
    sinkage += step.x * task.scale()
    trim += step.y.to_degrees()
    is_near = (sinkage - guess.sinkage).abs() <= task.scale()
      and (trim - guess.trim).abs() <= max_trim_correction
      and trim.abs() <= max_trim

    if not is_near { break }
    pose = Pose { heel: guess.heel, trim, sinkage, surfaces: reading.surfaces() }
    next = read(task, pose, measure) catch reason {
      if best is none { fail reason }
      break
    }

    // Coarse geometry can't do much better than the tolerance that was chosen for it.
    if best is not none and next.blur(slopes, task) > blur / 2.0 { break }
    reading = next
    if reading.accept(task) is some(point) { best = point }
    slopes.learn(step, reading.errors())
  }

  found = best else fail :no_convergence

  // Liquid that starts to run, as from one space into another, can take any amount of stiffness at
  // once. The steps' own slopes then show it.
  has_surged =
    not slopes.spare_stiffness(task) >= spare / 2.0 and task.tanks.any(tank => tank.amount > 0.0)

  // The ship has to be held all the way from its last trim to a little beyond this one.
  last_trim = from else found.position.trim
  reach = (last_trim - found.position.trim).abs() + reading.trim_error(slopes, task) + trim_nudge
  needed = stiffness_lost_over(reach.to_radians() * task.scale())
  is_at_risk = has_surged or spare - doubt - needed < stiffness_at_risk(task, guess, found.pose())
  local = if is_at_risk { steady_slopes(task, found.pose(), measure) } else { first_slopes }

  // Slopes can't tell that if running liquid already takes half of the hull's stiffness.
  if local.spare_stiffness(task) >= max(needed, local.running.to_radians()) { return found }
  start = Pose { ..found.pose(), heel: guess.heel, trim: last_trim }
  read(task, fall_to(task, start, found.position.trim, measure), measure).accept(task) else found
}

// Lets the ship fall from `start`, and fails unless it comes to the `expected` trim and is held
// there. That takes many more measurements than slopes do.
fn fall_to(task: Task, start: Pose, expected: F64, measure: Geometry) -> Pose fails Reason {
  claim if succeeds { identical(result.heel, start.heel) }

  fallen = fall(task, start, measure)
  if not (fallen.trim - expected).abs() <= trim_nudge + 2.0 * sharp_trim(task) {
    fail :no_convergence
  }

  for side in [1.0, -1.0] {
    var pushed = copy fallen
    restoring = float_at(task, edit pushed, fallen.trim + trim_nudge * side, measure) * side
    if restoring < -rounding(task) { fail :no_convergence }
  }

  fallen
}

// The stiffness in trim is measured at the guess, and a short hull can lose all of it on the way
// to the equilibrium. A long hull with a close guess has far more to spare, and so needn't be
// measured again.
fn stiffness_at_risk(task: Task, guess: Pose, found: Pose) -> F64 {
  distance = (found.sinkage - guess.sinkage).abs()
    + (found.trim - guess.trim).abs().to_radians() * task.scale()
  stiffness_lost_over(distance)
}

// Returns a generous estimate of the stiffness, per degree, that a hull can lose as it moves.
fn stiffness_lost_over(distance: F64) -> F64 { (100.0 * distance).to_radians() }

// Measures the slopes again, and fails if the ship would fall away from this trim.
fn steady_slopes(task: Task, pose: Pose, measure: Geometry) -> Slopes fails Reason {
  (slopes, _) = measure_slopes(task, pose, read(task, pose, measure), measure)
  if not slopes.spare_stiffness(task) >= 0.0 { fail :no_convergence }
  slopes
}

// How each error changes with a step, whose x is sinkage in units of the task's scale and whose y
// is trim in radians. `running` is how far the liquids move the center of gravity ahead, per
// radian.
type Slopes { excess: Vec2<F64>, moment: Vec2<F64>, running: F64 }

// The step by which slopes are measured. It's long enough for geometry in single precision.
const slope_step = 1e-4

// Returns the whole ship's slopes, and those of just the hull.
fn measure_slopes(
  task: Task,
  pose: Pose,
  here: Reading,
  measure: Geometry,
  known: Likeness? = none,
) -> (Slopes, Likeness) fails Reason {
  deeper = Pose { ..pose, sinkage: pose.sinkage + slope_step * task.scale() }
  tipped = Pose { ..pose, trim: pose.trim + slope_step.to_degrees(), surfaces: here.surfaces() }
  at_depth = read_hull(task, deeper, here.loading, measure, known)
  shifted = load(task, tipped.heel, tipped.trim, tipped.surfaces, measure)
  at_trim = read_hull(task, tipped, shifted, measure, known)
  by_sinkage = (at_depth.errors() - here.errors()) / slope_step
  by_trim = (at_trim.errors() - here.errors()) / slope_step
  pivot = here.loading.weight.center
  slopes = Slopes {
    excess: vec2(by_sinkage.x, by_trim.x),
    moment: vec2(by_sinkage.y, by_trim.y),
    running: (shifted.weight.center.x - pivot.x) / slope_step,
  }

  (slopes, Likeness(pivot, here.measurement(), at_depth.measurement(), at_trim.measurement()))
}

// A hull that's all under water gains nothing by sinking, but for rounding.
fn Slopes.is_under(self) -> Bool { @excess.x <= 1e-7 }

// Returns the trimming lever that one more degree of trim would add, if the ship stayed afloat.
fn Slopes.trim_stiffness(self) -> F64 {
  // A hull that's all under water doesn't change its depth as it trims.
  per_radian = if @is_under() { @moment.y } else { @excess.cross(@moment) / @excess.x }
  per_radian.to_radians()
}

// Returns how much of that the ship could lose and not fall away. A hull that's content at any trim
// has none but for rounding, so it may lose what would take a radian of trim to give a lever.
fn Slopes.spare_stiffness(self, task: Task) -> F64 {
  @trim_stiffness() + task.settings.lever_tolerance.to_radians()
}

// Returns the step that would cancel both errors, or just the moment of a hull that's all under.
// It isn't finite if there's no such step.
fn Slopes.step_to_zero(self, errors: Vec2<F64>) -> Vec2<F64> {
  if @is_under() { return vec2(0.0, -errors.y / @moment.y) }
  vec2(errors.y * @excess.y - errors.x * @moment.y, errors.x * @moment.x - errors.y * @excess.x)
    / @excess.cross(@moment)
}

// Changes the slopes as little as it takes to explain the errors that the step left.
fn Slopes.learn(edit self, step: Vec2<F64>, errors: Vec2<F64>) {
  if not @is_under() { @excess += step * (errors.x / step.length_squared()) }
  @moment += step * (errors.y / step.length_squared())
}

// One measurement, and how far out of balance it is.
type Reading {
  position: Position,
  immersion: Immersion,
  loading: Loading,
  // How much buoyancy exceeds weight, as a fraction of the weight.
  excess: F64,
  // How far ahead of the weight the buoyancy acts. A positive lever lifts the bow.
  trimming_lever: F64,
}

spec fn is_true_reading(reading: Reading, task: Task) -> Bool {
  opaque
  Immersion { volume, center } = reading.immersion
  weight = reading.loading.weight
  has_true_up(reading.position)
    and identical(reading.excess, volume * task.water_density / weight.amount - 1.0)
    and if volume > 0.0 {
      identical(reading.trimming_lever, distance_ahead(reading.position, weight.center, center))
    }
}

fn read(task: Task, pose: Pose, measure: Geometry) -> Reading fails Reason {
  claim if succeeds {
    is_true_reading(result, task) and identical(result.position.heel, pose.heel)
  }

  claim if succeeds { was_measured(:hull, result.position, result.immersion) }
  claim if succeeds {
    Loading { weight, liquids } = result.loading
    keeps_liquids(liquids, result.position.heel, result.position.trim, task)
      and is_whole_weight(weight, liquids, task)
  }

  read_hull(task, pose, load(task, pose.heel, pose.trim, pose.surfaces, measure), measure)
}

// Measures just the hull, given the loading at this pose's heel and trim. If the hull is `known`,
// it's only estimated.
fn read_hull(
  task: Task,
  pose: Pose,
  take loading: Loading,
  measure: Geometry,
  known: Likeness? = none,
) -> Reading fails Reason {
  claim if succeeds {
    is_true_reading(result, task) and identical(result.position.heel, pose.heel)
  }

  claim if succeeds and known is none { was_measured(:hull, result.position, result.immersion) }
  claim if succeeds {
    identical((result.position.trim, result.loading), (pose.trim, loading))
  }

  weight = loading.weight
  position = Position.holding(weight.center, pose.sinkage, pose.heel, pose.trim)
  immersion = known?.estimate(position) else immersion_at(:hull, position, measure)
  offset = immersion.center - weight.center
  Reading {
    position,
    immersion,
    loading,
    excess: immersion.volume * task.water_density / weight.amount - 1.0,
    trimming_lever: if immersion.volume > 0.0 { position.ahead().dot(offset) } else { 0.0 },
  }
}

fn Reading.measurement(self) -> Measurement {
  Measurement { position: @position, immersion: @immersion }
}

fn Reading.surfaces(self) -> List<Vector> { surfaces_of(@loading.liquids, @position.up) }

// Returns the excess and the trimming moment, which is closer to linear than its lever is.
fn Reading.errors(self) -> Vec2<F64> { vec2(@excess, @trimming_lever * (1.0 + @excess)) }

// Returns a generous estimate of how far out the righting lever is. An error in trim moves the
// center of buoyancy, and so does one in weight unless the hull is all under. Even within the
// tolerances, that could change the sign of a small righting lever, and so invent a resting angle.
fn Reading.blur(self, slopes: Slopes, task: Task) -> F64 {
  by_weight = if slopes.is_under() { 0.0 } else { 4.0 * @excess.abs() }
  max(by_weight, @trim_error(slopes, task).to_radians()) * task.scale()
}

// Returns about how many degrees away the trim is that balances exactly.
fn Reading.trim_error(self, slopes: Slopes, task: Task) -> F64 {
  if @trimming_lever.abs() <= rounding(task) { return 0.0 }
  slopes.step_to_zero(@errors()).y.abs().to_degrees()
}

fn Reading.is_close(self, task: Task) -> Bool {
  @immersion.volume > 0.0
    and @excess.abs() <= task.settings.weight_tolerance
    and @trimming_lever.abs() <= task.settings.lever_tolerance
}

fn Reading.accept(self, task: Task) -> Equilibrium? {
  claim if result is some(point) {
    identical(point.position, @position)
      and identical(point.immersion, @immersion)
      and identical(point.weight, @loading.weight)
      and identical(point.tanks, @loading.liquids)
      and point.immersion.volume > 0.0
      and if is_true_reading(self, task) { forces_balance(point, task) }
  }

  if not @is_close(task) { return none }
  Loading { weight, liquids } = @loading
  lever = -@position.left().dot(@immersion.center - weight.center)
  Equilibrium { position: @position, immersion: @immersion, lever, weight, tanks: liquids }
}
