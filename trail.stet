// Follows the ship outward from upright, starting each angle from the ones before it.

part proofs/steps

import ./balance { Equilibrium, Pose, is_balanced }
import ./correction { Correction, correct }
import ./fall { trim_nudge }
import ./geometry { Geometry }
import ./mirror { Mirror }
import ./reason { Reason }
import ./settle { settle }
import ./task { Task, full_turn }

pub type Outcome = solved(Equilibrium) | failed(Reason)

// What was found at one angle of heel.
pub data Point { heel: F64, outcome: Outcome }

pub fn Point.solution(self) -> read Equilibrium? {
  if @outcome is :solved(found) { found } else { none }
}

// A point that's marked solved is in balance, at the heel that it's listed under.
pub spec fn is_sound(point: Point, task: Task) -> Bool {
  if point.outcome is :solved(found) {
    is_balanced(found, task) and identical(found.position.heel, point.heel)
  }
}

pub spec fn are_sound(points: [Point], task: Task) -> Bool {
  every point in points { is_sound(point, task) }
}

// This is the part of being sound that the track's order needs, and it asks about no calls.
pub spec fn are_listed_truly(points: [Point]) -> Bool {
  every point in points {
    if point.outcome is :solved(found) { identical(found.position.heel, point.heel) }
  }
}

// A claim only knows of its own function's measurements, so it can only vouch for the new points.
pub spec fn adds_sound_points(before: [Point], after: [Point], task: Task) -> Bool {
  before.size <= after.size
    and (every i in 0..before.size { identical(after[i], before[i]) })
    and (every i in before.size..after.size { is_sound(after[i], task) })
}

pub spec fn holds(points: [Point], point: Point) -> Bool {
  any other in points { identical(other, point) }
}

// Every balance that was found is among the points, and so is every angle that a full search gave
// up on. A correction that fails only leads to a shorter step, or to a full search.
pub spec fn holds_every_answer(points: [Point]) -> Bool {
  (every correct(_, _, _, _, _) returned done { holds(points, solved_point(done.found)) })
    and (every settle(_, _, _) returned found { holds(points, solved_point(found)) })
    and (every settle(_, start, _) failed reason {
      holds(points, Point { heel: start.heel, outcome: :failed(reason) })
    })
}

spec fn solved_point(found: Equilibrium) -> Point {
  Point { heel: found.position.heel, outcome: :solved(found) }
}

// The points run from port to starboard, and no two have the same heel. A track ends at most one
// step of 90 degrees beyond a full turn.
pub spec fn is_in_order(points: [Point]) -> Bool {
  (every point in points { point.heel.abs() <= 450.0 }) and every j in 0..points.size {
    every i in 0..j { points[i].heel < points[j].heel }
  }
}

// The same, in any order.
pub spec fn have_own_heels(points: [Point]) -> Bool {
  (every point in points { point.heel.abs() <= 450.0 }) and every j in 0..points.size {
    every i in 0..j { points[i].heel != points[j].heel }
  }
}

// `outer` is further from upright than `inner` is, on the same side.
pub spec fn is_beyond(outer: F64, inner: F64) -> Bool {
  0.0 <= inner < outer or outer < inner <= 0.0
}

pub spec fn is_on_side(heel: F64, side: F64) -> Bool {
  (side == 1.0 and heel >= 0.0) or (side == -1.0 and heel <= 0.0)
}

pub spec fn runs_outward(points: [Point]) -> Bool {
  are_listed_truly(points)
    and (every point in points { point.heel.abs() <= 450.0 })
    and every j in 0..points.size {
      every i in 0..j { is_beyond(points[j].heel, points[i].heel) }
    }
}

// The angles that have been tried on one side, from upright outward.
pub data Trail {
  points: List<Point>,
  // Where a search starts, even after a failure. It comes from the latest solution.
  anchor: Pose,
  // The pose from which one smooth step led to the last point. There's none after a full search,
  // since the ship may have fallen to another trim, and won't go on falling.
  previous: Pose? = none,
} where points.size > 0

// In degrees. If a step this short is still trouble, the solution doesn't carry on smoothly.
const shortest_step = 0.01

// How many shortened steps one full step may take.
const max_tries = 64

// More steps than it takes to cover the widest range with the finest setting.
const most_steps = 400_000

pub fn Trail.from_upright(task: Task, measure: Geometry) -> Trail {
  claim are_sound(result.points, task)
  claim holds_every_answer(result.points)
  claim result.points.size == 1 and result.points[0].heel == 0.0 and runs_outward(result.points)

  level = Pose { heel: 0.0, trim: 0.0, sinkage: 0.0 }
  upright = search_from(level, task, measure)
  Trail { points: [upright], anchor: upright.solution()?.pose() else level }
}

pub fn Trail.end(self) -> Point { @points[@points.size - 1] }

// Goes on to `heel` in equal steps, none of them longer than the settings allow.
pub fn Trail.extend_to(edit self, heel: F64, task: Task, edit mirror: Mirror, measure: Geometry) {
  proved require 0.001 <= task.settings.max_step <= 90.0 and heel.abs() <= 360.0
  proved require runs_outward(@points) and (heel == @end().heel or is_beyond(heel, @end().heel))
  claim adds_sound_points(old @points, @points, task)
  claim holds_every_answer(@points)
  claim if not task.settings.is_symmetric { Mirror.offer never called }
  claim runs_outward(@points) and @end().heel == heel

  for _ in 0..most_steps {
    // No step goes past the angle that the trail is going to.
    invariant runs_outward(@points) and (heel == @end().heel or is_beyond(heel, @end().heel))

    left = heel - @end().heel

    // Rounding shouldn't turn one step of just the longest length into two.
    steps = (left.abs() / task.settings.max_step - 1e-6).ceil()
    if steps <= 1.0 { break }
    proof equal_step_falls_short(@end().heel, heel, task.settings.max_step, steps)
    @step_to(@end().heel + left / steps, task, edit mirror, measure)
  }

  if @end().heel != heel { @step_to(heel, task, edit mirror, measure) }
}

// Goes on past the requested angles until a ship that's let go upright would have stopped rolling
// this way, and until the trail doesn't end on a resting angle, whose far side has to be seen.
// `side` is 1 for starboard and -1 for port.
pub fn Trail.run_on(edit self, side: F64, task: Task, edit mirror: Mirror, measure: Geometry) {
  proved require 0.001 <= task.settings.max_step <= 90.0
  proved require runs_outward(@points) and is_on_side(@end().heel, side)
  claim runs_outward(@points) and is_on_side(@end().heel, side)
  claim adds_sound_points(old @points, @points, task)
  claim holds_every_answer(@points)
  claim if not task.settings.is_symmetric { Mirror.offer never called }

  tolerance = task.settings.lever_tolerance
  var is_held =
    @points.any(point => point.solution() is some(found) and found.lever * side > tolerance)
  for _ in 0..most_steps {
    invariant runs_outward(@points) and is_on_side(@end().heel, side)
    invariant adds_sound_points(old @points, @points, task)
    invariant holds_every_answer(@points)

    last = @end().solution() else break
    if last.lever * side > tolerance { is_held = true }
    if (is_held and last.lever.abs() > tolerance) or @end().heel.abs() > full_turn { break }
    @step_to(@end().heel + side * task.settings.max_step, task, edit mirror, measure)
  }
}

// Takes one step, in shorter ones if it gives trouble. If those do too, the ship has fallen to
// another trim or can't be floated, and a full search finds out which. That search is made where
// the trouble is, since the ship may float again by the end of the step.
fn Trail.step_to(edit self, heel: F64, task: Task, edit mirror: Mirror, measure: Geometry) {
  proved require runs_outward(@points) and is_beyond(heel, @end().heel) and heel.abs() <= 450.0
  claim adds_sound_points(old @points, @points, task)
  claim holds_every_answer(@points)
  claim if not task.settings.is_symmetric { Mirror.offer never called }
  claim runs_outward(@points) and @end().heel == heel

  var step = heel - @end().heel, shortest = shortest_step
  for _ in 0..max_tries {
    invariant runs_outward(@points) and is_beyond(heel, @end().heel)
    invariant is_step_toward(step, @end().heel, heel) and shortest >= shortest_step
    invariant adds_sound_points(old @points, @points, task)
    invariant holds_every_answer(@points)

    from = @end().heel
    next = if (heel - from).abs() <= step.abs() * 1.25 { heel } else { from + step }
    proof short_step_falls_short(from, heel, step, next)
    guess = @predict(next) else break
    corrected: Correction? = correct(task, guess, measure, mirror.at(next), @anchor.trim) catch _ {
      none
    }

    half = (next - from) / 2.0
    if corrected is some(done) {
      @add(Point { heel: next, outcome: :solved(done.found) }, some(copy @anchor))
      if task.settings.is_symmetric and done.likeness is some(likeness) { mirror.offer(likeness) }
    } else if half.abs() >= shortest {
      step = half
      continue
    } else {
      @add(search_from(Pose { ..copy @anchor, heel: next }, task, measure), none)

      // Where every correction fails, this keeps the searches to a few for each full step.
      shortest *= 4.0
    }

    if next == heel { return }
    step *= if corrected is none { 4.0 } else { 2.0 }
  }

  @add(search_from(Pose { ..@anchor, heel }, task, measure), none)
}

fn Trail.add(edit self, point: Point, previous: Pose?) {
  @points.push(point)
  @previous = previous
  match point.outcome {
    :solved(found) => @anchor = found.pose()
    // The last trim was on the brink, and the ship could upend from there at every later angle.
    :failed(:upends) => @anchor.trim = 0.0
    :failed(_) => {}
  }
}

// Guesses the pose at `heel` from the last two points. Returns none if the last one failed.
fn Trail.predict(self, heel: F64) -> Pose? {
  last = (try @end().solution()).pose()
  unchanged = Pose { ..last, heel }
  before = @previous else return unchanged

  // Two points that are very close give a slope that's mostly rounding.
  if (heel - last.heel).abs() > 4.0 * (last.heel - before.heel).abs() { return unchanged }
  guess = on_line(before, last, heel)

  // Beyond level there may be an opposite trim, which holds the ship just as well as its own.
  if guess.trim * last.trim < 0.0 { Pose { ..guess, trim: last.trim } } else { guess }
}

// Solves an angle between two solutions, of which the ship passed through `inner` first.
pub fn solve_between(
  inner: Equilibrium,
  outer: Equilibrium,
  heel: F64,
  task: Task,
  mirror: Mirror,
  measure: Geometry,
) -> Point {
  claim is_sound(result, task)
  claim identical(result.heel, heel) and are_listed_truly([result])
  claim holds_every_answer([result])

  start = inner.pose()

  // Both ends hold in trim, so a likeness that's only close by is enough here.
  known = mirror.nearest(heel)
  guess = on_line(start, outer.pose(), heel)
  found = correct(task, guess, measure, known, start.trim).found catch _ {
    // If the ship could as well fall by either end, it has to go the way that it went to `outer`.
    lean = (outer.position.trim - start.trim).clamp(-trim_nudge, trim_nudge)
    return search_from(Pose { ..start, heel, trim: start.trim + lean }, task, measure)
  }

  Point { heel, outcome: :solved(found) }
}

// Returns the pose at `heel` on the straight line through two others.
fn on_line(a: Pose, b: Pose, heel: F64) -> Pose {
  share = (heel - a.heel) / (b.heel - a.heel)
  Pose {
    heel,
    trim: a.trim + (b.trim - a.trim) * share,
    sinkage: a.sinkage + (b.sinkage - a.sinkage) * share,
    // A full tank's level is anywhere above it, and so has no trend to follow.
    surfaces: b.surfaces,
  }
}

fn search_from(start: Pose, task: Task, measure: Geometry) -> Point {
  claim is_sound(result, task)
  claim identical(result.heel, start.heel) and are_listed_truly([result])
  claim holds_every_answer([result])

  found = settle(task, start, measure) catch reason {
    return Point { heel: start.heel, outcome: :failed(reason) }
  }

  Point { heel: start.heel, outcome: :solved(found) }
}
