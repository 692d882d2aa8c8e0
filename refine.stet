// Solves more angles where a track is too coarse to show what happens.

part proofs/intervals

import ./balance { Equilibrium }
import ./geometry { Geometry }
import ./mirror { Mirror }
import ./openings { flooding_accuracy }
import ./space { Immersion, Position, Vector }
import ./task { Task }
import ./trail {
  Point, are_listed_truly, are_sound, have_own_heels, holds_every_answer, is_in_order,
  solve_between,
}

// Two solutions with no other point between them. `inner` is the one that's closer to upright.
type Interval {
  inner: Equilibrium,
  outer: Equilibrium,
  // It was cut from an interval with no lever at either end.
  is_from_flat: Bool = false,
}

// Every third pass halves each interval, so this is enough to reach the narrowest one.
const max_passes = 200

// In degrees. If the lever changes sign within this much and is never zero, it has jumped.
const narrowest = 1e-11

// In degrees. How close to a resting angle the lever on each side is sampled.
const beside = 0.01

// How far along to look between two zeros of the lever. It's no simple fraction, since a regular
// shape has its resting angles evenly spaced, and the middle could be another of them.
const golden_section = 0.381966

// Returns the points to add to a track, which runs from port to starboard. A point that failed is
// among them, so that no rest or opening is vouched for across it.
pub fn refine(
  track: [Point],
  openings: [Vector],
  task: Task,
  mirror: Mirror,
  measure: Geometry,
) -> List<Point> {
  proved require is_in_order(track) and are_listed_truly(track)
  claim have_own_heels(track + result)
  claim are_sound(result, task)
  claim holds_every_answer(result)

  var added = List<Point>(), intervals = intervals_of(track)
  for pass in 0..max_passes {
    invariant have_own_heels(track + added) and are_unexplored(intervals, track + added)
    invariant holds_every_answer(added)

    var halves = List<Interval>()
    for done, interval in intervals {
      invariant have_own_heels(track + added)
      invariant are_unexplored(intervals[done..], track + added)
        and are_unexplored(halves, track + added)
      invariant every half in halves {
        every other in intervals[done..] { are_apart(half, other) }
      }

      invariant holds_every_answer(added)

      share = interval.share_for_lever(task.settings.lever_tolerance)
        else interval.share_for_opening(openings)
        else continue
      point = solve_between(
        interval.inner,
        interval.outer,
        interval.split(share, pass),
        task,
        mirror,
        measure,
      )
      added.push(point)
      middle = point.solution() else continue
      is_from_flat = interval.is_flat(task.settings.lever_tolerance)
      first = Interval { inner: interval.inner, outer: middle, is_from_flat }
      second = Interval { inner: middle, outer: interval.outer, is_from_flat }
      proof halves_stay_apart(interval, first, second, intervals[done + 1..])
      proof halves_stay_apart(interval, first, second, halves)
      halves.push(first)
      halves.push(second)
    }

    intervals = halves
  }

  added
}

fn intervals_of(track: [Point]) -> List<Interval> {
  proved require is_in_order(track) and are_listed_truly(track)
  claim are_unexplored(result, track)

  var intervals = List<Interval>()
  for i in 1..track.size {
    invariant every interval in intervals {
      interval.inner.position.heel <= track[i - 1].heel
        and interval.outer.position.heel <= track[i - 1].heel
    }

    a = track[i - 1].solution() else continue
    b = track[i].solution() else continue
    is_to_port = a.position.heel < 0.0
    intervals.push(
      if is_to_port { Interval { inner: b, outer: a } } else { Interval { inner: a, outer: b } }
    )
  }

  intervals
}

fn Interval.width(self) -> F64 { (@outer.position.heel - @inner.position.heel).abs() }

fn Interval.is_flat(self, tolerance: F64) -> Bool {
  @inner.lever.abs() <= tolerance and @outer.lever.abs() <= tolerance
}

// Returns the heel that's `share` of the way outward. Estimates can keep falling on one side of
// what they aim at, so every third pass takes the middle.
fn Interval.split(self, share: F64, pass: Int) -> F64 {
  claim if is_in_range(self) and @width() > narrowest { is_inside(result, self) }

  (from, to) = (@inner.position.heel, @outer.position.heel)
  estimate = from + (to - from) * share
  if pass % 3 != 2 and min(from, to) < estimate < max(from, to) {
    estimate
  } else {
    (from + to) / 2.0
  }
}

// Returns how far along to look for a zero of the lever, or for the lever just beside a zero.
// Without the second, a ship that lolls by less than a step would pass for stable upright.
fn Interval.share_for_lever(self, tolerance: F64) -> F64? {
  claim if result is not none { not @width() <= narrowest }

  (inner, outer) = (@inner.lever, @outer.lever)
  is_inner_zero = inner.abs() <= tolerance
  is_outer_zero = outer.abs() <= tolerance
  if is_inner_zero or is_outer_zero {
    if @width() <= 2.0 * beside { return none }

    if @is_flat(tolerance) {
      // A lever that's running along the tolerance isn't at two rests, but another point could
      // look as if it were, by the least noise.
      is_marginal = min(inner, outer) > tolerance / 2.0 or max(inner, outer) < -tolerance / 2.0

      // Two zeros may be different rests. They're one if there's no lever between them either.
      return if @is_from_flat or is_marginal { none } else { golden_section }
    }

    return if is_inner_zero { beside / @width() } else { 1.0 - beside / @width() }
  }

  if (inner > 0.0) == (outer > 0.0) or @width() <= narrowest { return none }
  inner / (inner - outer)
}

// Returns how far along to look for an opening that goes under in this interval.
fn Interval.share_for_opening(self, openings: [Vector]) -> F64? {
  claim if result is not none { not @width() <= narrowest }

  if @width() <= flooding_accuracy { return none }
  for place in openings {
    (inner, outer) = (@inner.position.height_of(place), @outer.position.height_of(place))
    if inner <= 0.0 or outer > 0.0 { continue }

    // Once one end is very close, keeping this far from it lands on the other side of the crossing.
    margin = flooding_accuracy / 2.0 / @width()
    return (inner / (inner - outer)).clamp(margin, 1.0 - margin)
  }

  none
}
