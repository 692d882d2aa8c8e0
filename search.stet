// Finds where a function of one number rises through zero, with no need for a good first guess.

import ./reason { Reason }

pub data Search {
  start: F64,
  first_step: F64,
  longest_step: F64,
  // The search stays between -limit and limit. These are its failures if the zero doesn't.
  limit: F64,
  below_limit: Reason,
  above_limit: Reason,
  tolerance: F64,
  focus: Focus? = none,
  plateau: Plateau? = none,
  // A place with zeros that may be close by on both sides. A step toward it goes at most half of
  // the way, or `first_step` if that's more, so that the nearer zero is met first.
  slows_toward: F64? = none,
}

// Asks for the zero itself. An error that changes slowly is within the tolerance far from there.
pub data Focus {
  // How close the zero has to be, by the slope between the last two probes.
  accuracy: F64,
  // An error that's no larger than this is a zero, whatever the slope.
  rounding: F64,
  // A small error may be close to its zero. So a step is shorter than `first_step` if this slope
  // would get there sooner, down to `shortest_step`.
  steepest: F64,
  shortest_step: F64,
}

// Lets the search end where the error has stopped rising, just short of zero.
pub data Plateau {
  // How far short of zero that may be.
  shortfall: F64,
  // The error has stopped rising if a step up of at least `width` adds no more than `rise`.
  width: F64,
  rise: F64,
}

// Where a search ended.
pub data Stop { at: F64, is_on_plateau: Bool = false }

type Probe { at: F64, error: F64 }

// Returns how far from this probe the line through both reaches zero.
fn Probe.to_zero(self, other: Probe) -> F64 {
  ((@at - other.at) * @error / (other.error - @error)).abs()
}

// Returns none if the search has to go on from its last probe.
fn Search.stop_at(self, last: Probe, before: Probe) -> Stop? {
  is_on_plateau = @plateau is some(plateau) and plateau.is_reached(last, before)
  if is_on_plateau or @is_zero(last, before) { Stop { at: last.at, is_on_plateau } } else { none }
}

fn Plateau.is_reached(self, last: Probe, before: Probe) -> Bool {
  0.0 < -last.error <= @shortfall
    and last.at - before.at >= @width
    and last.error <= before.error + @rise
}

fn Search.is_zero(self, last: Probe, before: Probe?) -> Bool {
  if not last.error.abs() <= @tolerance { return false }
  focus = @focus else return true
  last.error.abs() <= focus.rounding
    or (before is some(other) and last.to_zero(other) <= focus.accuracy)
}

fn Search.least_step(self, error: F64) -> F64 {
  focus = @focus else return @first_step
  min(max(error.abs() / focus.steepest, focus.shortest_step), @first_step)
}

fn Search.slowed(self, step: F64, from: F64, direction: F64) -> F64 {
  place = @slows_toward else return step
  left = (place - from) * direction
  if left > 0.0 { min(step, max(left / 2.0, @first_step)) } else { step }
}

const max_probes = 150
const max_retreats = 6

// Goes up from a negative error, or down from a positive one, until the error is within tolerance.
// If it jumps past zero instead, this stops at the jump. It always stops at the last number that
// `error_at` was given. On the way out, a step that can't be measured is halved and tried again, a
// few times in all.
pub fn find_zero(search: Search, error_at: fn(F64) -> F64 fails Reason) -> Stop fails Reason {
  var near = Probe { at: search.start, error: error_at(search.start) }
  if search.is_zero(near, none) { return Stop { at: near.at } }

  direction = -near.error.sign()
  var step = search.least_step(near.error), retreats = 0
  for _ in 0..max_probes {
    if near.at * direction >= search.limit {
      fail if direction < 0.0 { search.below_limit } else { search.above_limit }
    }

    step = search.slowed(step, near.at, direction)
    at = direction * min(near.at * direction + step, search.limit)
    error = error_at(at) catch reason {
      if not reason.is_unmeasured() or retreats >= max_retreats { fail reason }
      retreats += 1
      step /= 2.0
      continue
    }

    next = Probe { at, error }
    if search.stop_at(next, near) is some(stop) { return stop }
    if error * direction > 0.0 { return close_in(search, near, next, error_at) }
    step = min(step * 2.0, search.longest_step)

    // An error that's shrinking may only just get past zero before it turns back. So the next step
    // goes no further than where it's heading.
    if error.abs() < near.error.abs() {
      step = min(max(step, search.first_step), max(next.to_zero(near), search.least_step(error)))
    }

    near = next
  }

  fail :no_convergence
}

// Narrows a bracket by the Illinois method, whose two ends have errors of opposite signs.
fn close_in(
  search: Search,
  first: Probe,
  second: Probe,
  error_at: fn(F64) -> F64 fails Reason,
) -> Stop fails Reason {
  var older = first, newer = second
  for round in 0..max_probes {
    width = older.at - newer.at
    if width.abs() <= search.first_step * 1e-12 { break }

    // Interpolation crawls where the function is flat, so every fourth round takes the middle.
    share = if round % 4 == 3 { 0.5 } else { newer.error / (newer.error - older.error) }
    at = newer.at + width * share
    error = error_at(at)
    if search.stop_at(Probe { at, error }, newer) is some(stop) { return stop }

    if (error > 0.0) == (newer.error > 0.0) { older.error /= 2.0 } else { older = copy newer }
    newer = Probe { at, error }
  }

  Stop { at: newer.at }
}
