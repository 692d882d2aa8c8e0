// Finds the level at which one tank holds its liquid, at one heel and trim.

import ./geometry { Geometry, ask, immersion_at }
import ./reason { Reason }
import ./space { Immersion, Position, Vector, has_true_up }
import ./task { Tank, Task }

// What the geometry measured in a tank, below its liquid's surface. For an empty tank, it's all 0.
pub data Liquid {
  // It's measured as the hull's depth is: a point p of the tank is wet if dot(up, p) <= level. A
  // full tank's level may be anywhere above it.
  level: F64,
  volume: F64,
  center: Vector,
}

// The caller measured this liquid in this tank, at this heel and trim and the liquid's own level.
pub spec fn was_sounded(liquid: Liquid, index: Size, heel: F64, trim: F64) -> Bool {
  any ask(shape, asked, _) returned answer {
    shape == :tank(index)
      and identical((asked.heel, asked.trim, asked.depth), (heel, trim, liquid.level))
      and identical(answer, some(Immersion { volume: liquid.volume, center: liquid.center }))
  }
}

// How much more the liquid weighs than was listed, as a fraction. The code doesn't use this.
pub spec fn excess_of(liquid: Liquid, tank: Tank) -> F64 {
  liquid.volume * tank.density / tank.amount - 1.0
}

// One measurement, and how much more it weighs than was listed, as a fraction of that.
type Sounding { liquid: Liquid, excess: F64 }

spec fn is_true_sounding(sounding: Sounding, index: Size, tank: Tank, start: Position) -> Bool {
  was_sounded(sounding.liquid, index, start.heel, start.trim)
    and identical(sounding.excess, excess_of(sounding.liquid, tank))
}

const max_soundings = 200

// Levels tank number `index`, which isn't empty. The search starts from the surface of `start`.
pub fn find_level(index: Size, tank: Tank, start: Position, task: Task, measure: Geometry) -> Liquid
    fails Reason {
  proved require has_true_up(start)
  claim if succeeds { was_sounded(result, index, start.heel, start.trim) }
  claim if succeeds {
    excess_of(result, tank).abs() <= task.settings.weight_tolerance
  }

  tolerance = task.settings.weight_tolerance
  size = (tank.amount / tank.density).cbrt()

  // A tank's size and place aren't known, so this goes as far as the search for depth does.
  limit = task.scale() * 1e6

  // The level first rises until the tank has room to spare, or turns out to be full. Leveling a
  // full tank more closely would leave a bubble, which would run about.
  var low = sound(index, tank, start, start.depth, measure), high = copy low
  var step = min(2.0 * tolerance - low.excess, 1.0) * size
  for _ in 0..max_soundings {
    invariant is_true_sounding(low, index, tank, start)
      and is_true_sounding(high, index, tank, start)

    if high.excess > tolerance { break }
    if high.liquid.level - start.depth > limit { fail :tank_too_small(index) }

    next = sound(index, tank, start, high.liquid.level + step, measure)
    is_full = high.excess >= -tolerance and next.excess <= high.excess + negligible
    if is_full { return high.liquid }
    if high.excess <= 0.0 { low = high }
    high = next
    step *= 4.0
  }

  step = min(low.excess, 1.0) * size
  for _ in 0..max_soundings {
    invariant is_true_sounding(low, index, tank, start)
      and is_true_sounding(high, index, tank, start)

    if low.excess <= sharp_excess(task) { break }

    // A tank that still has too much in it this far down has been measured wrongly.
    if start.depth - low.liquid.level > limit { fail :tank_not_measured(index) }
    high = copy low
    low = sound(index, tank, start, low.liquid.level - step, measure)
    step *= 4.0
  }

  found = close_in(index, tank, start, low, high, task, measure)
  if not found.excess.abs() <= tolerance { fail :tank_not_leveled(index) }
  found.liquid
}

// A change in volume that's too small to matter, as a fraction.
const negligible = 1e-9

// An error in volume moves the liquid's center. Even within its own tolerance, it could invent a
// resting angle, or swamp the slope that tells a knife edge. So the search tries for this much.
fn sharp_excess(task: Task) -> F64 {
  for_lever = task.settings.lever_tolerance / task.scale() / 16.0
  min(min(task.settings.weight_tolerance, negligible), for_lever)
}

// Narrows a bracket by the secant method, and returns its better end. Unlike `find_zero`, this
// stops as soon as coarse geometry has done its best, since a tank is leveled at every trim.
fn close_in(
  index: Size,
  tank: Tank,
  start: Position,
  below: Sounding,
  above: Sounding,
  task: Task,
  measure: Geometry,
) -> Sounding fails Reason {
  proved require has_true_up(start)
  claim if succeeds {
    identical(result, below)
      or identical(result, above)
      or is_true_sounding(result, index, tank, start)
  }

  var low = below, high = above, misses = 0
  var (best, other) = if low.is_closer_than(high) { (low, high) } else { (high, low) }
  for _ in 0..max_soundings {
    invariant identical(best, below)
      or identical(best, above)
      or is_true_sounding(best, index, tank, start)

    if best.excess.abs() <= sharp_excess(task) { break }

    // Interpolation crawls where the volume hardly changes, so two poor rounds lead to the middle.
    (from, to) = (low.liquid.level, high.liquid.level)
    share = best.excess / (best.excess - other.excess)
    estimate = best.liquid.level + (other.liquid.level - best.liquid.level) * share
    level = if misses < 2 and from < estimate < to { estimate } else { (from + to) / 2.0 }
    if not from < level < to { break }

    next = sound(index, tank, start, level, measure)
    edit end = if next.excess > 0.0 { high } else { low }

    // A closer level that's no better shows that what's left is the geometry's own error.
    if end.excess.abs() <= task.settings.weight_tolerance and not next.is_closer_than(end) { break }
    end = next
    misses = if next.excess.abs() <= best.excess.abs() / 2.0 { 0 } else { misses + 1 }
    (best, other) = if next.is_closer_than(best) { (next, best) } else { (best, next) }
  }

  best
}

fn Sounding.is_closer_than(self, other: Sounding) -> Bool { @excess.abs() < other.excess.abs() }

// Measures the tank below `level`, at the heel and trim of `start`.
fn sound(index: Size, tank: Tank, start: Position, level: F64, measure: Geometry) -> Sounding
    fails Reason {
  proved require has_true_up(start)
  claim if succeeds { is_true_sounding(result, index, tank, start) }

  below = immersion_at(:tank(index), Position { ..start, depth: level }, measure)
  Sounding {
    liquid: Liquid { level, volume: below.volume, center: below.center },
    excess: below.volume * tank.density / tank.amount - 1.0,
  }
}
