// The one place where the caller's geometry is asked anything.

import ./reason { Reason }
import ./space { Immersion, Position, has_true_up }

// A shape that the caller can measure. A number is an index into the ship's tanks.
pub type Shape = hull | tank(Size)

// Measures what's below a position's surface, which for a tank is that of its liquid.
pub type Geometry = fn(Shape, Position) -> Immersion?

// Returns the caller's measurement, if it's one that can be used.
pub fn immersion_at(shape: Shape, position: Position, measure: Geometry) -> Immersion fails Reason {
  proved require has_true_up(position)
  claim if succeeds { was_measured(shape, position, result) }

  // Extreme input can make a search overflow, and the caller shouldn't have to deal with that.
  if not (position.depth.is_finite() and position.up.is_finite()) { fail shape.unsolved() }

  immersion = ask(shape, position, measure) else fail shape.unmeasured()
  if not (immersion.volume >= 0.0 and immersion.volume.is_finite()) { fail shape.unmeasured() }
  if immersion.volume > 0.0 and not immersion.center.is_finite() { fail shape.unmeasured() }
  immersion
}

fn Shape.unmeasured(self) -> Reason {
  if self is :tank(index) { :tank_not_measured(index) } else { :no_measurement }
}

fn Shape.unsolved(self) -> Reason {
  if self is :tank(index) { :tank_not_leveled(index) } else { :no_convergence }
}

// A claim can't name a callback's calls, but it can name this function's.
pub fn ask(shape: Shape, position: Position, measure: Geometry) -> Immersion? {
  // The geometry can go by `up` or by the angles, since they agree.
  proved require has_true_up(position)

  measure(shape, position)
}

// The caller was asked about exactly this shape and position, and gave exactly this answer.
pub spec fn was_measured(shape: Shape, position: Position, immersion: Immersion) -> Bool {
  any ask(named, asked, _) returned answer {
    named == shape and identical(asked, position) and identical(answer, some(immersion))
  }
}
