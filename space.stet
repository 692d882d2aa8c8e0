// How a hull lies in the water.

// A place or a direction in the hull's own axes: x is forward, y is to port and z is up. The origin
// and the unit of length are the caller's choice.
pub data Vector { x: F64, y: F64, z: F64 }

pub Vector is vector

pub fn Vector.dot(self, other: Vector) -> F64 { @x * other.x + @y * other.y + @z * other.z }

pub fn Vector.is_finite(self) -> Bool { @x.is_finite() and @y.is_finite() and @z.is_finite() }

// A position of the hull. It's heeled about its own x axis, and then trimmed about the horizontal
// axis across it. A point p of the hull is under water if dot(up, p) <= depth.
pub data Position {
  // In degrees. Positive is starboard side down.
  heel: F64,
  // In degrees. Positive is bow down.
  trim: F64,
  // How far the hull's origin is below the surface, measured vertically.
  depth: F64,
  // The unit vector that points at the sky, in the hull's axes. It follows from heel and trim.
  up: Vector,
}

// The specs from here to `height_above` say what the angles mean. The code doesn't use them, and
// they don't use the code.
pub spec fn has_true_up(position: Position) -> Bool {
  opaque
  (h, t) = (position.heel.to_radians(), position.trim.to_radians())
  identical(position.up, Vector { x: -t.sin(), y: t.cos() * h.sin(), z: t.cos() * h.cos() })
}

// How far ahead of `from` the point `to` is, horizontally.
pub spec fn distance_ahead(position: Position, from: Vector, to: Vector) -> F64 {
  (h, t) = (position.heel.to_radians(), position.trim.to_radians())
  t.cos() * (to.x - from.x)
    + t.sin() * h.sin() * (to.y - from.y)
    + t.sin() * h.cos() * (to.z - from.z)
}

// How far to starboard of `from` the point `to` is, horizontally.
pub spec fn distance_to_starboard(position: Position, from: Vector, to: Vector) -> F64 {
  h = position.heel.to_radians()
  to_port = 0.0 * (to.x - from.x) + h.cos() * (to.y - from.y) + -h.sin() * (to.z - from.z)
  return -to_port
}

pub spec fn height_above(position: Position, point: Vector) -> F64 {
  position.up.x * point.x + position.up.y * point.y + position.up.z * point.z - position.depth
}

// Returns the position at these angles in which `point` is `point_depth` below the surface.
pub fn Position.holding(point: Vector, point_depth: F64, heel: F64, trim: F64) -> Position {
  claim has_true_up(result) and identical((result.heel, result.trim), (heel, trim))

  h = heel.to_radians()
  t = trim.to_radians()
  up = Vector { x: -t.sin(), y: t.cos() * h.sin(), z: t.cos() * h.cos() }
  Position { heel, trim, depth: up.dot(point) + point_depth, up }
}

// Returns the horizontal unit vector that points ahead, in the hull's axes.
pub fn Position.ahead(self) -> Vector {
  h = @heel.to_radians()
  t = @trim.to_radians()
  Vector { x: t.cos(), y: t.sin() * h.sin(), z: t.sin() * h.cos() }
}

// Returns the horizontal unit vector that points to the left of `ahead`, in the hull's axes.
pub fn Position.left(self) -> Vector {
  h = @heel.to_radians()
  Vector { x: 0.0, y: h.cos(), z: -h.sin() }
}

// Returns how far a point of the hull is above the surface.
pub fn Position.height_of(self, point: Vector) -> F64 { @up.dot(point) - @depth }

// The part of the hull that's under water, or of a tank that's below a level: its volume, and its
// center in the hull's axes. The center is ignored if the volume is 0.
pub data Immersion { volume: F64, center: Vector }
