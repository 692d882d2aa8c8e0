// Estimates a symmetric hull at one heel from what was measured at the opposite heel. An estimate
// only says where to measure. It knows nothing of the load, which needn't be symmetric.

import ./space { Immersion, Position, Vector }

// How the hull's immersion changes close to one position, as a linear function of depth and trim.
pub type Likeness {
  // Where the slopes were measured.
  pub readonly position: Position,
  // A point inside the ship. Depths and moments are taken from it, wherever the caller's origin is.
  pivot: Vector,
  bulk: Bulk,
  per_depth: Bulk,
  per_degree: Bulk,
}

// A volume and its moment about the pivot, or a change in them.
type Bulk { volume: F64, x: F64, y: F64, z: F64 }

Bulk is vector

pub data Measurement { position: Position, immersion: Immersion }

// All three measurements are at one heel, and `deeper` has the same trim as `here`.
pub fn Likeness.new(
  pivot: Vector,
  here: Measurement,
  deeper: Measurement,
  tipped: Measurement,
) -> Likeness {
  position = here.position
  bulk = bulk_of(here.immersion, pivot)
  per_depth = (bulk_of(deeper.immersion, pivot) - bulk) / (deeper.position.depth - position.depth)
  sunk = position.height_of(pivot) - tipped.position.height_of(pivot)
  per_degree = (bulk_of(tipped.immersion, pivot) - bulk - per_depth * sunk)
    / (tipped.position.trim - position.trim)
  Likeness { position, pivot, bulk, per_depth, per_degree }
}

fn bulk_of(immersion: Immersion, pivot: Vector) -> Bulk {
  Vector { x, y, z } = (immersion.center - pivot) * immersion.volume
  Bulk { volume: immersion.volume, x, y, z }
}

// Keeps the slopes, but agrees with this measurement.
pub fn Likeness.through(self, position: Position, immersion: Immersion) -> Likeness {
  Likeness { ..self, bulk: bulk_of(immersion, @pivot) - @change_to(position) }
}

// Ignores any difference in heel.
pub fn Likeness.estimate(self, position: Position) -> Immersion {
  Bulk { volume, x, y, z } = @bulk + @change_to(position)
  Immersion { volume, center: @pivot + Vector { x, y, z } / volume }
}

fn Likeness.change_to(self, position: Position) -> Bulk {
  @per_depth * @sinking_to(position) + @per_degree * (position.trim - @position.trim)
}

fn Likeness.sinking_to(self, position: Position) -> F64 {
  @position.height_of(@pivot) - position.height_of(@pivot)
}

// Returns about how far a hull as large as `scale` moves, from where the slopes were measured.
pub fn Likeness.distance_to(self, position: Position, scale: F64) -> F64 {
  turn = (position.heel - @position.heel).abs() + (position.trim - @position.trim).abs()
  @sinking_to(position).abs() + turn.to_radians() * scale
}

// Returns this likeness or its mirror image, whichever is on the same side as `heel`.
fn Likeness.facing(self, heel: F64) -> Likeness {
  if (heel < 0.0) == (@position.heel < 0.0) { return self }
  Likeness {
    position: Position { ..@position, heel: -@position.heel, up: reflect(@position.up) },
    pivot: reflect(@pivot),
    bulk: @bulk.reflected(),
    per_depth: @per_depth.reflected(),
    per_degree: @per_degree.reflected(),
  }
}

fn reflect(place: Vector) -> Vector { Vector { ..place, y: -place.y } }

fn Bulk.reflected(self) -> Bulk { Bulk { ..self, y: -@y } }

// In degrees. Heels that a caller means as opposites can differ by rounding.
const same_heel = 1e-4

pub fn Likeness.is_at(self, heel: F64) -> Bool { (heel - @position.heel).abs() <= same_heel }

fn Likeness.tilt(self) -> F64 { @position.heel.abs() }

// What's known of the hull from upright outward, each from the side that got that far first.
pub type Mirror { likenesses: List<Likeness> }

pub fn Mirror.new() -> Mirror { Mirror { likenesses: [] } }

// Keeps a likeness if it's further from upright than any so far.
pub fn Mirror.offer(edit self, likeness: Likeness) {
  if likeness.tilt() > (@likenesses.last()?.tilt() else 0.0) { @likenesses.push(likeness) }
}

// Returns the likeness that's closest to `heel`, on that side.
pub fn Mirror.nearest(self, heel: F64) -> Likeness? {
  next = @likenesses.partition_point(likeness => likeness.tilt() < heel.abs())
  beside = @likenesses[max(next - 1, 0)..min(next + 1, @likenesses.size)]
  beside.min_by(likeness => (likeness.tilt() - heel.abs()).abs())?.facing(heel)
}

// Returns the likeness at just this heel, if either side has been there.
pub fn Mirror.at(self, heel: F64) -> Likeness? {
  likeness = try @nearest(heel)
  if likeness.is_at(heel) { likeness } else { none }
}
