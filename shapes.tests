// Hulls for the tests, and the textbook answers for them.

import random
import ./balance { Equilibrium, Pose }
import ./reason { Reason }
import ./settle { settle }
import ./space { Immersion, Position, Vector }
import ./task { Settings, Task, Weight }
import ./trail { Point }

pub fn at(x: F64, y: F64, z: F64) -> Vector { Vector { x, y, z } }

pub fn is_at(place: Vector, x: F64, y: F64, z: F64) -> Bool {
  place.x.is_near(x, 1e-4) and place.y.is_near(y, 1e-4) and place.z.is_near(z, 1e-4)
}

// A box whose origin is in the middle of its bottom.
pub data Barge { length: F64, beam: F64, height: F64 }

// With 5000 units of fresh water displaced it draws 5, and its metacenter is 4.1667 above the keel.
pub const barge = Barge { length: 100.0, beam: 10.0, height: 10.0 }

pub fn loaded(amount: F64, center: Vector, settings: Settings = Settings {}) -> Task {
  Task {
    total: Weight { amount, center },
    tanks: [],
    whole_amount: amount,
    water_density: 1.0,
    settings,
  }
}

// The load for a hull that's made up by `with_levers`.
pub fn unit_load() -> Task { loaded(1.0, at(0.0, 0.0, 0.0)) }

// Upright and level, with the center of gravity at the surface.
pub const level_pose = Pose { heel: 0.0, trim: 0.0, sinkage: 0.0 }

pub fn settled(task: Task, heel: F64 = 0.0, hull: Barge = barge) -> Equilibrium fails Reason {
  settle(task, Pose { ..level_pose, heel }, (_, position) => hull.measure(position))
}

// Each face's corners, counterclockwise from outside. A corner's bits are its x, y and z.
const faces = [[0, 2, 3, 1], [4, 5, 7, 6], [0, 1, 5, 4], [2, 6, 7, 3], [0, 4, 6, 2], [1, 3, 7, 5]]

fn Barge.corner(self, bits: Int) -> Vector {
  at((F64(bits % 2) - 0.5) * @length, (F64(bits / 2 % 2) - 0.5) * @beam, F64(bits / 4) * @height)
}

pub fn Barge.measure(self, position: Position) -> Immersion? {
  measure_solid(faces.map(face => face.map(bits => @corner(bits))), position)
}

// Returns the faces of an upright prism of equal sides, with one corner on the x axis.
pub fn prism(sides: Size, radius: F64, height: F64) -> List<List<Vector>> {
  bottom = List.filled_by(sides, i => {
    angle = (360.0 * F64(i) / F64(sides)).to_radians()
    at(radius * angle.cos(), radius * angle.sin(), 0.0)
  })

  top = bottom.map(corner => Vector { ..corner, z: height })
  walls = List.filled_by(sides, i => {
    next = (i + 1) % sides
    wall: List<Vector> = [bottom[i], bottom[next], top[next], top[i]]
    wall
  })

  walls + [bottom.reversed(), top]
}

// Adds up tetrahedra between each face's wet part and a point on the surface.
pub fn measure_solid(solid: [List<Vector>], position: Position) -> Immersion? {
  apex = position.up * position.depth
  var volume = 0.0, moment = at(0.0, 0.0, 0.0)
  for face in solid {
    wet = wet_part(face, position)
    for i in 2..wet.size {
      (a, b, c) = (wet[0], wet[i - 1], wet[i])
      part = cross(b - a, c - a).dot(a - apex) / 6.0
      volume += part
      moment += (a + b + c + apex) * (part / 4.0)
    }
  }

  Immersion { volume: max(volume, 0.0), center: moment / volume }
}

// A box that may be anywhere, for a tank or one of its spaces.
pub data Space { from: Vector, to: Vector }

// A barge that draws 4 when it weighs 1600, and a tank for it that holds 640.
pub const lighter = Barge { length: 40.0, beam: 10.0, height: 8.0 }
pub const tank_a = Space { from: at(-10.0, -4.0, 0.0), to: at(10.0, 4.0, 4.0) }

pub fn Space.volume(self) -> F64 { (@to.x - @from.x) * (@to.y - @from.y) * (@to.z - @from.z) }

// Measures spaces that are joined by pipes, which hold nothing themselves.
pub fn measure_spaces(spaces: [Space], position: Position) -> Immersion? {
  var volume = 0.0, moment = at(0.0, 0.0, 0.0)
  for Space { from, to } in spaces {
    box = Barge { length: to.x - from.x, beam: to.y - from.y, height: to.z - from.z }
    origin = at((from.x + to.x) / 2.0, (from.y + to.y) / 2.0, from.z)
    below = try box.measure(Position { ..position, depth: -position.height_of(origin) })
    if below.volume == 0.0 { continue }
    volume += below.volume
    moment += (origin + below.center) * below.volume
  }

  Immersion { volume, center: moment / volume }
}

pub fn measure_a(position: Position) -> Immersion? { measure_spaces([tank_a], position) }

fn wet_part(corners: [Vector], position: Position) -> List<Vector> {
  var wet = List<Vector>()
  for i, a in corners {
    b = corners[(i + 1) % corners.size]
    (from, to) = (position.height_of(a), position.height_of(b))
    if from <= 0.0 { wet.push(a) }
    if (from <= 0.0) != (to <= 0.0) { wet.push(a + (b - a) * (from / (from - to))) }
  }

  wet
}

fn cross(a: Vector, b: Vector) -> Vector {
  at(a.y * b.z - a.z * b.y, a.z * b.x - a.x * b.z, a.x * b.y - a.y * b.x)
}

// A ball of radius 1 around the origin, which floats the same way at every angle.
pub fn measure_ball(position: Position) -> Immersion? {
  draft = (position.depth + 1.0).clamp(0.0, 2.0)
  below = 0.75 * (2.0 - draft).powi(2) / (3.0 - draft)
  Immersion {
    volume: 1.0471975511965976 * draft * draft * (3.0 - draft),
    center: position.up * -below,
  }
}

// A made-up hull that displaces 1 when its origin is at the surface. With its weight at the origin,
// it has whatever trimming lever and righting lever a test needs.
pub fn with_levers(position: Position, trimming: F64, righting: F64 = 0.0) -> Immersion? {
  center = position.ahead() * trimming - position.left() * righting
  Immersion { volume: (position.depth + 1.0).clamp(0.0, 2.0), center }
}

// A made-up hull that floats level, and has this righting lever.
pub fn with_righting(position: Position, lever: F64) -> Immersion? {
  with_levers(position, position.trim, lever)
}

// A made-up hull that can float at each multiple of `spacing` degrees of trim. From `brink` degrees
// of heel on it can't float level, and falls to the first of them by the bow.
pub fn with_many_trims(position: Position, spacing: F64, brink: F64) -> Immersion? {
  turns = position.trim / spacing
  is_falling = position.heel.abs() >= brink and turns < 0.75
  with_levers(position, if is_falling { -1.0 } else { (turns * 360.0).to_radians().sin() })
}

pub fn between(edit rng: random.Rng, low: F64, high: F64) -> F64 {
  low + rng.float() * (high - low)
}

// The wall-sided formula for `barge` at a draft of 5, which is exact up to 45 degrees.
pub fn wall_sided_lever(gravity_height: F64, heel: F64) -> F64 {
  radius = 10.0 * 10.0 / (12.0 * 5.0)
  angle = heel.to_radians()
  angle.sin() * (2.5 + radius - gravity_height + radius / 2.0 * angle.tan().powi(2))
}

// In place of a lever, this makes a point that failed.
pub const unsolved = 999.0

// A point of a hull whose origin stays at the surface, with whatever lever a test needs.
pub fn made_up_point(heel: F64, lever: F64) -> Point {
  if lever == unsolved { return Point { heel, outcome: :failed(:no_measurement) } }
  origin = at(0.0, 0.0, 0.0)
  position = Position.holding(origin, 0.0, heel, 0.0)
  immersion = Immersion { volume: 1.0, center: origin }
  weight = Weight { amount: 1.0, center: origin }
  Point { heel, outcome: :solved(Equilibrium { position, immersion, lever, weight, tanks: [] }) }
}
