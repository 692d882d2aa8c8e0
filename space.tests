const origin = Vector { x: 0.0, y: 0.0, z: 0.0 }

test "positive heel puts the starboard side down" {
  position = Position.holding(origin, 0.0, 30.0, 0.0)
  expect position.height_of(Vector { x: 0.0, y: -2.0, z: 0.0 }).is_near(-1.0, 1e-12)
}

test "positive trim puts the bow down by the same amount at any heel" {
  position = Position.holding(origin, 0.0, each(0.0, 90.0, -135.0), 30.0)
  expect position.height_of(Vector { x: 2.0, y: 0.0, z: 0.0 }).is_near(-1.0, 1e-12)
}

test "the point is held at its depth" (heel: i16, trim: i8) {
  point = Vector { x: 40.0, y: -3.0, z: 7.0 }
  expect Position.holding(point, 2.5, F64(heel), F64(trim)).height_of(point).is_near(-2.5, 1e-12)
}

test "ahead, left and up are right-handed axes" (heel: i16, trim: i8) {
  position = Position.holding(origin, 0.0, F64(heel), F64(trim))
  (a, b) = (position.ahead(), position.left())
  cross = Vector { x: a.y * b.z - a.z * b.y, y: a.z * b.x - a.x * b.z, z: a.x * b.y - a.y * b.x }
  expect a.dot(b).is_near(0.0, 1e-12)
  for axis in [a, b, position.up] { expect axis.dot(axis).is_near(1.0, 1e-12) }
  expect cross.dot(position.up).is_near(1.0, 1e-12)
}
