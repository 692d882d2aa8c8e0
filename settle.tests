import ./geometry { Shape }
import ./shapes {
  Barge, Space, at, level_pose, lighter, loaded, measure_ball, measure_spaces, settled, tank_a,
  unit_load, wall_sided_lever, with_levers,
}
import ./space { Immersion, Position, Vector }
import ./task { Settings, Tank }

test "a barge floats level at the draft that its weight calls for" {
  (draft, height) = each((0.001, 15.0), (5.0, -20.0), (5.0, 15.0), (9.9, 15.0), (9.999, 3.0))
  point = settled(loaded(draft * 1000.0, at(0.0, 0.0, height)))
  expect point.position.depth.is_near(draft, draft * 1e-6) and point.position.trim == 0.0
}

test "the lever is the one that the wall-sided formula gives" {
  heel = each(-40.0, 0.0, 10.0, 45.0)
  point = settled(loaded(5000.0, at(0.0, 0.0, 3.0)), heel)
  expect point.lever.is_near(wall_sided_lever(3.0, heel), 1e-7)
}

test "a weight forward trims the bow down" {
  // The wall-sided formula holds lengthwise too, and gives the weight's place for 2 degrees.
  slope = 2.0.to_radians().tan()
  radius = 100.0 * 100.0 / (12.0 * 5.0)
  forward = slope * (2.5 + radius - 3.0 + radius / 2.0 * slope * slope)
  side = each(1.0, -1.0)
  point = settled(loaded(5000.0, at(forward * side, 0.0, 3.0)))
  expect point.position.trim.is_near(2.0 * side, 1e-5)
}

test "the unit of length doesn't matter" {
  unit = each(1e-3, 1e3)
  hull = Barge { length: 100.0 * unit, beam: 10.0 * unit, height: 10.0 * unit }
  settings = Settings { lever_tolerance: 1e-5 * unit }
  point = settled(loaded(5000.0 * unit.powi(3), at(0.0, 0.0, 3.0 * unit), settings), 20.0, hull)
  expect (point.lever / unit).is_near(wall_sided_lever(3.0, 20.0), 1e-7)
}

test "a ship that's too heavy sinks" {
  expect settled(loaded(10_001.0, at(0.0, 0.0, 3.0))) fails :sinks
}

test "a ship only sinks once it's a million lengths down" {
  task = loaded(8.0, at(0.0, 0.0, 0.0))
  expect settle(task, level_pose, (_, p) => floating_from(1.99e6, p)).position.depth
    .is_near(1.99e6 + 8.0, 1e-3)
  expect settle(task, level_pose, (_, p) => floating_from(2.01e6, p)) fails :sinks
}

fn floating_from(depth: F64, position: Position) -> Immersion? {
  Immersion { volume: max(position.depth - depth, 0.0), center: at(0.0, 0.0, 0.0) }
}

test "geometry that never leaves the water is at fault, and the ship isn't said to sink" {
  center = at(0.0, 0.0, 0.0)
  expect settle(unit_load(), level_pose, (_, _) => Immersion {
    volume: 2.0,
    center,
  }) fails :no_measurement
}

test "a ship with its weight in the bow upends" {
  expect settled(loaded(5000.0, at(45.0, 0.0, 6.0))) fails :upends
}

test "a ship floats at up to 89 degrees of trim, and upends beyond that" {
  side = each(1.0, -1.0)
  task = unit_load()
  (within, beyond) = (88.99 * side, 89.01 * side)

  expect settle(task, level_pose, (_, p) => with_levers(p, p.trim - within)).position.trim
    .is_near(within, 1e-5)
  expect settle(task, level_pose, (_, p) => with_levers(p, p.trim - beyond)) fails :upends

  guess = Pose { ..level_pose, trim: 88.5 * side }
  expect correct(task, guess, (_, p) => with_levers(p, p.trim - within)).found.position.trim
    .is_near(within, 1e-5)
  expect correct(task, guess, (_, p) => with_levers(p, p.trim - beyond)) fails :no_convergence

  too_far = Pose { ..level_pose, trim: beyond }
  expect correct(task, too_far, (_, p) => with_levers(p, p.trim - beyond)) fails :upends
}

test "a top-heavy ship that's awash upends at the least push" {
  expect settled(loaded(9999.99, at(0.0, 0.0, 15.0))) fails :upends
}

test "a top-heavy ship stays level if a millimeter of freeboard holds it for 0.03 degrees" {
  expect settled(loaded(9999.0, at(0.0, 0.0, 15.0))).position.trim == 0.0
}

test "a ship doesn't stay on a knife edge in trim" {
  // Turned sideways, the barge lolls in trim, to where tan² = 2 × 0.1 ÷ (5 / 3).
  sideways = Barge { length: 10.0, beam: 100.0, height: 10.0 }
  point = settled(loaded(5000.0, at(0.0, 0.0, 2.5 + 5.0 / 3.0 + 0.1)), 0.0, sideways)
  expect point.position.trim.is_near(0.12.sqrt().atan().to_degrees(), 0.01)
}

test "a tolerance of a millimeter doesn't leave a ship level that would fall to 31 degrees" {
  sideways = Barge { length: 10.0, beam: 100.0, height: 10.0 }
  task = loaded(5000.0, at(0.0, 0.0, 2.5 + 5.0 / 3.0 + 0.3), Settings { lever_tolerance: 1e-3 })
  expect settled(task, 0.0, sideways).position.trim.is_near(0.6.atan().to_degrees(), 0.1)

  level = Pose { ..level_pose, sinkage: 0.5 - 1.0 / 30.0 }
  expect correct(task, level, (_, position) => sideways.measure(position)) fails :no_convergence
}

test "a search that happens to land on a knife edge doesn't stop there" {
  // Steps that double from 0.1 degrees come to 3.1, and the ship is held at 2.
  side = each(1.0, -1.0)
  point = settle(unit_load(), level_pose, (_, position) => {
    with_levers(position, side * max(0.55 - (position.trim * side - 2.55).abs(), -0.1))
  })

  expect point.position.trim.is_near(2.0 * side, 1e-4)
}

test "a ship falls off a knife edge even if that's only by half a degree" {
  point = settle(unit_load(), level_pose, (_, p) => with_levers(p, p.trim.powi(3) - p.trim / 4.0))
  expect point.position.trim.is_near(0.5, 1e-4)
}

test "a falling ship is caught by a range of trim that's only 5 degrees wide" {
  from = F64(each(20..40))
  point = settle(unit_load(), level_pose, (_, position) => {
    with_levers(position, 2.5 - (position.trim - from - 2.5).abs())
  })

  expect point.position.trim.is_near(from, 1e-4)
}

test "a ship that falls toward level is caught on its own side, and not by the opposite trim" {
  side = each(1.0, -1.0)
  start = Pose { ..level_pose, trim: F64(each(10..20)) * side }
  point = settle(unit_load(), start, (_, position) => {
    with_levers(position, (position.trim * (position.trim.abs() - 0.5)).clamp(-0.1, 0.1))
  })

  expect point.position.trim.is_near(0.5 * side, 1e-4)
}

test "a ship isn't pushed to the opposite trim just because its own is held by a small lever" {
  side = each(1.0, -1.0)
  start = Pose { ..level_pose, trim: 0.06 * side }
  point = settle(unit_load(), start, (_, position) => {
    with_levers(position, 0.015 * position.trim * (position.trim.powi(2) - 0.127 * 0.127))
  })

  expect point.position.trim.is_near(0.127 * side, 1e-3)
}

test "a deeply loaded barge doesn't upend if it's held with little trim to spare" {
  hull = Barge { length: 91.834, beam: 21.4108, height: 5.77 }
  side = each(1.0, -1.0)
  point = settled(loaded(10_999.5081, at(0.9814 * side, 0.0, 6.7363)), 0.0, hull)
  expect point.position.trim.is_near(1.71 * side, 0.01)
}

test "a hull that's content at any trim keeps the one that it has" {
  start = Pose { heel: 30.0, trim: 7.0, sinkage: 0.0 }
  expect settle(unit_load(), start, (_, p) => measure_ball(p)).position.trim == 7.0
}

test "a hull keeps its trim if the lever that would upend it is never beyond the tolerance" {
  (task, start) = (unit_load(), Pose { heel: 30.0, trim: 7.0, sinkage: 0.0 })
  expect settle(task, start, (_, p) => with_levers(p, 9e-6)).position.trim == 7.0
  expect settle(task, start, (_, p) => with_levers(p, 9e-6 - p.trim * 1e-7)) fails :upends
}

test "a ship that upends by the bow is said to, even if it can't be measured far by the stern" {
  expect settle(unit_load(), level_pose, (_, position) => {
    if position.trim < -45.0 { none } else { with_levers(position, -1.0) }
  }) fails :upends
}

test "a measurement that makes no sense is a failure" {
  center = at(0.0, 0.0, 0.0)
  answer: Immersion? = each(
    none,
    some(Immersion { volume: -1.0, center }),
    some(Immersion { volume: F64.nan(), center }),
    some(Immersion { volume: F64.infinity(), center }),
    some(Immersion { volume: 1.0, center: at(0.0, F64.nan(), 0.0) }),
  )

  expect settle(unit_load(), level_pose, (_, _) => answer) fails :no_measurement
}

test "very fine tolerances are met" {
  task =
    loaded(3500.0, at(9.0, 0.3, 3.0), Settings { weight_tolerance: 1e-3, lever_tolerance: 1e-12 })
  point = settled(task, each(0.0, 35.0, 100.0))
  expect point.position.ahead().dot(point.immersion.center - task.total.center).abs() <= 1e-12
}

const half_full = [Tank { amount: 288.0, density: 0.9 }]

// A ship that weighs 1600, of which 288 is liquid.
fn with_liquid(center: Vector, settings: Settings = Settings {}) -> Task {
  Task { ..loaded(1312.0, center, settings), tanks: half_full, whole_amount: 1600.0 }
}

fn measure_with_tank(hull: Barge, tank: Space, shape: Shape, position: Position) -> Immersion? {
  if shape is :hull { hull.measure(position) } else { measure_spaces([tank], position) }
}

test "a slack tank takes off the lever that the wall-sided formula gives for its liquid" {
  heel = each(-25.0, 0.0, 10.0)
  start = Pose { ..level_pose, heel }
  point = settle(
    with_liquid(at(0.0, 0.0, 3.5)),
    start,
    (s, p) => measure_with_tank(lighter, tank_a, s, p),
  )

  // The hull's metacentric radius is 25 / 12. The liquid's is 8 / 3, for 0.18 of the weight.
  (radius, angle) = (25.0 / 12.0 - 0.18 * 8.0 / 3.0, heel.to_radians())
  expected = angle.sin() * (2.0 + radius - 3.05 + radius / 2.0 * angle.tan().powi(2))
  expect point.lever.is_near(expected, 1e-7) and point.weight.amount == 1600.0
}

test "a trim that only the running liquid would upset is a knife edge" {
  sideways = Barge { length: 10.0, beam: 40.0, height: 8.0 }
  tank = Space { from: at(-4.0, -10.0, 0.0), to: at(4.0, 10.0, 4.0) }
  task = with_liquid(at(0.0, 0.0, 4.3), Settings { weight_tolerance: each(1e-6, 0.01) })
  level = Pose { ..level_pose, sinkage: 4.0 - 3.706 }
  expect correct(
    task,
    level,
    (s, p) => measure_with_tank(sideways, tank, s, p),
  ) fails :no_convergence

  point = settle(task, level, (s, p) => measure_with_tank(sideways, tank, s, p))
  expect point.position.trim.abs().is_near(19.69, 0.01)
}

test "very fine tolerances are met with a slack tank too" {
  task = with_liquid(at(2.0, 0.3, 3.0), Settings { weight_tolerance: 1e-3, lever_tolerance: 1e-12 })
  start = Pose { ..level_pose, heel: each(0.0, 35.0, 100.0) }
  point = settle(task, start, (s, p) => measure_with_tank(lighter, tank_a, s, p))
  expect point.position.ahead().dot(point.immersion.center - point.weight.center).abs() <= 1e-12
}
