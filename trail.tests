import ./shapes {
  at, barge, level_pose, loaded, measure_ball, unit_load, with_levers, with_many_trims,
}
import ./space { Immersion, Position }
import ./task { Settings }

fn followed(task: Task, heel: F64, measure: fn(Position) -> Immersion?) -> List<Point> {
  var trail = Trail.from_upright(task, (_, position) => measure(position))
  var mirror = Mirror()
  trail.extend_to(heel, task, edit mirror, (_, position) => measure(position))
  trail.points
}

test "a smooth curve is followed in equal steps, at a few measurements each" {
  side = each(1.0, -1.0)
  var calls = 0
  points = followed(loaded(3500.0, at(4.0, 0.3, 3.0)), 180.0 * side, position => {
    calls += 1
    barge.measure(position)
  })

  expect points.map(point => point.heel) == List.filled_by(91, i => F64(i) * 2.0 * side)
  expect points.all(point => point.outcome is :solved(_))
  expect calls <= 91 * 6
}

test "following gives what a fresh search gives at each angle" {
  task = loaded(each(800.0, 3500.0, 9000.0), at(each(0.0, 2.0), 0.3, 3.0))
  for point in followed(task, 360.0, position => barge.measure(position)) {
    found = point.solution() else panic("every angle floats")
    start = Pose { ..level_pose, heel: point.heel }
    fresh = settle(task, start, (_, position) => barge.measure(position))
    expect found.lever.is_near(fresh.lever, 1e-4)
    expect found.position.trim.is_near(fresh.position.trim, 1e-3)
  }
}

test "a step that's too long is shortened" {
  task = loaded(800.0, at(4.0, 0.0, 12.0), Settings { max_step: 90.0 })
  points = followed(task, 90.0, position => barge.measure(position))
  expect points.size > 2 and points.all(point => point.outcome is :solved(_))
  expect every i in 1..points.size { points[i - 1].heel < points[i].heel }
  expect points.last()?.heel == 90.0
}

test "the trail creeps up to where the geometry fails, and carries on beyond it" {
  points = followed(loaded(3500.0, at(4.0, 0.0, 3.0)), 30.0, position => {
    if 11.0 < position.heel < 17.0 { none } else { barge.measure(position) }
  })

  failures = points.filter(point => point.outcome == :failed(:no_measurement))
  expect failures.map(point => point.heel) == [11.015625, 12.0, 14.0, 16.0]
  expect points.count(point => point.outcome is :failed(_)) == 4
  expect points.any(point => 10.97 < point.heel <= 11.0)
}

test "on either side, a step is halved down to 0.01 degrees and no further" {
  (side, edge) = (each(1.0, -1.0), each(11.3, 11.97))
  points = followed(unit_load(), 12.0 * side, position => {
    if position.heel * side > edge { none } else { with_levers(position, position.trim) }
  })

  expect points.last() == Point { heel: 12.0 * side, outcome: :failed(:no_measurement) }
  expect points.last_where(point => point.outcome is :solved(_)) is some(last)
    and edge - 0.02 < last.heel * side <= edge
  expect points.first_where(point => point.outcome is :failed(_)) is some(first)
    and edge < first.heel * side < edge + 0.02
  expect every i in 1..points.size { (points[i].heel - points[i - 1].heel) * side >= 0.01 }
}

test "a failure upright doesn't stop the rest" {
  points = followed(loaded(3500.0, at(4.0, 0.0, 3.0)), 4.0, position => {
    if position.heel == 0.0 { none } else { barge.measure(position) }
  })

  expect points.map(point => point.outcome is :solved(_)) == [false, true, true]
}

test "a hull with no preferred trim doesn't drift" {
  points = followed(unit_load(), 360.0, measure_ball)
  expect points.all(point => point.solution()?.position.trim == 0.0)
}

// A made-up hull that upends if it's more than 15 degrees from the trim that it prefers. That trim
// grows with the heel up to 41 degrees. There's none from there to 49, and then it's level.
fn measure_upending(position: Position) -> Immersion? {
  off = (position.trim - if position.heel < 41.0 { position.heel } else { 0.0 }) / 15.0
  forward = if 41.0 <= position.heel < 49.0 { -1.0 } else { off - off.powi(3) }
  Immersion { volume: (position.depth + 1.0).clamp(0.0, 2.0), center: position.ahead() * forward }
}

test "after upending, the ship is tried level again" {
  points = followed(unit_load(), 60.0, measure_upending)
  failures = points.filter(point => point.outcome is :failed(_))
  expect failures
    == [41.0, 42.0, 44.0, 46.0, 48.0].map(heel => Point { heel, outcome: :failed(:upends) })
}

// A made-up hull that floats at 10 degrees either side of a knife edge in trim. The edge starts at
// -5 and rises with the heel, so at 40 degrees the ship's trim has gone from 5 to 45, and a search
// from its upright trim would end at 25.
fn measure_drifting(position: Position) -> Immersion? {
  off = (position.trim + 5.0 - position.heel) / 10.0
  with_levers(position, off.powi(3) - off)
}

test "beyond an angle that failed, the ship has the trim that it came from" {
  points = followed(unit_load(), 50.0, position => {
    if 39.0 < position.heel < 41.0 { none } else { measure_drifting(position) }
  })

  expect points.filter(point => point.outcome is :failed(_)).map(point => point.heel)
    == [39.015625, 40.0]
  for found in points.filter_map(point => point.solution()) {
    expect found.position.trim.is_near(found.position.heel + 5.0, 1e-3)
  }
}

test "a ship that has fallen to another trim stays there, and isn't carried on to a third" {
  points = followed(unit_load(), 20.0, p => with_many_trims(p, 10.0, 11.0))
  for point in points {
    expected = if point.heel < 11.0 { 0.0 } else { 10.0 }
    expect point.solution() is some(found) and found.position.trim.is_near(expected, 1e-3)
  }
}

test "where no correction works, a step takes only a few full searches" {
  // The lever pushes away from level, but never by as much as the tolerance.
  points = followed(unit_load(), 2.0, position => {
    with_levers(position, (-position.trim).clamp(-5e-6, 5e-6))
  })

  expect points.all(point => point.solution()?.position.trim == 0.0) and points.size <= 6
}
