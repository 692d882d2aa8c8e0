// Runs whole calls on a hull that's the same to port as to starboard.

import random
import ../hull { Curve, solve }
import ../shapes { Space, at, between, is_at, lighter, measure_spaces, tank_a }
import ../task { Settings, Ship }
import ./curves { expect_plain_levers, solved }
import ./model { Model, both_sides, draw_ship, laden, oil }

// The curve with the setting off is the model here. The tanks and the weights aren't symmetric.
test "calling a hull symmetric changes no answer, however it's loaded" (seed: u32) {
  var rng = random.new(seed)
  length = between(edit rng, 8.0, 60.0)
  ship = draw_ship(edit rng, length)
  heel = between(edit rng, -120.0, 120.0)
  heels = [heel, -heel, [0.0, between(edit rng, -120.0, 120.0)][rng.below(2)]]
  max_step = [2.0, 10.0][rng.below(2)]
  plain = ship.solve(heels, Settings { max_step })
  curve = ship.solve(heels, Settings { max_step, is_symmetric: true })

  for i, point in curve.points {
    if plain.points[i].solution() is some(expected) {
      expect point.solution() is some(found)
        and found.lever.is_near(expected.lever, 1e-4)
        and found.position.trim.is_near(expected.position.trim, 0.05)
    } else {
      expect point == plain.points[i]
    }
  }

  expect curve.rests.map(rest => rest.stability) == plain.rests.map(rest => rest.stability)
  expect curve.gaps.size == plain.gaps.size
    and curve.floating?.stability == plain.floating?.stability
}

const symmetric = Settings { is_symmetric: true }

// The lighter at half of its height, with its weight at this place.
fn weighted_at(x: F64, y: F64, z: F64) -> Model { laden(lighter, 1600.0, at(x, y, z)) }

// Returns the curve, and how often the hull was measured. No point may be just a mirror image.
fn follow(ship: Model, heels: [F64], settings: Settings) -> (Curve, Int) {
  (curve, log) = ship.solve_logged(heels, settings)
  for found in curve.track.filter_map(point => point.solution()) {
    expect log.hull.has(found.position) and ship.hull.measure(found.position) == found.immersion
  }

  (curve, log.hull.size)
}

// Returns the curve with the setting on, which has to save a quarter of the hull's measurements.
fn saving_curve(ship: Model, heels: [F64] = both_sides, plain: Settings = Settings {}) -> Curve {
  (curve, calls) = follow(ship, heels, Settings { ..plain, is_symmetric: true })
  expect calls * 4 <= follow(ship, heels, plain).1 * 3
  curve
}

test "both sides take three quarters of the measurements, whichever is requested first" {
  ship = weighted_at(0.0, 0.0, 3.0)
  curve = saving_curve(ship, each(both_sides, both_sides.reversed()))
  expect_plain_levers(curve)
  expect curve.floating?.at.position.heel == 0.0 and curve.gaps.is_empty()
}

test "a ship trims and sinks alike to both sides" {
  ship = weighted_at(2.0, 0.0, 3.5)
  curve = saving_curve(ship)
  for heel in [30.0, -30.0] {
    position = solved(curve, heel).position
    expect position.trim.is_near(3.10, 0.01) and position.depth.is_near(3.4590, 1e-4)
  }

  to_port = solved(curve, -30.0)
  expect to_port.lever.is_near(-0.4978, 1e-4)
  expect is_at(to_port.immersion.center, 2.0836, 1.2027, 2.4123)
}

test "uneven angles come back in the caller's order" {
  heels = [25.0, -45.0, 0.0, -10.0, -45.0]
  (curve, _) = follow(weighted_at(0.0, 0.0, 3.0), heels, symmetric)
  expect curve.points.map(point => point.heel) == heels
  for i, lever in [0.5536, -1.3435, 0.0, -0.1937, -1.3435] {
    expect curve.points[i].solution() is some(found) and found.lever.is_near(lever, 1e-4)
  }

  (one_side, _) = follow(weighted_at(0.0, 0.0, 3.0), [-45.0], symmetric)
  expect solved(one_side, -45.0).lever.is_near(-1.3435, 1e-4)
}

test "a symmetric ship that lolls still floats to starboard" {
  (curve, _) = follow(weighted_at(0.0, 0.0, 4.2), [-30.0, 30.0], symmetric)
  expect curve.rests.map(rest => rest.stability) == [:stable, :unstable, :stable]
  for i, heel in [-18.50, 0.0, 18.50] { expect curve.rests[i].at.position.heel.is_near(heel, 0.01) }
  expect curve.floating == curve.rests[2]
}

test "a slack tank runs to port, and the hull's measurements are still saved" {
  ship = laden(lighter, 1312.0, at(0.0, 0.0, 3.5)).with_tank(oil(288.0), [tank_a])
  point = solved(saving_curve(ship), -20.0)
  expect point.lever.is_near(-0.2256, 1e-4)
  expect point.tanks is [liquid]
    and liquid.level.is_near(1.8794, 1e-4)
    and liquid.volume.is_near(320.0, 1e-4)
    and is_at(liquid.center, 0.0, 0.9706, 1.1766)
  expect point.weight.amount == 1600.0 and is_at(point.weight.center, 0.0, 0.1747, 3.0818)
}

test "each opening goes under on its own side" {
  openings = [at(18.0, -5.0, 7.0), at(18.0, 5.0, 7.0)]
  (curve, _) = follow(Model { ..weighted_at(2.0, 0.0, 3.5), openings }, both_sides, symmetric)
  found = curve.openings
  expect found[0].to_starboard is :goes_under_at(a) and a.is_near(20.54, 0.01)
  expect found[1].to_port is :goes_under_at(b) and b.is_near(20.54, 0.01)
  expect found[0].to_port == :stays_dry_to(60.0) and found[1].to_starboard == :stays_dry_to(60.0)
}

test "a hull that's wrongly called symmetric still has its own levers" {
  hull = [Space { from: at(-20.0, -5.0, 0.0), to: at(20.0, each(5.001, 6.0), 8.0) }]
  ship = Ship { weights: [weighted_at(2.0, 0.0, 3.5).fixed], water_density: 1.0 }
  curve = solve(ship, both_sides, symmetric, position => measure_spaces(hull, position))
  plain = solve(ship, both_sides, Settings {}, position => measure_spaces(hull, position))
  for heel in both_sides {
    expect solved(curve, heel).lever.is_near(solved(plain, heel).lever, 1e-5)
  }
}

test "an angle that the geometry refuses fails on just that side" {
  side = each(1.0, -1.0)
  ship = Ship { weights: [weighted_at(2.0, 0.0, 3.5).fixed], water_density: 1.0 }
  curve = solve(ship, both_sides, symmetric, position => {
    if 25.0 < position.heel * side < 35.0 { none } else { lighter.measure(position) }
  })

  for point in curve.points {
    expect (point.outcome is :failed(_)) == (point.heel == 30.0 * side)
  }

  expect solved(curve, -30.0 * side).lever.is_near(-0.4978 * side, 1e-4) and curve.gaps.size == 1
}

test "symmetry saves measurements with a weight to one side, other steps or rounded angles" {
  heels = each(both_sides, List.filled_by(201, i => -70.0 + F64(i) * 0.7))
  ship = weighted_at(2.0, each(0.0, 0.4), 3.5)
  _ = saving_curve(ship, heels, Settings { max_step: each(0.5, 2.0, 5.0) })
}

test "symmetry saves measurements with many openings to close in on" {
  openings = List.filled_by(20, i => at(F64(18 - i / 2 * 4), F64(i % 2 * 10 - 5), 7.0))
  _ = saving_curve(Model { ..weighted_at(2.0, each(0.0, 0.4), 3.5), openings })
}

test "symmetry saves measurements at other tolerances" {
  ship = weighted_at(each(0.0, 2.0), 0.0, 3.5)
  (weight_tolerance, lever_tolerance) = each((1e-2, 1e-5), (1e-3, 1e-3), (1e-9, 1e-8))
  _ = saving_curve(ship, both_sides, Settings { weight_tolerance, lever_tolerance })
}
