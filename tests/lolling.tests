// Runs whole calls on square and round hulls that loll. While its deck is dry and its bottom wet,
// such a hull leans by the same amount in any direction, and so has no lever over a range of heel.

import random
import ../hull { Curve, solve }
import ../shapes { Barge, at, between, measure_solid, prism }
import ../task { Settings, Ship, Weight }
import ./model { Model, both_sides }

// It draws half of its height.
fn pontoon(side: F64, height: F64, gravity_height: F64) -> Model {
  fixed = Weight { amount: side * side * height / 2.0, center: at(0.0, 0.0, gravity_height) }
  Model { hull: Barge { length: side, beam: side, height }, fixed }
}

// The ship floats at no heel, with its lean as trim, and has one neutral rest as far as it leans.
fn expect_to_lean(curve: Curve, lean: F64, lever_tolerance: F64 = 1e-5) {
  expect curve.floating is some(rest)
    and rest.stability is :neutral
    and rest.at.position.heel == 0.0
    and rest.at.position.trim.abs().is_near(lean, 0.01)
  expect curve.rests.count(rest => rest.at.position.heel.abs() < lean + 1.0) == 1
  for point in curve.track.filter(point => point.heel.abs() <= lean) {
    expect point.solution() is some(found) and found.lever.abs() <= lever_tolerance
  }
}

test "a pontoon that lolls has only a neutral rest" {
  settings = Settings { max_step: each(2.0, 0.05), is_symmetric: each(false, true) }
  curve = pontoon(10.0, 8.0, 4.19).solve(both_sides, settings)
  expect_to_lean(curve, 17.74)
  expect curve.rests.size == 1
}

test "a pontoon that lolls has only a neutral rest when it's measured in millimeters" {
  settings = Settings { lever_tolerance: 0.01, is_symmetric: each(false, true) }
  curve = pontoon(10_000.0, 8000.0, 4190.0).solve(both_sides, settings)
  expect_to_lean(curve, 17.74, settings.lever_tolerance)
  expect curve.rests.size == 1
}

test "a buoy that lolls has only a neutral rest" {
  buoy = prism(32, 4.0, 16.0)
  ship = Ship {
    weights: [Weight { amount: 400.0, center: at(0.0, 0.0, 4.61) }],
    water_density: 1.0,
  }

  settings = Settings { is_symmetric: each(false, true) }
  curve = solve(ship, both_sides, settings, position => measure_solid(buoy, position))
  expect_to_lean(curve, 33.56)
  expect curve.rests.size == 1
}

test "a pontoon floats upright with the symmetric setting off and on" {
  (ship, lean) = each((pontoon(4.0, 6.0, 2.09), 38.98), (pontoon(12.0, 10.0, 4.96), 12.60))
  curve = ship.solve(both_sides, Settings { is_symmetric: each(false, true) })
  expect_to_lean(curve, lean)
  expect curve.rests.size == 1
}

// The wall-sided formula gives the height of the weight for a lean, from the metacentric radius.
fn gravity_height_for(lean: F64, draft: F64, radius: F64) -> F64 {
  draft / 2.0 + radius + radius / 2.0 * lean.to_radians().tan().powi(2)
}

// Returns a pontoon, and how far it leans.
fn draw_pontoon(edit rng: random.Rng) -> (Model, F64) {
  side = between(edit rng, 3.0, 14.0)
  (draft, lean) = (between(edit rng, 0.4, 0.9) * side, between(edit rng, 3.0, 25.0))
  (pontoon(side, 2.0 * draft, gravity_height_for(lean, draft, side * side / 12.0 / draft)), lean)
}

test "any pontoon that lolls has one neutral rest, as wide as its lean" (seed: u32) {
  var rng = random.new(seed)
  (ship, lean) = draw_pontoon(edit rng)
  curve = ship.solve([-30.0, 30.0], Settings { is_symmetric: rng.below(2) == 0 })
  expect_to_lean(curve, lean)
}

test "any buoy that lolls has one neutral rest, as wide as its lean" (seed: u32) {
  var rng = random.new(seed)
  (sides, radius) = (5 + rng.below(8), between(edit rng, 1.0, 7.0))
  (draft, lean) = (between(edit rng, 0.8, 1.8) * radius, between(edit rng, 3.0, 25.0))

  // A regular polygon is as stiff about one axis as another.
  angle = (360.0 / F64(sides)).to_radians()
  area = F64(sides) * radius * radius * angle.sin() / 2.0
  height = gravity_height_for(lean, draft, radius * radius * (2.0 + angle.cos()) / 12.0 / draft)
  weights = [Weight { amount: area * draft, center: at(0.0, 0.0, height) }]
  buoy = prism(sides, radius, 2.0 * draft)
  settings = Settings { is_symmetric: rng.below(2) == 0 }
  curve = solve(Ship { weights, water_density: 1.0 }, [-30.0, 30.0], settings, position => {
    measure_solid(buoy, position)
  })

  expect_to_lean(curve, lean)
}

test "the symmetric setting moves no rest of a pontoon that lolls, either way up" (seed: u32) {
  var rng = random.new(seed)
  var ship = draw_pontoon(edit rng).0, heel = between(edit rng, 0.0, 30.0)
  if rng.below(2) == 0 {
    ship.fixed.center.z = ship.hull.height - ship.fixed.center.z
    heel = 180.0 - heel
  }

  max_step = between(edit rng, 2.0, 5.0)
  plain = ship.solve([-heel, heel], Settings { max_step })
  curve = ship.solve([-heel, heel], Settings { max_step, is_symmetric: true })
  expect curve.rests.map(rest => rest.stability) == plain.rests.map(rest => rest.stability)
  for i, rest in curve.rests {
    expect rest.at.position.heel.is_near(plain.rests[i].at.position.heel, 0.02)
    expect (curve.floating == rest) == (plain.floating == plain.rests[i])
  }
}
