// Runs whole calls on square and round hulls that loll. While its deck is dry and its bottom wet,
// such a hull leans by the same amount in any direction, and so has no lever over a range of heel.

import ../hull { Curve }
import ../shapes { Barge, at }
import ../task { Settings, Weight }
import ./model { Model, both_sides }

// It draws half of its height.
fn pontoon(side: F64, height: F64, gravity_height: F64) -> Model {
  fixed = Weight { amount: side * side * height / 2.0, center: at(0.0, 0.0, gravity_height) }
  Model { hull: Barge { length: side, beam: side, height }, fixed }
}

// The ship floats at no heel, with its lean as trim, and has one neutral rest as far as it leans.
fn expect_to_lean(curve: Curve, lean: F64) {
  expect curve.floating is some(rest)
    and rest.stability is :neutral
    and rest.at.position.heel == 0.0
    and rest.at.position.trim.abs().is_near(lean, 0.01)
  expect curve.rests.count(rest => rest.at.position.heel.abs() < lean + 1.0) == 1
  for point in curve.track.filter(point => point.heel.abs() <= lean) {
    expect point.solution() is some(found) and found.lever.abs() <= 1e-5
  }
}

test "a pontoon that lolls has only a neutral rest" {
  settings = Settings { max_step: each(2.0, 0.05), is_symmetric: each(false, true) }
  (curve, _) = pontoon(10.0, 8.0, 4.19).solve(both_sides, settings)
  expect_to_lean(curve, 17.74)
  expect curve.rests.size == 1
}

test "a pontoon floats upright with the symmetric setting off and on" {
  (ship, lean) = each((pontoon(4.0, 6.0, 2.09), 38.98), (pontoon(12.0, 10.0, 4.96), 12.60))
  (curve, _) = ship.solve(both_sides, Settings { is_symmetric: each(false, true) })
  expect_to_lean(curve, lean)
  expect curve.rests.size == 1
}
