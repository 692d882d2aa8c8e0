// Runs whole calls on hulls that are all under water.

import ../shapes { at, lighter }
import ../task { Settings, Weight }
import ./model { Model, both_sides }

// It displaces 3200.
fn submarine(amount: F64) -> Model {
  Model { hull: lighter, fixed: Weight { amount, center: at(0.0, 0.0, 3.0) } }
}

test "a submarine that's too heavy by less than the tolerance floats upright" {
  (amount, settings) = each(
    (3200.0016, Settings {}),
    (3200.3, Settings { weight_tolerance: 1e-3, lever_tolerance: 1e-3 }),
  )

  is_symmetric = each(false, true)
  (curve, _) = submarine(amount).solve(both_sides, Settings { ..settings, is_symmetric })
  expect curve.points.all(point => point.outcome is :solved(_))
  expect curve.points[9].solution() is some(found) and found.lever.is_near(0.5, 1e-4)
  expect curve.floating?.at.position.heel == 0.0 and curve.floating?.stability == :stable
}

test "one that's too heavy by more sinks" {
  (curve, _) = submarine(3200.004).solve(both_sides, Settings { is_symmetric: each(false, true) })
  expect curve.points.all(point => point.outcome == :failed(:sinks))
}
