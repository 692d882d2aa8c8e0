// Helpers for making whole calls, and for reading their curves.

import ../balance { Equilibrium }
import ../hull { Curve, solve }
import ../rests { Stability }
import ../shapes { unit_load }
import ../space { Immersion, Position }
import ../task { Settings, Ship }

// Follows a hull that's made up by `with_levers`.
pub fn made_up_curve(
  heels: [F64],
  settings: Settings,
  measure: fn(Position) -> Immersion?,
) -> Curve {
  solve(Ship { weights: [unit_load().total], water_density: 1.0 }, heels, settings, measure)
}

// Returns the answer for a requested heel, or else the track's point at that heel.
pub fn solved(curve: Curve, heel: F64) -> Equilibrium {
  points = curve.points + curve.track
  points.first_where(point => point.heel == heel)?.solution() else panic("{heel} failed")
}

pub fn has_rests(curve: Curve, expected: [(F64, Stability)], accuracy: F64 = 1e-3) -> Bool {
  curve.rests.size == expected.size and every i, rest in curve.rests {
    rest.at.position.heel.is_near(expected[i].0, accuracy) and rest.stability == expected[i].1
  }
}

// Checks the levers of the lighter with 1600 at (0, 0, 3), to both sides.
pub fn expect_plain_levers(curve: Curve) {
  for (heel, lever) in [(20.0, 0.4177), (40.0, 1.1605), (60.0, 1.4938)] {
    expect solved(curve, heel).lever.is_near(lever, 1e-4)
    expect solved(curve, -heel).lever.is_near(-lever, 1e-4)
  }
}
