// Helpers for reading the curve that a whole call returns.

import ../balance { Equilibrium }
import ../hull { Curve }
import ../rests { Stability }

// Returns the answer for a requested heel, or else the track's point at that heel.
pub fn solved(curve: Curve, heel: F64) -> Equilibrium {
  points = curve.points + curve.track
  points.first_where(point => point.heel == heel)?.solution() else panic("{heel} failed")
}

pub fn has_rests(curve: Curve, expected: [(F64, Stability)], accuracy: F64 = 1e-3) -> Bool {
  curve.rests.size == expected.size and every i, rest in curve.rests {
    rest.at.position.heel.is_near(expected[i].0, accuracy) and rest.stability == expected[i].1
  }
}
