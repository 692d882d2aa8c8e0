// Helpers for making whole calls, and for reading their curves.

import ../balance { Equilibrium }
import ../hull { Curve, solve }
import ../rests { Stability }
import ../shapes { unit_load }
import ../space { Immersion, Position }
import ../task { Settings, Ship }

// Follows a hull that's made up by `with_levers`.
pub fn made_up_curve(
  heels: [F64],
  settings: Settings,
  measure: fn(Position) -> Immersion?,
) -> Curve {
  solve(Ship { weights: [unit_load().total], water_density: 1.0 }, heels, settings, measure)
}

// Returns the answer for a requested heel, or else the track's point at that heel.
pub fn solved(curve: Curve, heel: F64) -> Equilibrium {
  points = curve.points + curve.track
  points.first_where(point => point.heel == heel)?.solution() else panic("{heel} failed")
}

pub fn has_rests(curve: Curve, expected: [(F64, Stability)], accuracy: F64 = 1e-3) -> Bool {
  curve.rests.size == expected.size and every i, rest in curve.rests {
    rest.at.position.heel.is_near(expected[i].0, accuracy) and rest.stability == expected[i].1
  }
}

// Checks the levers of the lighter with 1600 at (0, 0, 3), to both sides.
pub fn expect_plain_levers(curve: Curve) {
  for (heel, lever) in [(20.0, 0.4177), (40.0, 1.1605), (60.0, 1.4938)] {
    expect solved(curve, heel).lever.is_near(lever, 1e-4)
    expect solved(curve, -heel).lever.is_near(-lever, 1e-4)
  }
}

// Checks what has to hold of any curve.
pub fn expect_sound(curve: Curve, heels: [F64], max_step: F64, lever_tolerance: F64 = 1e-5) {
  expect curve.points.map(point => point.heel) == heels
  expect every i in 1..curve.track.size { curve.track[i - 1].heel < curve.track[i].heel }
  for point in curve.points { expect curve.track.has(point) }

  // No step is too long, and a rest's stability is read from within 0.02 degrees of its points.
  for i in 1..curve.track.size {
    (a, b) = (curve.track[i - 1], curve.track[i])
    is_beside_rest = curve.rests.any(rest => rest.first == i or rest.last == i - 1)
    is_solved = a.outcome is :solved(_) and b.outcome is :solved(_)
    expect b.heel - a.heel <= if is_beside_rest and is_solved { 0.02 } else { max_step * 1.000001 }
  }

  // No rest is left out: the lever only changes sign at one, or in a gap.
  for i, point in curve.track {
    lever = point.solution()?.lever else continue
    is_rest = curve.rests.any(rest => rest.first <= i <= rest.last)
    expect is_rest == (lever.abs() <= lever_tolerance)

    next = curve.track.get(i + 1)?.solution() else continue
    if not is_rest and next.lever.abs() > lever_tolerance and lever * next.lever < 0.0 {
      expect curve.gaps.any(gap => gap.from <= point.heel < gap.to)
    }
  }
}
