// Runs whole calls on barges with water in the hold, which can have several trims at one heel.

import ../balance { Equilibrium }
import ../hull { Curve }
import ../shapes { Barge, Space, at }
import ../task { Settings, Tank, Weight }
import ./model { Model, both_sides }

// A barge whose only tank is all of it between two heights.
fn flooded(hull: Barge, fixed: Weight, water: F64, floor: F64, top: F64) -> Model {
  (x, y) = (hull.length / 2.0, hull.beam / 2.0)
  hold = Space { from: at(-x, -y, floor), to: at(x, y, top) }
  Model { hull, fixed, tanks: [Tank { amount: water, density: 1.0 }], spaces: [[hold]] }
}

fn solved(curve: Curve, heel: F64) -> Equilibrium {
  curve.track.first_where(point => point.heel == heel)?.solution() else panic("{heel} failed")
}

test "a barge with a little water in its hold doesn't float level, and lolls" {
  hull = Barge { length: 56.0, beam: 12.0, height: 4.5 }
  var ship = flooded(hull, Weight { amount: 729.73, center: at(0.0, 0.0, 3.3) }, 23.52, 1.0, 4.5)
  ship.tanks.insert(0, Tank { amount: 1.75, density: 1.0 })
  ship.spaces.insert(0, [
    Space { from: at(2.0, 5.0, 0.0), to: at(7.0, 6.0, 3.5) },
    Space { from: at(-7.0, -6.0, 0.0), to: at(-2.0, -5.0, 3.5) },
  ])

  (curve, _) = ship.solve(both_sides, Settings { is_symmetric: each(false, true) })
  upright = solved(curve, 0.0)
  expect upright.position.trim.abs().is_near(0.08, 0.01)
  expect upright.lever.abs().is_near(0.0005, 1e-4)
  expect curve.rests.all(rest => rest.at.position.heel != 0.0)
  expect curve.floating is some(rest)
    and rest.stability is :stable
    and rest.at.position.heel.abs().is_near(0.80, 0.01)
}

test "a barge that's upside down isn't left level, if it would fall from there" {
  hull = Barge { length: 36.0, beam: 10.0, height: 2.5 }
  ship = flooded(hull, Weight { amount: 185.0, center: at(0.0, 0.0, 1.7) }, 79.0, 0.5, 1.5)
  heels = List.filled_by(19, i => F64(i) * 10.0)
  (curve, _) = ship.solve(heels, Settings { is_symmetric: each(false, true) })
  expect solved(curve, 180.0).position.trim.abs().is_near(0.75, 0.01)
}
