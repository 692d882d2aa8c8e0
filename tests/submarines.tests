// Runs whole calls on hulls that are all under water.

import random
import ../shapes { Barge, Space, at, between, lighter }
import ../task { Settings, Weight }
import ./curves { solved }
import ./model { Model, both_sides, laden, water }

// It displaces 3200.
fn submarine(amount: F64) -> Model { laden(lighter, amount, at(0.0, 0.0, 3.0)) }

test "a submarine that's too heavy by less than the tolerance floats upright" {
  (amount, settings) = each(
    (3200.0016, Settings {}),
    (3200.3, Settings { weight_tolerance: 1e-3, lever_tolerance: 1e-3 }),
  )

  is_symmetric = each(false, true)
  curve = submarine(amount).solve(both_sides, Settings { ..settings, is_symmetric })
  expect curve.points.all(point => point.outcome is :solved(_))
  expect curve.points[9].solution() is some(found) and found.lever.is_near(0.5, 1e-4)
  expect curve.floating?.at.position.heel == 0.0 and curve.floating?.stability == :stable
}

test "a submarine that's too heavy by more than the tolerance sinks" {
  curve = submarine(3200.004).solve(both_sides, Settings { is_symmetric: each(false, true) })
  expect curve.points.all(point => point.outcome == :failed(:sinks))
}

// It's amidships on the bottom, 8 wide and 4 high.
fn bottom_tank(length: F64) -> Space {
  Space { from: at(-length / 2.0, -4.0, 0.0), to: at(length / 2.0, 4.0, 4.0) }
}

test "a submarine with a short slack tank floats upright and level" {
  ship = submarine(3136.001).with_tank(water(64.0), [bottom_tank(4.0)])
  curve = ship.solve(both_sides, Settings { is_symmetric: each(false, true) })
  expect curve.floating is some(rest)
    and rest.at.position.heel == 0.0
    and rest.at.position.trim.is_near(0.0, 0.01)
  expect solved(curve, 20.0).lever.is_near(0.3363, 1e-4)
}

test "a long slack tank tips a submarine by the bow or the stern" {
  ship = submarine(2880.001).with_tank(water(320.0), [bottom_tank(20.0)])
  curve = ship.solve(both_sides, Settings { is_symmetric: each(false, true) })
  expect curve.floating is some(rest)
    and rest.at.position.heel == 0.0
    and rest.at.position.trim.abs().is_near(22.08, 0.01)
  expect solved(curve, 20.0).lever.is_near(0.3453, 1e-4)
}

test "a hull that's all under is solved just when it balances within the tolerance" (seed: u32) {
  var rng = random.new(seed)
  hull = Barge {
    length: between(edit rng, 10.0, 60.0),
    beam: between(edit rng, 5.0, 12.0),
    height: between(edit rng, 4.0, 10.0),
  }

  // Its weight is low enough to hold it in trim at every heel.
  center = at(
    between(edit rng, -0.3, 0.3),
    between(edit rng, -0.2, 0.2),
    between(edit rng, 0.1, 0.35) * hull.height,
  )

  weight_tolerance = [1e-6, 1e-4, 1e-2][rng.below(3)]
  is_too_heavy = rng.below(4) == 0
  overload = between(edit rng, 0.01, 0.98) + if is_too_heavy { 1.02 } else { 0.0 }
  volume = hull.length * hull.beam * hull.height
  fixed = Weight { amount: volume * (1.0 + overload * weight_tolerance), center }
  settings = Settings { weight_tolerance, max_step: 10.0, is_symmetric: rng.below(2) == 0 }
  curve = Model { hull, fixed }.solve(both_sides, settings)

  for point in curve.track {
    if is_too_heavy {
      expect point.outcome == :failed(:sinks)
      continue
    }

    // The buoyancy is at the middle of the hull, however that lies.
    heel = point.heel.to_radians()
    lever = (hull.height / 2.0 - center.z) * heel.sin() + center.y * heel.cos()
    expect point.solution() is some(found)
      and found.immersion.volume.is_near(volume, volume * 1e-12)
      and found.lever.is_near(lever, 1e-9)
  }
}
