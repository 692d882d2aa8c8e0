// Runs whole calls on ships with no tanks, whose levers are known.

import ../hull { solve }
import ../shapes { Space, at, lighter, measure_spaces }
import ../task { Settings, Ship, Weight }
import ./curves { expect_plain_levers, has_rests, solved }
import ./model { Model, both_sides, laden }

test "a lighter that's loaded amidships has its known levers, to both sides" {
  expect_plain_levers(laden(lighter, 1600.0, at(0.0, 0.0, 3.0)).solve(both_sides))
}

test "moving the origin changes no lever, trim, rest or opening" {
  shift = each(at(0.0, 0.0, 0.0), at(1000.0, -200.0, 50.0))
  box = Space { from: at(-20.0, -5.0, 0.0) + shift, to: at(20.0, 5.0, 8.0) + shift }
  ship = Ship {
    weights: [Weight { amount: 1600.0, center: at(2.0, 0.3, 3.5) + shift }],
    water_density: 1.0,
    openings: [at(18.0, -5.0, 7.0) + shift],
  }

  curve = solve(ship, both_sides, Settings {}, position => measure_spaces([box], position))
  found = solved(curve, 30.0)
  expect found.lever.is_near(0.7578, 1e-4) and found.position.trim.is_near(3.11, 0.01)
  expect curve.floating is some(rest) and rest.at.position.heel.is_near(-20.65, 0.01)
  expect curve.openings[0].to_starboard is :goes_under_at(heel) and heel.is_near(20.50, 0.01)
  expect curve.openings[0].to_port == :stays_dry_to(60.0)
}

test "a heel that's reached the long way round has the same lever and trim" {
  ship = Model {
    hull: lighter,
    fixed: Weight { amount: 1600.0, center: at(2.0, 0.3, 3.5) },
    openings: [at(18.0, -5.0, 7.0)],
  }

  heels = [30.0, -330.0]
  curve = ship.solve(heels, Settings { is_symmetric: each(false, true) })
  for heel in heels {
    found = solved(curve, heel)
    expect found.lever.is_near(0.7578, 1e-4) and found.position.trim.is_near(3.11, 0.01)
  }
}

test "a catamaran is stable upright, and rights itself up to 60 degrees" {
  hulls = [3.0, -5.0].map(y => Space { from: at(-15.0, y, 0.0), to: at(15.0, y + 2.0, 4.0) })
  ship = Ship { weights: [Weight { amount: 180.0, center: at(0.0, 0.0, 4.0) }], water_density: 1.0 }
  curve = solve(ship, [10.0, 30.0, 80.0], Settings {}, position => measure_spaces(hulls, position))
  expect solved(curve, 10.0).lever.is_near(1.3559, 1e-4)
  expect solved(curve, 30.0).lever.is_near(2.2789, 1e-4)
  expect has_rests(curve, [(0.0, :stable), (60.34, :unstable)], 0.01)
}
