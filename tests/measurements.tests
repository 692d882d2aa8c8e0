// Keeps whole calls to their budgets of measurements. An ordinary ship is one that's stiff in trim,
// with exact or finely rounded geometry.

import random
import ../hull { default_settings }
import ../shapes { Space, at, barge, between, lighter, tank_a }
import ../task { Settings }
import ./curves { solved }
import ./model { Model, both_sides, draw_ship, laden, oil }

// A row ends with the owner's baseline: how often the hull and the tank were once measured.
test "an ordinary curve takes at most a tenth more measurements than its baseline" {
  (center, liquid, is_symmetric, hull_base, tank_base) = each(
    (at(0.0, 0.0, 3.0), 0.0, false, 259, 0),
    (at(2.0, 0.3, 3.5), 0.0, false, 289, 0),
    (at(0.0, 0.0, 3.5), 288.0, false, 259, 444),
    (at(2.0, 0.3, 3.5), 288.0, false, 293, 637),
    (at(2.0, 0.3, 3.5), 288.0, true, 198, 646),
  )

  ship = laden(lighter, 1600.0 - liquid, center).with_tank(oil(liquid), [tank_a])
  (_, log) = ship.solve_logged(both_sides, Settings { ..default_settings(), is_symmetric })
  expect log.hull.size * 10 <= hull_base * 11 and log.tanks[0] * 10 <= tank_base * 11
}

test "half a turn with its rests and an opening takes under 500 measurements" {
  side = each(1.0, -1.0)
  ship = Model {
    ..laden(barge, 3500.0, at(4.0, 0.3 * side, 3.0)),
    openings: [at(0.0, -5.0 * side, 8.0)],
  }

  (curve, log) = ship.solve_logged([180.0 * side])
  expect curve.gaps.is_empty() and log.hull.size < 500
}

test "an ordinary curve measures a tank at most thirty times a point" (seed: u32) {
  var rng = random.new(seed)
  length = between(edit rng, 60.0, 150.0)
  ship = draw_ship(edit rng, length)
  (curve, log) = ship.solve_logged([[0.0, 60.0][rng.below(2)]])
  expect curve.gaps.is_empty() and log.tanks.all(count => count <= 30 * curve.track.size)
}

test "twenty tanks take a few measurements each, and few more of the hull" {
  var ship = laden(lighter, 1312.0, at(0.0, 0.0, 3.5))
  for i in 0..20 {
    from = at(F64(i / 2) * 2.0 - 10.0, F64(i % 2) * 4.0 - 4.0, 0.0)
    ship = ship.with_tank(oil(14.4), [Space { from, to: from + at(2.0, 4.0, 4.0) }])
  }

  heels = List.filled_by(10, i => F64(i) * 10.0)
  (curve, log) = ship.solve_logged(heels)
  expect solved(curve, 20.0).lever.is_near(0.3569, 1e-4)
  expect log.tanks.all(calls => calls <= 30 * curve.track.size)

  // This is the same ship with its liquid frozen.
  (_, frozen) = laden(lighter, 1600.0, at(0.0, 0.0, 3.05)).solve_logged(heels)
  expect log.hull.size <= 2 * frozen.hull.size
}
