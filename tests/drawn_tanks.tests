// Runs whole calls on generated ships with tanks, against a slow model that only uses bisection.

import random
import ../hull { solve_with_tanks }
import ../shapes { at, between, lighter, measure_spaces, tank_a }
import ../space { Immersion, Position }
import ../task { Settings, Ship, Tank, Weight }
import ./model { draw_ship }

test "each point keeps its liquids, has the model's levers, and is held in trim" (seed: u32) {
  var rng = random.new(seed)
  length = between(edit rng, 8.0, 60.0)
  ship = draw_ship(edit rng, length)
  curve = ship.solve([between(edit rng, -120.0, 120.0)], Settings { max_step: 30.0 })
  expect curve.track.all(point => point.outcome is :solved(_) | :failed(:upends))

  for found in curve.track.filter_map(point => point.solution()) {
    expect found.tanks.size == ship.tanks.size
    for i, liquid in found.tanks {
      Tank { amount, density } = ship.tanks[i]
      expect (liquid.volume * density).is_near(amount, amount * 1e-6)
      expect amount == 0.0
        or measure_spaces(ship.spaces[i], Position { ..found.position, depth: liquid.level })
          == Immersion { volume: liquid.volume, center: liquid.center }
    }

    Position { heel, trim, .. } = found.position
    (trimming, righting) = ship.levers(heel, trim)
    expect trimming.abs() <= 2e-5 and righting.is_near(found.lever, 2e-5)

    // On a knife edge, a push either way would be carried on.
    expect ship.levers(heel, trim + 0.1).0 > -2e-5 or ship.levers(heel, trim - 0.1).0 < 2e-5
  }
}

test "a tank that sometimes fails or lies gets finite questions, and never loses liquid" (
  seed: u32,
  percent: u8,
) {
  var rng = random.new(seed)
  odd = [0.0, -1.0, 320.0, 1e308, -1e308, 5e-324, F64.nan(), F64.infinity()]
  weights = [Weight { amount: 1312.0, center: at(1.0, -0.1, 3.5) }]
  ship = Ship { weights, water_density: 1.0, tanks: [Tank { amount: 288.0, density: 0.9 }] }
  heels = [0.0, 20.0, -5.0]
  curve = solve_with_tanks(
    ship,
    heels,
    Settings { max_step: 10.0 },
    position => {
      expect position.depth.is_finite() and position.up.is_finite()
      lighter.measure(position)
    },
    (_, position) => {
      expect position.depth.is_finite() and position.up.is_finite() and position.trim.abs() < 90.0
      if rng.below(2550) >= percent { return measure_spaces([tank_a], position) }
      if rng.below(2) == 0 { return none }
      numbers = List.filled_by(3, _ => odd[rng.below(odd.size)])
      Immersion { volume: numbers[0], center: at(numbers[1], numbers[2], 0.0) }
    },
  )

  expect curve.points.map(point => point.heel) == heels
  for found in curve.track.filter_map(point => point.solution()) {
    expect found.tanks is [liquid] and liquid.volume.is_near(320.0, 320e-6)
  }
}

test "any tank at all is refused or answered" (tank: Tank) {
  weights = [Weight { amount: 1312.0, center: at(0.0, 0.0, 3.5) }]
  ship = Ship { weights, water_density: 1.0, tanks: [tank] }
  curve = solve_with_tanks(
    ship,
    [10.0],
    Settings { max_step: 45.0 },
    p => lighter.measure(p),
    (_, p) => measure_spaces([tank_a], p),
  ) catch _ {
    return
  }

  expect curve.points.size == 1
  for found in curve.track.filter_map(point => point.solution()) {
    expect (found.tanks[0].volume * tank.density).is_near(tank.amount, tank.amount * 1.001e-6)
  }
}
