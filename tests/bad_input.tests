// Runs whole calls on geometry that's coarse, fails or lies, and on any numbers at all.

import random
import ../hull { solve, solve_with_tanks }
import ../shapes { at, barge, lighter, measure_spaces, tank_a }
import ../space { Immersion, Vector }
import ../task { Settings, Ship, Tank, Weight }
import ./curves { expect_sound }

fn any_number(edit rng: random.Rng) -> F64 {
  odd = [0.0, -1.0, 5000.0, 1e308, -1e308, 5e-324, F64.nan(), F64.infinity()]
  odd[rng.below(odd.size)]
}

test "geometry that sometimes fails or lies gets finite questions, and a sound curve" (
  seed: u32,
  percent: u8,
) {
  var rng = random.new(seed)
  ship = Ship {
    weights: [Weight { amount: 5000.0, center: at(1.0, -0.1, 3.0) }],
    water_density: 1.0,
    openings: [at(0.0, -5.0, 6.0)],
  }

  is_symmetric = each(false, true)
  heels: List<F64> = if is_symmetric { [20.0, -20.0] } else { [0.0, 20.0, -5.0] }
  curve = solve(ship, heels, Settings { max_step: 10.0, is_symmetric }, position => {
    expect position.depth.is_finite() and position.up.is_finite() and position.trim.abs() < 90.0
    if rng.below(255) >= percent { return barge.measure(position) }
    if rng.below(2) == 0 { return none }
    Immersion {
      volume: any_number(edit rng),
      center: at(any_number(edit rng), any_number(edit rng), 0.0),
    }
  })

  expect_sound(curve, heels, 10.0)
}

test "a tank that sometimes fails or lies gets finite questions, and never loses liquid" (
  seed: u32,
  percent: u8,
) {
  var rng = random.new(seed)
  odd = [0.0, -1.0, 320.0, 1e308, -1e308, 5e-324, F64.nan(), F64.infinity()]
  weights = [Weight { amount: 1312.0, center: at(1.0, -0.1, 3.5) }]
  ship = Ship { weights, water_density: 1.0, tanks: [Tank { amount: 288.0, density: 0.9 }] }
  heels = [0.0, 20.0, -5.0]
  curve = solve_with_tanks(
    ship,
    heels,
    Settings { max_step: 10.0 },
    position => {
      expect position.depth.is_finite() and position.up.is_finite()
      lighter.measure(position)
    },
    (_, position) => {
      expect position.depth.is_finite() and position.up.is_finite() and position.trim.abs() < 90.0
      if rng.below(2550) >= percent { return measure_spaces([tank_a], position) }
      if rng.below(2) == 0 { return none }
      numbers = List.filled_by(3, _ => odd[rng.below(odd.size)])
      Immersion { volume: numbers[0], center: at(numbers[1], numbers[2], 0.0) }
    },
  )

  expect curve.points.map(point => point.heel) == heels
  for found in curve.track.filter_map(point => point.solution()) {
    expect found.tanks is [liquid] and liquid.volume.is_near(320.0, 320e-6)
  }
}

fn coarsely(immersion: Immersion, grain: F64) -> Immersion {
  center = immersion.center / grain
  Immersion {
    volume: (immersion.volume / grain / 1000.0).round() * grain * 1000.0,
    center: at(center.x.round(), center.y.round(), center.z.round()) * grain,
  }
}

test "coarse geometry meets loose tolerances, and is marked failed under fine ones" {
  grain = each(1e-6, 1e-4, 1e-2)
  ship = Ship {
    weights: [Weight { amount: 4321.0987654, center: at(2.0123456789, 0.0, 3.0) }],
    water_density: 1.0,
  }

  heels = [0.0, 30.0, 60.0]
  loose = Settings { weight_tolerance: grain, lever_tolerance: grain * 5.0 }
  curve = solve(ship, heels, loose, p => coarsely(try barge.measure(p), grain))
  expect curve.gaps.is_empty() and curve.floating?.at.position.heel == 0.0

  fine = Settings { weight_tolerance: 1e-12 }
  failed = solve(ship, heels, fine, p => coarsely(try barge.measure(p), grain))
  expect failed.points.all(point => point.outcome == :failed(:no_convergence))
}

test "any numbers at all are refused or answered" (
  weight: Weight,
  water_density: F64,
  heel: F64,
  opening: Vector,
) {
  ship = Ship { weights: [weight], water_density, openings: [opening] }
  curve = solve(ship, [heel], Settings { max_step: 45.0 }, p => barge.measure(p)) catch _ { return }
  expect_sound(curve, [heel], 45.0)
}

test "any tank at all is refused or answered" (tank: Tank) {
  weights = [Weight { amount: 1312.0, center: at(0.0, 0.0, 3.5) }]
  ship = Ship { weights, water_density: 1.0, tanks: [tank] }
  curve = solve_with_tanks(
    ship,
    [10.0],
    Settings { max_step: 45.0 },
    p => lighter.measure(p),
    (_, p) => measure_spaces([tank_a], p),
  ) catch _ {
    return
  }

  expect curve.points.size == 1
  for found in curve.track.filter_map(point => point.solution()) {
    expect (found.tanks[0].volume * tank.density).is_near(tank.amount, tank.amount * 1.001e-6)
  }
}
