// Runs whole calls on generated ships with tanks, against a slow model that only uses bisection.

import random
import ../hull { solve_with_tanks }
import ../shapes { Barge, Space, at, between, lighter, measure_spaces, tank_a }
import ../space { Immersion, Position }
import ../task { Settings, Ship, Tank, Weight }
import ./model { Model }

// Draws a barge with up to three tanks, each of one space or two, filled anyhow.
fn draw(edit rng: random.Rng, length: F64) -> Model {
  hull = Barge { length, beam: between(edit rng, 8.0, 20.0), height: between(edit rng, 4.0, 10.0) }
  var tanks = List<Tank>(), spaces = List<List<Space>>()
  for _ in 0..=rng.below(3) {
    joined = List.filled_by(1 + rng.below(2), _ => draw_space(edit rng, hull))
    fill = [0.0, 0.02, 0.98, 1.0].get(rng.below(8)) else between(edit rng, 0.01, 0.99)
    density = between(edit rng, 0.7, 1.1)
    capacity = joined.map(space => space.volume()).sum()
    tanks.push(Tank { amount: capacity * fill * density, density })
    spaces.push(joined)
  }

  amount = between(edit rng, 0.15, 0.4) * length * hull.beam * hull.height
  center = at(
    between(edit rng, -0.02, 0.02) * length,
    between(edit rng, -0.2, 0.2),
    between(edit rng, 0.2, 0.6) * hull.height,
  )

  Model { hull, fixed: Weight { amount, center }, tanks, spaces }
}

fn draw_space(edit rng: random.Rng, hull: Barge) -> Space {
  size = at(
    between(edit rng, 0.05, 0.25) * hull.length,
    between(edit rng, 0.1, 0.7) * hull.beam,
    between(edit rng, 0.1, 0.4) * hull.height,
  )

  from = at(
    between(edit rng, -0.3, 0.3) * hull.length - size.x / 2.0,
    between(edit rng, 0.0, hull.beam - size.y) - hull.beam / 2.0,
    between(edit rng, 0.0, hull.height - size.z),
  )

  Space { from, to: from + size }
}

test "each point keeps its liquids, has the model's levers, and is held in trim" (seed: u32) {
  var rng = random.new(seed)
  length = between(edit rng, 8.0, 60.0)
  ship = draw(edit rng, length)
  curve = ship.solve([between(edit rng, -120.0, 120.0)], Settings { max_step: 30.0 })
  expect curve.track.all(point => point.outcome is :solved(_) | :failed(:upends))

  for found in curve.track.filter_map(point => point.solution()) {
    expect found.tanks.size == ship.tanks.size
    for i, liquid in found.tanks {
      Tank { amount, density } = ship.tanks[i]
      expect (liquid.volume * density).is_near(amount, amount * 1e-6)
      expect amount == 0.0
        or measure_spaces(ship.spaces[i], Position { ..found.position, depth: liquid.level })
          == Immersion { volume: liquid.volume, center: liquid.center }
    }

    Position { heel, trim, .. } = found.position
    (trimming, righting) = ship.levers(heel, trim)
    expect trimming.abs() <= 2e-5 and righting.is_near(found.lever, 2e-5)

    // On a knife edge, a push either way would be carried on.
    expect ship.levers(heel, trim + 0.1).0 > -2e-5 or ship.levers(heel, trim - 0.1).0 < 2e-5
  }
}

test "an ordinary curve measures a tank at most thirty times a point" (seed: u32) {
  var rng = random.new(seed)
  length = between(edit rng, 60.0, 150.0)
  ship = draw(edit rng, length)
  (curve, log) = ship.solve_logged([[0.0, 60.0][rng.below(2)]])
  expect curve.gaps.is_empty() and log.tanks.all(count => count <= 30 * curve.track.size)
}

test "a tank that sometimes fails or lies gets finite questions, and never loses liquid" (
  seed: u32,
  percent: u8,
) {
  var rng = random.new(seed)
  odd = [0.0, -1.0, 320.0, 1e308, -1e308, 5e-324, F64.nan(), F64.infinity()]
  weights = [Weight { amount: 1312.0, center: at(1.0, -0.1, 3.5) }]
  ship = Ship { weights, water_density: 1.0, tanks: [Tank { amount: 288.0, density: 0.9 }] }
  heels = [0.0, 20.0, -5.0]
  curve = solve_with_tanks(
    ship,
    heels,
    Settings { max_step: 10.0 },
    position => {
      expect position.depth.is_finite() and position.up.is_finite()
      lighter.measure(position)
    },
    (_, position) => {
      expect position.depth.is_finite() and position.up.is_finite() and position.trim.abs() < 90.0
      if rng.below(2550) >= percent { return measure_spaces([tank_a], position) }
      if rng.below(2) == 0 { return none }
      numbers = List.filled_by(3, _ => odd[rng.below(odd.size)])
      Immersion { volume: numbers[0], center: at(numbers[1], numbers[2], 0.0) }
    },
  )

  expect curve.points.map(point => point.heel) == heels
  for found in curve.track.filter_map(point => point.solution()) {
    expect found.tanks is [liquid] and liquid.volume.is_near(320.0, 320e-6)
  }
}

test "any tank at all is refused or answered" (tank: Tank) {
  weights = [Weight { amount: 1312.0, center: at(0.0, 0.0, 3.5) }]
  ship = Ship { weights, water_density: 1.0, tanks: [tank] }
  curve = solve_with_tanks(
    ship,
    [10.0],
    Settings { max_step: 45.0 },
    p => lighter.measure(p),
    (_, p) => measure_spaces([tank_a], p),
  ) catch _ {
    return
  }

  expect curve.points.size == 1
  for found in curve.track.filter_map(point => point.solution()) {
    expect (found.tanks[0].volume * tank.density).is_near(tank.amount, tank.amount * 1.001e-6)
  }
}

// The curve with the setting off is the model here. The tanks and the weights aren't symmetric.
test "calling a hull symmetric changes no answer, however it's loaded" (seed: u32) {
  var rng = random.new(seed)
  length = between(edit rng, 8.0, 60.0)
  ship = draw(edit rng, length)
  heel = between(edit rng, -120.0, 120.0)
  heels = [heel, -heel, [0.0, between(edit rng, -120.0, 120.0)][rng.below(2)]]
  max_step = [2.0, 10.0][rng.below(2)]
  plain = ship.solve(heels, Settings { max_step })
  curve = ship.solve(heels, Settings { max_step, is_symmetric: true })

  for i, point in curve.points {
    if plain.points[i].solution() is some(expected) {
      expect point.solution() is some(found)
        and found.lever.is_near(expected.lever, 1e-4)
        and found.position.trim.is_near(expected.position.trim, 0.05)
    } else {
      expect point == plain.points[i]
    }
  }

  expect curve.rests.map(rest => rest.stability) == plain.rests.map(rest => rest.stability)
  expect curve.gaps.size == plain.gaps.size
    and curve.floating?.stability == plain.floating?.stability
}
