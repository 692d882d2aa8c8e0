// Runs whole calls on generated ships, and on geometry that misbehaves.

import random
import ../hull { solve }
import ../shapes { Barge, at, barge, between, with_righting }
import ../space { Immersion, Vector }
import ../task { Settings, Ship, Weight }
import ./curves { expect_sound, made_up_curve }

test "any barge with a sensible load is solved all the way round" (seed: u32) {
  var rng = random.new(seed)
  hull = Barge {
    length: 100.0,
    beam: between(edit rng, 5.0, 25.0),
    height: between(edit rng, 3.0, 12.0),
  }

  center = at(
    between(edit rng, -3.0, 3.0),
    between(edit rng, -1.0, 1.0),
    between(edit rng, 0.1, 0.9) * hull.height,
  )
  amount = between(edit rng, 0.05, 0.8) * hull.length * hull.beam * hull.height
  ship = Ship {
    weights: [Weight { amount, center }],
    water_density: 1.0,
    openings: [at(0.0, -hull.beam / 2.0, hull.height)],
  }

  heels = [between(edit rng, -180.0, 180.0), 180.0, -180.0]
  curve = solve(ship, heels, Settings { max_step: 10.0 }, position => hull.measure(position))

  expect_sound(curve, heels, 10.0)
  expect curve.gaps.is_empty() and curve.openings[0].to_starboard is :goes_under_at(_)

  // A ship is stable where the weight is at its lowest above the buoyancy, which doesn't use
  // levers.
  expect curve.floating is not none
  for rest in curve.rests.filter(rest => rest.stability is :stable) {
    heel = rest.at.position.heel
    tight = Settings { weight_tolerance: 1e-12, lever_tolerance: 1e-10, max_step: 90.0 }
    beside =
      solve(ship, [heel - 0.05, heel, heel + 0.05], tight, position => hull.measure(position))
    heights = beside.points
      .filter_map(point => point.solution())
      .map(found => found.position.up.dot(center - found.immersion.center))
    expect heights[0] > heights[1] and heights[1] < heights[2]
  }
}

// A lever that rises through the first of `zeros`, falls through the second, and so on.
fn zigzag(zeros: [F64], heel: F64) -> F64 {
  distance = zeros.map(zero => (heel - zero).abs()).min() else panic("there are zeros")
  if zeros.count(zero => zero < heel) % 2 == 1 { distance } else { -distance }
}

test "each rest that's requested or has a step to itself is found, and judged rightly" (seed: u32) {
  var rng = random.new(seed)
  max_step = between(edit rng, 0.5, 30.0)

  // Two rests are only closer than a step if both are requested.
  var zeros: List<F64> = [between(edit rng, -30.0, 0.0)], heels = copy zeros
  for i in 1..9 {
    is_requested = i == 8 or rng.below(3) > 0
    least = if is_requested and heels.has(zeros[i - 1]) { 0.1 } else { max_step + 0.1 }
    zeros.push(zeros[i - 1] + least + between(edit rng, 0.0, max_step / 4.0))
    if is_requested { heels.push(zeros[i]) }
  }

  slope = 10.0.pow(between(edit rng, -3.0, 0.0))
  curve = made_up_curve(heels, Settings { max_step }, position => {
    with_righting(position, slope * zigzag(zeros, position.heel))
  })

  expect curve.rests.size == zeros.size
  for i, rest in curve.rests {
    expect rest.at.position.heel.is_near(zeros[i], 0.01)
    expect rest.stability == if i % 2 == 0 { :stable } else { :unstable }
  }
}

fn any_number(edit rng: random.Rng) -> F64 {
  odd = [0.0, -1.0, 5000.0, 1e308, -1e308, 5e-324, F64.nan(), F64.infinity()]
  odd[rng.below(odd.size)]
}

test "geometry that sometimes fails or lies gets finite questions, and a sound curve" (
  seed: u32,
  percent: u8,
) {
  var rng = random.new(seed)
  ship = Ship {
    weights: [Weight { amount: 5000.0, center: at(1.0, -0.1, 3.0) }],
    water_density: 1.0,
    openings: [at(0.0, -5.0, 6.0)],
  }

  is_symmetric = each(false, true)
  heels: List<F64> = if is_symmetric { [20.0, -20.0] } else { [0.0, 20.0, -5.0] }
  curve = solve(ship, heels, Settings { max_step: 10.0, is_symmetric }, position => {
    expect position.depth.is_finite() and position.up.is_finite() and position.trim.abs() < 90.0
    if rng.below(255) >= percent { return barge.measure(position) }
    if rng.below(2) == 0 { return none }
    Immersion {
      volume: any_number(edit rng),
      center: at(any_number(edit rng), any_number(edit rng), 0.0),
    }
  })

  expect_sound(curve, heels, 10.0)
}

test "any numbers at all are refused or answered" (
  weight: Weight,
  water_density: F64,
  heel: F64,
  opening: Vector,
) {
  ship = Ship { weights: [weight], water_density, openings: [opening] }
  curve = solve(ship, [heel], Settings { max_step: 45.0 }, p => barge.measure(p)) catch _ { return }
  expect_sound(curve, [heel], 45.0)
}

fn coarsely(immersion: Immersion, grain: F64) -> Immersion {
  center = immersion.center / grain
  Immersion {
    volume: (immersion.volume / grain / 1000.0).round() * grain * 1000.0,
    center: at(center.x.round(), center.y.round(), center.z.round()) * grain,
  }
}

test "coarse geometry meets loose tolerances, and is marked failed under fine ones" {
  grain = each(1e-6, 1e-4, 1e-2)
  ship = Ship {
    weights: [Weight { amount: 4321.0987654, center: at(2.0123456789, 0.0, 3.0) }],
    water_density: 1.0,
  }

  heels = [0.0, 30.0, 60.0]
  loose = Settings { weight_tolerance: grain, lever_tolerance: grain * 5.0 }
  curve = solve(ship, heels, loose, p => coarsely(try barge.measure(p), grain))
  expect curve.gaps.is_empty() and curve.floating?.at.position.heel == 0.0

  fine = Settings { weight_tolerance: 1e-12 }
  failed = solve(ship, heels, fine, p => coarsely(try barge.measure(p), grain))
  expect failed.points.all(point => point.outcome == :failed(:no_convergence))
}
