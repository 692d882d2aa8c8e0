// Runs whole calls on generated ships, and on geometry that misbehaves.

import random
import ../hull { solve }
import ../shapes { Barge, at, between, with_righting }
import ../task { Settings, Ship, Weight }
import ./curves { expect_sound, made_up_curve }

test "any barge with a sensible load is solved all the way round" (seed: u32) {
  var rng = random.new(seed)
  hull = Barge {
    length: 100.0,
    beam: between(edit rng, 5.0, 25.0),
    height: between(edit rng, 3.0, 12.0),
  }

  center = at(
    between(edit rng, -3.0, 3.0),
    between(edit rng, -1.0, 1.0),
    between(edit rng, 0.1, 0.9) * hull.height,
  )
  amount = between(edit rng, 0.05, 0.8) * hull.length * hull.beam * hull.height
  ship = Ship {
    weights: [Weight { amount, center }],
    water_density: 1.0,
    openings: [at(0.0, -hull.beam / 2.0, hull.height)],
  }

  heels = [between(edit rng, -180.0, 180.0), 180.0, -180.0]
  curve = solve(ship, heels, Settings { max_step: 10.0 }, position => hull.measure(position))

  expect_sound(curve, heels, 10.0)
  expect curve.gaps.is_empty() and curve.openings[0].to_starboard is :goes_under_at(_)

  // A ship is stable where the weight is at its lowest above the buoyancy, which doesn't use
  // levers.
  expect curve.floating is not none
  for rest in curve.rests.filter(rest => rest.stability is :stable) {
    heel = rest.at.position.heel
    tight = Settings { weight_tolerance: 1e-12, lever_tolerance: 1e-10, max_step: 90.0 }
    beside =
      solve(ship, [heel - 0.05, heel, heel + 0.05], tight, position => hull.measure(position))
    heights = beside.points
      .filter_map(point => point.solution())
      .map(found => found.position.up.dot(center - found.immersion.center))
    expect heights[0] > heights[1] and heights[1] < heights[2]
  }
}

// A lever that rises through the first of `zeros`, falls through the second, and so on.
fn zigzag(zeros: [F64], heel: F64) -> F64 {
  distance = zeros.map(zero => (heel - zero).abs()).min() else panic("there are zeros")
  if zeros.count(zero => zero < heel) % 2 == 1 { distance } else { -distance }
}

test "each rest that's requested or has a step to itself is found, and judged rightly" (seed: u32) {
  var rng = random.new(seed)
  max_step = between(edit rng, 0.5, 30.0)

  // Two rests are only closer than a step if both are requested.
  var zeros: List<F64> = [between(edit rng, -30.0, 0.0)], heels = copy zeros
  for i in 1..9 {
    is_requested = i == 8 or rng.below(3) > 0
    least = if is_requested and heels.has(zeros[i - 1]) { 0.1 } else { max_step + 0.1 }
    zeros.push(zeros[i - 1] + least + between(edit rng, 0.0, max_step / 4.0))
    if is_requested { heels.push(zeros[i]) }
  }

  slope = 10.0.pow(between(edit rng, -3.0, 0.0))
  curve = made_up_curve(heels, Settings { max_step }, position => {
    with_righting(position, slope * zigzag(zeros, position.heel))
  })

  expect curve.rests.size == zeros.size
  for i, rest in curve.rests {
    expect rest.at.position.heel.is_near(zeros[i], 0.01)
    expect rest.stability == if i % 2 == 0 { :stable } else { :unstable }
  }
}
