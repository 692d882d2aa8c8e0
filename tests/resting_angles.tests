// Runs whole calls to find where a ship rests and floats, and the gaps in which it might.

import random
import ../hull { solve }
import ../rests { Span, Stability }
import ../shapes { Barge, at, barge, between, measure_ball, wall_sided_lever, with_righting }
import ../task { Settings, Ship, Weight }
import ../trail { Point }
import ./curves { expect_sound, has_rests, made_up_curve }
import ./model { laden }

// The height of the barge's metacenter at a draft of 5.
const metacenter = 2.5 + 5.0 / 3.0

test "rests at the ends of the requested range are judged from both sides" {
  curve = laden(barge, 5000.0, at(0.0, 0.0, 3.0)).solve([0.0, 180.0])
  expect has_rests(curve, [(0.0, :stable), (180.0, :unstable)])
}

test "a ship that lolls by less than a step isn't stable upright" {
  loll = each(1.0, 20.0)
  height = metacenter + 5.0 / 6.0 * loll.to_radians().tan().powi(2)
  settings = Settings {
    weight_tolerance: 1e-10,
    lever_tolerance: 1e-10,
    max_step: each(0.7, 2.0, 40.0),
  }

  curve = laden(barge, 5000.0, at(0.0, 0.0, height)).solve([0.0, 40.0], settings)
  expect has_rests(curve, [(-loll, :stable), (0.0, :unstable), (loll, :stable)])
  expect curve.floating == curve.rests[2] and curve.gaps.is_empty()
}

test "a list is found even if it's away from the requested angles" {
  to_port = wall_sided_lever(3.0, 13.0) / 13.0.to_radians().cos()
  curve = laden(barge, 5000.0, at(0.0, to_port, 3.0)).solve(each(List<F64>(), [10.0, 30.0]))
  expect has_rests(curve, [(-13.0, :stable)])
  expect curve.floating == curve.rests[0]
}

test "a square log has eight rests, and is stable on its corners" {
  curve = laden(barge, 5000.0, at(0.0, 0.0, 5.0)).solve([350.0])
  rests = List.filled_by(
    9,
    i => (F64(i - 1) * 45.0, if i % 2 == 0 { Stability.stable } else { :unstable }),
  )
  expect has_rests(curve, rests)
}

test "a square log isn't said to float upright because every step lands on a rest" {
  settings = Settings { max_step: each(45.0, 90.0) }
  curve = laden(barge, 5000.0, at(0.0, 0.0, 5.0)).solve([], settings)
  expect curve.floating is some(rest) and rest.at.position.heel.is_near(45.0, 0.01)
}

test "a ship that lolls to a requested angle isn't stable upright" {
  height = metacenter + 5.0 / 6.0 * 0.5.to_radians().tan().powi(2)
  settings = Settings { weight_tolerance: 1e-10, lever_tolerance: 1e-10 }
  curve = laden(barge, 5000.0, at(0.0, 0.0, height)).solve([-0.5, 0.0, 0.5], settings)
  expect has_rests(curve, [(-0.5, :stable), (0.0, :unstable), (0.5, :stable)])
}

test "a ball with its weight in the middle is neutral" {
  expect has_rests(made_up_curve([30.0], Settings {}, measure_ball), [(0.0, :neutral)])
}

test "upright isn't called stable if the geometry only measures one side" {
  ship = Ship {
    weights: [Weight { amount: 5000.0, center: at(0.0, 0.0, 3.0) }],
    water_density: 1.0,
  }

  curve = solve(ship, [30.0], Settings {}, p => if p.heel < 0.0 { none } else { barge.measure(p) })
  expect has_rests(curve, [(0.0, :unknown)])

  // For all that's known, the least push to port would capsize it.
  expect curve.floating is none and curve.gaps == [Span { from: -2.0, to: 0.0 }]
}

test "a ship that lolls isn't said to float to port because starboard has a gap" {
  height = metacenter + 5.0 / 6.0 * 20.0.to_radians().tan().powi(2)
  weights = [Weight { amount: 5000.0, center: at(0.0, 0.0, height) }]
  side = each(1.0, -1.0)
  curve = solve(Ship { weights, water_density: 1.0 }, [], Settings {}, position => {
    if position.heel * side > 9.0 { none } else { barge.measure(position) }
  })

  // A gap to port isn't in its way, since it falls to starboard.
  expect curve.rests.any(rest => rest.at.position.heel.is_near(-20.0 * side, 0.01))
  expect curve.floating == if side > 0.0 { none } else { curve.rests.last() }
}

test "a top-heavy ship floats upside down" {
  curve = laden(barge, 5000.0, at(0.0, 0.0, 8.0)).solve([])
  expect has_rests(curve, [(-180.0, :stable), (0.0, :unstable), (180.0, :stable)])
  expect curve.floating == curve.rests[2]
}

test "a rest that the geometry can't measure leaves a gap" {
  to_starboard = -wall_sided_lever(3.0, 13.0) / 13.0.to_radians().cos()
  weight = Weight { amount: 5000.0, center: at(0.0, to_starboard, 3.0) }
  curve = solve(Ship { weights: [weight], water_density: 1.0 }, [30.0], Settings {}, position => {
    if 12.5 < position.heel < 13.5 { none } else { barge.measure(position) }
  })

  expect curve.rests.is_empty() and curve.floating is none
  expect curve.gaps == [Span { from: 12.0, to: 14.0 }]
}

test "a step that's stopped by the ship upending leaves a gap, even if its far end floats" {
  // With steps of 1 degree, this pontoon upends from 71 to 75 degrees.
  hull = Barge { length: 22.0531, beam: 22.0638, height: 7.2601 }
  settings = Settings { max_step: each(1.0, 10.0) }
  curve = laden(hull, 1216.098, at(-0.9788, 0.0, 4.9196)).solve([80.0], settings)
  expect curve.points[0].outcome is :solved(_)
  expect curve.gaps.any(gap => gap.from < 71.0 and 75.0 < gap.to)
}

test "a loose weight tolerance doesn't move or invent rests" {
  (amount, center) = (each(2000.0, 3000.0, 7000.0), at(0.0, 0.2, each(4.0, 4.8)))
  exact = laden(barge, amount, center)
    .solve([170.0]).rests
    .map(rest => (rest.at.position.heel, rest.stability))
  loose =
    laden(barge, amount, center).solve([170.0], Settings { weight_tolerance: 0.01, max_step: 0.25 })
  expect has_rests(loose, exact, 0.01) and loose.gaps.is_empty()
}

test "an angle that fails beside a rest is on the track, and nothing is vouched for across it" {
  weights = [Weight { amount: 5000.0, center: at(0.0, 0.0, 3.0) }]
  ship = Ship { weights, water_density: 1.0, openings: [at(0.0, 0.0, 20.0)] }
  curve = solve(ship, [30.0], Settings {}, position => {
    if 0.0 < position.heel < 1.0 { none } else { barge.measure(position) }
  })

  expect curve.track.has(Point { heel: 0.01, outcome: :failed(:no_measurement) })
  expect has_rests(curve, [(0.0, :unknown)]) and curve.gaps == [Span { from: 0.0, to: 2.0 }]
  expect curve.openings[0].to_starboard == :unknown_from(0.0)
}

test "a ship whose stability ends just one step from upright doesn't capsize" {
  curve = made_up_curve([], Settings {}, position => {
    with_righting(position, 0.01 * position.heel * (2.0 - position.heel.abs()))
  })

  expect curve.floating?.at.position.heel == 0.0
}

test "noise on a lever that's about to pass the tolerance doesn't add a rest" {
  // The lever is 0.9 of the tolerance from 2 to 4 degrees, and noise takes it over between them.
  side = each(1.0, -1.0)
  curve = made_up_curve([], Settings {}, position => {
    tilt = position.heel * side
    size = if 2.0 < tilt < 4.0 { 1.1 } else if 2.0 <= tilt <= 4.0 { 0.9 } else { tilt * 0.45 }
    with_righting(position, size * side * 1e-5)
  })

  expect has_rests(curve, [(0.0, :neutral)])
}

test "a lever that crosses zero very steeply has a rest there, and no gap" {
  // The lever is only within its tolerance for 2e-11 degrees.
  zero = each(13.37, -13.37, 359.123)
  curve = made_up_curve([], Settings {}, position => {
    with_righting(position, ((position.heel - zero) * 1e6).clamp(-0.3, 1.0))
  })

  expect has_rests(curve, [(zero, :stable)], 1e-11) and curve.gaps.is_empty()
}

test "a lever that jumps across zero leaves a gap of at most 1e-11 degrees" {
  jump = each(13.37, -13.37, 359.123)
  curve = made_up_curve([], Settings {}, position => {
    with_righting(position, if position.heel < jump { -0.3 } else { 1.0 })
  })

  expect curve.rests.is_empty() and curve.floating is none
  expect curve.gaps is [gap] and gap.from < jump <= gap.to and gap.to - gap.from <= 1e-11
  expect every i in 1..curve.track.size { curve.track[i - 1].heel < curve.track[i].heel }
}

test "a ship that nothing holds is followed one step beyond a full turn each way" {
  curve = made_up_curve([], Settings {}, position => with_righting(position, 0.0))
  steps = curve.track.map(point => point.heel).filter(heel => heel == heel.round())
  expect steps == List.filled_by(363, i => F64(i - 181) * 2.0)

  // One look inside each step is enough to show that there's no lever there either.
  expect curve.track.size == 363 + 362
}

test "any barge with a sensible load is solved all the way round" (seed: u32) {
  var rng = random.new(seed)
  hull = Barge {
    length: 100.0,
    beam: between(edit rng, 5.0, 25.0),
    height: between(edit rng, 3.0, 12.0),
  }

  center = at(
    between(edit rng, -3.0, 3.0),
    between(edit rng, -1.0, 1.0),
    between(edit rng, 0.1, 0.9) * hull.height,
  )
  amount = between(edit rng, 0.05, 0.8) * hull.length * hull.beam * hull.height
  ship = Ship {
    weights: [Weight { amount, center }],
    water_density: 1.0,
    openings: [at(0.0, -hull.beam / 2.0, hull.height)],
  }

  heels = [between(edit rng, -180.0, 180.0), 180.0, -180.0]
  curve = solve(ship, heels, Settings { max_step: 10.0 }, position => hull.measure(position))

  expect_sound(curve, heels, 10.0)
  expect curve.gaps.is_empty() and curve.openings[0].to_starboard is :goes_under_at(_)

  // A ship is stable where the weight is at its lowest above the buoyancy, which doesn't use
  // levers.
  expect curve.floating is not none
  for rest in curve.rests.filter(rest => rest.stability is :stable) {
    heel = rest.at.position.heel
    tight = Settings { weight_tolerance: 1e-12, lever_tolerance: 1e-10, max_step: 90.0 }
    beside =
      solve(ship, [heel - 0.05, heel, heel + 0.05], tight, position => hull.measure(position))
    heights = beside.points
      .filter_map(point => point.solution())
      .map(found => found.position.up.dot(center - found.immersion.center))
    expect heights[0] > heights[1] and heights[1] < heights[2]
  }
}

// A lever that rises through the first of `zeros`, falls through the second, and so on.
fn zigzag(zeros: [F64], heel: F64) -> F64 {
  distance = zeros.map(zero => (heel - zero).abs()).min() else panic("there are zeros")
  if zeros.count(zero => zero < heel) % 2 == 1 { distance } else { -distance }
}

test "each rest that's requested or has a step to itself is found, and judged rightly" (seed: u32) {
  var rng = random.new(seed)
  max_step = between(edit rng, 0.5, 30.0)

  // Two rests are only closer than a step if both are requested.
  var zeros: List<F64> = [between(edit rng, -30.0, 0.0)], heels = copy zeros
  for i in 1..9 {
    is_requested = i == 8 or rng.below(3) > 0
    least = if is_requested and heels.has(zeros[i - 1]) { 0.1 } else { max_step + 0.1 }
    zeros.push(zeros[i - 1] + least + between(edit rng, 0.0, max_step / 4.0))
    if is_requested { heels.push(zeros[i]) }
  }

  slope = 10.0.pow(between(edit rng, -3.0, 0.0))
  curve = made_up_curve(heels, Settings { max_step }, position => {
    with_righting(position, slope * zigzag(zeros, position.heel))
  })

  expect curve.rests.size == zeros.size
  for i, rest in curve.rests {
    expect rest.at.position.heel.is_near(zeros[i], 0.01)
    expect rest.stability == if i % 2 == 0 { :stable } else { :unstable }
  }
}
