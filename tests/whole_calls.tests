// Runs whole calls on generated ships, and on geometry that misbehaves.

import random
import ../hull { Curve, solve }
import ../shapes { Barge, at, barge, between, with_levers, with_many_trims, with_righting }
import ../space { Immersion, Position, Vector }
import ../task { Settings, Ship, Weight }
import ./curves { made_up_curve }

// Checks what has to hold of any curve.
fn expect_sound(curve: Curve, heels: [F64], max_step: F64, lever_tolerance: F64 = 1e-5) {
  expect curve.points.map(point => point.heel) == heels
  expect every i in 1..curve.track.size { curve.track[i - 1].heel < curve.track[i].heel }
  for point in curve.points { expect curve.track.has(point) }

  // No step is too long, and a rest's stability is read from within 0.02 degrees of its points.
  for i in 1..curve.track.size {
    (a, b) = (curve.track[i - 1], curve.track[i])
    is_beside_rest = curve.rests.any(rest => rest.first == i or rest.last == i - 1)
    is_solved = a.outcome is :solved(_) and b.outcome is :solved(_)
    expect b.heel - a.heel <= if is_beside_rest and is_solved { 0.02 } else { max_step * 1.000001 }
  }

  // No rest is left out: the lever only changes sign at one, or in a gap.
  for i, point in curve.track {
    lever = point.solution()?.lever else continue
    is_rest = curve.rests.any(rest => rest.first <= i <= rest.last)
    expect is_rest == (lever.abs() <= lever_tolerance)

    next = curve.track.get(i + 1)?.solution() else continue
    if not is_rest and next.lever.abs() > lever_tolerance and lever * next.lever < 0.0 {
      expect curve.gaps.any(gap => gap.from <= point.heel < gap.to)
    }
  }
}

test "any barge with a sensible load is solved all the way round" (seed: u32) {
  var rng = random.new(seed)
  hull = Barge {
    length: 100.0,
    beam: between(edit rng, 5.0, 25.0),
    height: between(edit rng, 3.0, 12.0),
  }

  center = at(
    between(edit rng, -3.0, 3.0),
    between(edit rng, -1.0, 1.0),
    between(edit rng, 0.1, 0.9) * hull.height,
  )
  amount = between(edit rng, 0.05, 0.8) * hull.length * hull.beam * hull.height
  ship = Ship {
    weights: [Weight { amount, center }],
    water_density: 1.0,
    openings: [at(0.0, -hull.beam / 2.0, hull.height)],
  }

  heels = [between(edit rng, -180.0, 180.0), 180.0, -180.0]
  curve = solve(ship, heels, Settings { max_step: 10.0 }, position => hull.measure(position))

  expect_sound(curve, heels, 10.0)
  expect curve.gaps.is_empty() and curve.openings[0].to_starboard is :goes_under_at(_)

  // A ship is stable where the weight is at its lowest above the buoyancy, which doesn't use
  // levers.
  expect curve.floating is not none
  for rest in curve.rests.filter(rest => rest.stability is :stable) {
    heel = rest.at.position.heel
    tight = Settings { weight_tolerance: 1e-12, lever_tolerance: 1e-10, max_step: 90.0 }
    beside =
      solve(ship, [heel - 0.05, heel, heel + 0.05], tight, position => hull.measure(position))
    heights = beside.points
      .filter_map(point => point.solution())
      .map(found => found.position.up.dot(center - found.immersion.center))
    expect heights[0] > heights[1] and heights[1] < heights[2]
  }
}

// A lever that rises through the first of `zeros`, falls through the second, and so on.
fn zigzag(zeros: [F64], heel: F64) -> F64 {
  distance = zeros.map(zero => (heel - zero).abs()).min() else panic("there are zeros")
  if zeros.count(zero => zero < heel) % 2 == 1 { distance } else { -distance }
}

test "each rest that's requested or has a step to itself is found, and judged rightly" (seed: u32) {
  var rng = random.new(seed)
  max_step = between(edit rng, 0.5, 30.0)

  // Two rests are only closer than a step if both are requested.
  var zeros: List<F64> = [between(edit rng, -30.0, 0.0)], heels = copy zeros
  for i in 1..9 {
    is_requested = i == 8 or rng.below(3) > 0
    least = if is_requested and heels.has(zeros[i - 1]) { 0.1 } else { max_step + 0.1 }
    zeros.push(zeros[i - 1] + least + between(edit rng, 0.0, max_step / 4.0))
    if is_requested { heels.push(zeros[i]) }
  }

  slope = 10.0.pow(between(edit rng, -3.0, 0.0))
  curve = made_up_curve(heels, Settings { max_step }, position => {
    with_righting(position, slope * zigzag(zeros, position.heel))
  })

  expect curve.rests.size == zeros.size
  for i, rest in curve.rests {
    expect rest.at.position.heel.is_near(zeros[i], 0.01)
    expect rest.stability == if i % 2 == 0 { :stable } else { :unstable }
  }
}

// Floats the hull at a fixed heel and trim by bisection, and returns how far ahead of the weight
// it's held up.
fn trimming_lever(hull: Barge, load: Weight, heel: F64, trim: F64) -> F64 {
  var low = -100.0, high = 100.0, lever = 0.0
  for _ in 0..40 {
    depth = (low + high) / 2.0
    position = Position.holding(load.center, depth, heel, trim)
    immersion = hull.measure(position) else panic("a barge can always be measured")
    if immersion.volume < load.amount { low = depth } else { high = depth }
    lever = position.ahead().dot(immersion.center - load.center)
  }

  lever
}

// Tips the ship further and further by the bow (1) or the stern (-1), until it has a clear lever.
fn falls_away(hull: Barge, load: Weight, from: Position, side: F64, tolerance: F64) -> Bool {
  for tenths in 1..=50 {
    restoring = trimming_lever(hull, load, from.heel, from.trim + F64(tenths) / 10.0 * side) * side
    if restoring > tolerance { return false }
    if restoring < -2.0 * tolerance { return true }
  }

  false
}

// Checks that no solved point is one that the ship would fall away from, by the bow and the stern.
fn expect_no_knife_edge(hull: Barge, load: Weight, settings: Settings, heels: [F64] = [180.0]) {
  ship = Ship { weights: [load], water_density: 1.0 }
  curve = solve(ship, heels, settings, position => hull.measure(position))
  tolerance = settings.lever_tolerance
  expect_sound(curve, heels, settings.max_step, tolerance)
  for found in curve.track.filter_map(point => point.solution()) {
    Position { heel, trim, .. } = found.position
    change =
      trimming_lever(hull, load, heel, trim + 0.01) - trimming_lever(hull, load, heel, trim - 0.01)
    metacentric_height = change / 0.02.to_radians()
    expect metacentric_height > -2.0 * tolerance
      or not [1.0, -1.0].all(side => falls_away(hull, load, found.position, side, tolerance))
  }
}

test "a long step doesn't leave a short barge on a knife edge in trim" {
  (hull, amount, center, max_step) = each(
    (Barge { length: 18.55, beam: 22.0, height: 8.14 }, 676.51, at(0.0, 0.01, 4.35), 45.0),
    (Barge { length: 16.5, beam: 21.23, height: 5.38 }, 232.68, at(0.0, -0.23, 1.47), 10.0),
  )

  expect_no_knife_edge(hull, Weight { amount, center }, Settings { max_step })
}

test "no short barge is left on a knife edge in trim, at any tolerance" (seed: u32) {
  var rng = random.new(seed)
  hull = Barge {
    length: between(edit rng, 5.0, 25.0),
    beam: between(edit rng, 5.0, 25.0),
    height: between(edit rng, 3.0, 12.0),
  }

  // With its weight amidships, a barge always balances level, whether or not it would stay so.
  center = at(0.0, between(edit rng, -1.0, 1.0), between(edit rng, 0.1, 1.0) * hull.height)
  amount = between(edit rng, 0.05, 0.95) * hull.length * hull.beam * hull.height
  lever_tolerance = [1e-5, 1e-3, 1e-2][rng.below(3)]
  expect_no_knife_edge(
    hull,
    Weight { amount, center },
    Settings { lever_tolerance, max_step: 45.0 },
  )
}

test "a side that's stiff in trim doesn't vouch for the other, where the weight is higher" {
  hull = Barge { length: each(12.0, 16.0), beam: 16.0, height: 8.0 }
  load = Weight { amount: hull.length * 64.0, center: at(0.0, each(1.5, -1.5), 5.0) }
  expect_no_knife_edge(hull, load, Settings { is_symmetric: true }, [90.0, -90.0])
}

test "a deeply loaded barge floats at the trim that its weight was placed for" (seed: u32) {
  var rng = random.new(seed)
  length = between(edit rng, 40.0, 200.0)
  hull = Barge { length, beam: length / 5.0, height: length / between(edit rng, 10.0, 25.0) }
  amount = between(edit rng, 0.85, 0.98) * hull.length * hull.beam * hull.height
  height = between(edit rng, 0.7, 1.2) * hull.height
  amidships = Weight { amount, center: at(0.0, 0.0, height) }

  // Each trim balances one place of the weight. The trim holds if that place is still moving ahead
  // half a degree further on, and the ship falls to it if the place has done so all the way.
  side = if rng.below(2) == 0 { 1.0 } else { -1.0 }
  var places = List<F64>()
  for i in 0..80 {
    trim = F64(i) * 0.25
    place = trimming_lever(hull, amidships, 0.0, trim) / trim.to_radians().cos()
    if place < (places.last() else -1.0) + 1e-3 { break }
    places.push(place)
  }

  if places.size < 4 { return }
  index = max(places.size - 3 - rng.below(4), 1)
  weights = [Weight { amount, center: at(places[index] * side, 0.0, height) }]
  ship = Ship { weights, water_density: 1.0 }
  curve = solve(ship, [0.0], Settings { max_step: 90.0 }, position => hull.measure(position))
  expect curve.points[0].solution() is some(found)
    and found.position.trim.is_near(F64(index) * 0.25 * side, 0.01)
}

fn any_number(edit rng: random.Rng) -> F64 {
  odd = [0.0, -1.0, 5000.0, 1e308, -1e308, 5e-324, F64.nan(), F64.infinity()]
  odd[rng.below(odd.size)]
}

test "geometry that sometimes fails or lies gets finite questions, and a sound curve" (
  seed: u32,
  percent: u8,
) {
  var rng = random.new(seed)
  ship = Ship {
    weights: [Weight { amount: 5000.0, center: at(1.0, -0.1, 3.0) }],
    water_density: 1.0,
    openings: [at(0.0, -5.0, 6.0)],
  }

  is_symmetric = each(false, true)
  heels: List<F64> = if is_symmetric { [20.0, -20.0] } else { [0.0, 20.0, -5.0] }
  curve = solve(ship, heels, Settings { max_step: 10.0, is_symmetric }, position => {
    expect position.depth.is_finite() and position.up.is_finite() and position.trim.abs() < 90.0
    if rng.below(255) >= percent { return barge.measure(position) }
    if rng.below(2) == 0 { return none }
    Immersion {
      volume: any_number(edit rng),
      center: at(any_number(edit rng), any_number(edit rng), 0.0),
    }
  })

  expect_sound(curve, heels, 10.0)
}

test "any numbers at all are refused or answered" (
  weight: Weight,
  water_density: F64,
  heel: F64,
  opening: Vector,
) {
  ship = Ship { weights: [weight], water_density, openings: [opening] }
  curve = solve(ship, [heel], Settings { max_step: 45.0 }, p => barge.measure(p)) catch _ { return }
  expect_sound(curve, [heel], 45.0)
}

fn coarsely(immersion: Immersion, grain: F64) -> Immersion {
  center = immersion.center / grain
  Immersion {
    volume: (immersion.volume / grain / 1000.0).round() * grain * 1000.0,
    center: at(center.x.round(), center.y.round(), center.z.round()) * grain,
  }
}

test "coarse geometry meets loose tolerances, and is marked failed under fine ones" {
  grain = each(1e-6, 1e-4, 1e-2)
  ship = Ship {
    weights: [Weight { amount: 4321.0987654, center: at(2.0123456789, 0.0, 3.0) }],
    water_density: 1.0,
  }

  heels = [0.0, 30.0, 60.0]
  loose = Settings { weight_tolerance: grain, lever_tolerance: grain * 5.0 }
  curve = solve(ship, heels, loose, p => coarsely(try barge.measure(p), grain))
  expect curve.gaps.is_empty() and curve.floating?.at.position.heel == 0.0

  fine = Settings { weight_tolerance: 1e-12 }
  failed = solve(ship, heels, fine, p => coarsely(try barge.measure(p), grain))
  expect failed.points.all(point => point.outcome == :failed(:no_convergence))
}

// A made-up hull that can float at two trims, near 10 degrees either way. The one by the stern
// vanishes at 20 degrees of heel, and the lever has opposite signs at the two.
fn measure_vanishing_trim(position: Position) -> Immersion? {
  t = position.trim / 10.0
  forward = t.powi(3) - t - position.heel / 20.0 * 2.0 / 27.0.sqrt()
  center = position.ahead() * (forward + 0.2 - position.heel / 100.0) + position.left() * -t
  Immersion { volume: (position.depth + 1.0).clamp(0.0, 2.0), center }
}

test "a ship keeps its trim for as long as it can, and the jump to another is a gap" {
  heels = [19.5, 20.5]
  max_step = each(2.0, 30.0)
  curve = made_up_curve(heels, Settings { max_step }, measure_vanishing_trim)
  expect_sound(curve, heels, max_step)
  expect curve.points[0].solution() is some(before) and before.position.trim < -5.0
  expect curve.points[1].solution() is some(after) and after.position.trim > 10.0
  expect curve.rests.is_empty() and curve.floating is none
  expect curve.gaps is [gap] and gap.from.is_near(20.0, 0.01) and gap.to.is_near(20.0, 0.01)
}

test "of many trims, a ship only has the one that it started with or fell to" (seed: u32) {
  var rng = random.new(seed)
  (spacing, brink) = (between(edit rng, 8.0, 20.0), between(edit rng, 1.0, 40.0))
  max_step = between(edit rng, 0.01, 4.0).powi(2) + 0.05
  heels = [60.0, -60.0, brink + between(edit rng, 0.0, 0.1), between(edit rng, -60.0, 60.0)]
  curve = made_up_curve(heels, Settings { max_step, is_symmetric: each(false, true) }, position => {
    with_many_trims(position, spacing, brink)
  })

  for point in curve.track {
    expected = if point.heel.abs() < brink { 0.0 } else { spacing }
    expect point.solution() is some(found) and found.position.trim.is_near(expected, 1e-3)
  }
}

test "a ship isn't followed to another trim through angles where it can't float" (seed: u32) {
  var rng = random.new(seed)
  side = if rng.below(2) == 0 { 1.0 } else { -1.0 }
  from = between(edit rng, 1.0, 40.0)
  to = from + between(edit rng, 0.2, 3.0).powi(2)
  is_measured = rng.below(2) == 0
  ship = Ship {
    weights: [Weight { amount: 1.0, center: at(0.0, 0.0, 0.0) }],
    water_density: 1.0,
    openings: [at(0.0, 0.0, 1.0)],
  }

  // It floats level up to `from`, and at 10 degrees from `to` on. Between them, it upends or can't
  // be measured.
  settings = Settings { max_step: between(edit rng, 0.5, 60.0) }
  curve = solve(ship, [60.0 * side], settings, position => {
    (tilt, righting) = (position.heel * side, position.heel / 100.0)
    if tilt <= from { return with_levers(position, position.trim, righting) }
    if tilt >= to { return with_levers(position, position.trim - 10.0, righting) }
    if is_measured { with_levers(position, -1.0, righting) } else { none }
  })

  expect_sound(curve, [60.0 * side], settings.max_step)
  expect curve.points[0].outcome is :solved(_)
  expect curve.gaps is [gap] and [from, to].all(tilt => gap.from <= tilt * side <= gap.to)

  flooding = if side > 0.0 { curve.openings[0].to_starboard } else { curve.openings[0].to_port }
  expect flooding is :unknown_from(tilt) and from - 0.03 < tilt <= from
}
