// Runs whole calls to see which trim a ship takes, where it can have several at one heel: barges
// with water in the hold, made-up hulls, and barges that are short or deeply loaded.

import random
import ../hull { Curve, solve }
import ../shapes { Barge, Space, at, between, with_levers, with_many_trims }
import ../space { Immersion, Position }
import ../task { Settings, Ship, Tank, Weight }
import ./curves { expect_sound, made_up_curve, solved }
import ./model { Model, both_sides, laden }

// A barge whose only tank is all of it between two heights.
fn flooded(hull: Barge, fixed: Weight, water: F64, floor: F64, top: F64) -> Model {
  (x, y) = (hull.length / 2.0, hull.beam / 2.0)
  hold = Space { from: at(-x, -y, floor), to: at(x, y, top) }
  Model { hull, fixed, tanks: [Tank { amount: water, density: 1.0 }], spaces: [[hold]] }
}

// From `from` to 60 degrees to each side, the ship trims by one end, whose opening goes under at
// `flooding`. The other end's stays dry. The bow's opening is listed first.
fn expect_one_end_down(curve: Curve, from: F64, flooding: F64) {
  for side in [1.0, -1.0] {
    is_by_bow = solved(curve, from * side).position.trim > 0.0
    for point in curve.track.filter(point => point.heel * side >= from) {
      expect point.solution() is some(found) and (found.position.trim > 0.0) == is_by_bow
    }

    ends = curve.openings.map(end => if side > 0.0 { end.to_starboard } else { end.to_port })
    (low, high) = if is_by_bow { (ends[0], ends[1]) } else { (ends[1], ends[0]) }
    expect low is :goes_under_at(heel) and heel.is_near(flooding, 0.01)
    expect high == :stays_dry_to(60.0)
  }
}

fn expect_trims(curve: Curve, sizes: [(F64, F64)]) {
  for (heel, size) in sizes {
    for side in [1.0, -1.0] {
      expect solved(curve, heel * side).position.trim.abs().is_near(size, 0.01)
    }
  }
}

test "a flooded barge keeps the trim that it fell to, and its low opening goes under" {
  hull = Barge { length: 46.0, beam: 12.0, height: 3.0 }
  ship = Model {
    ..flooded(hull, Weight { amount: 975.0, center: at(0.0, 0.0, 2.3) }, 255.0, 0.0, 3.0),
    deckhouses: [Space { from: at(-4.0, -5.0, 3.0), to: at(4.0, 5.0, 6.0) }],
    openings: [at(23.0, 0.0, 4.0), at(-23.0, 0.0, 4.0)],
  }

  curve = ship.solve(both_sides, Settings { is_symmetric: each(false, true) })
  expect_one_end_down(curve, 38.0, 40.50)
  expect_trims(curve, [(38.0, 0.33), (40.0, 0.96), (60.0, 4.40)])
}

test "a flooded barge doesn't have both of its ends go under" {
  hull = Barge { length: 30.0, beam: 10.0, height: 4.0 }
  ship = Model {
    ..flooded(hull, Weight { amount: 701.0, center: at(0.0, 0.0, 1.7) }, 209.0, 0.0, 4.0),
    openings: [at(15.0, 0.0, 5.0), at(-15.0, 0.0, 5.0)],
  }

  curve = ship.solve(both_sides, Settings { is_symmetric: each(false, true) })
  expect_one_end_down(curve, 50.0, 48.84)
  expect_trims(curve, [(50.0, 0.58), (60.0, 3.53)])
}

test "a longer step doesn't move a flooded barge from the bow to the stern" {
  hull = Barge { length: 48.0, beam: 8.0, height: 6.0 }
  ship = flooded(hull, Weight { amount: 817.0, center: at(0.001, 0.0, 2.8) }, 1053.0, 0.0, 4.0)
  curve = ship.solve(both_sides, Settings { max_step: 5.0, is_symmetric: each(false, true) })
  found = solved(curve, 40.0)
  expect found.position.trim.is_near(1.25, 0.01) and found.lever.is_near(0.2422, 1e-4)
}

test "a barge with a little water in its hold doesn't float level, and lolls" {
  hull = Barge { length: 56.0, beam: 12.0, height: 4.5 }
  var ship = flooded(hull, Weight { amount: 729.73, center: at(0.0, 0.0, 3.3) }, 23.52, 1.0, 4.5)
  ship.tanks.insert(0, Tank { amount: 1.75, density: 1.0 })
  ship.spaces.insert(0, [
    Space { from: at(2.0, 5.0, 0.0), to: at(7.0, 6.0, 3.5) },
    Space { from: at(-7.0, -6.0, 0.0), to: at(-2.0, -5.0, 3.5) },
  ])

  curve = ship.solve(both_sides, Settings { is_symmetric: each(false, true) })
  upright = solved(curve, 0.0)
  expect upright.position.trim.abs().is_near(0.08, 0.01)
  expect upright.lever.abs().is_near(0.0005, 1e-4)
  expect curve.rests.all(rest => rest.at.position.heel != 0.0)
  expect curve.floating is some(rest)
    and rest.stability is :stable
    and rest.at.position.heel.abs().is_near(0.80, 0.01)
}

test "a barge that's upside down isn't left level, if it would fall from there" {
  hull = Barge { length: 36.0, beam: 10.0, height: 2.5 }
  ship = flooded(hull, Weight { amount: 185.0, center: at(0.0, 0.0, 1.7) }, 79.0, 0.5, 1.5)
  heels = List.filled_by(19, i => F64(i) * 10.0)
  curve = ship.solve(heels, Settings { is_symmetric: each(false, true) })
  expect solved(curve, 180.0).position.trim.abs().is_near(0.75, 0.01)
}

// Draws a barge whose hold has anything from a film of water to a third of the ship's weight. One
// that's deep has little freeboard, and more water.
fn draw_flooded(edit rng: random.Rng, is_deep: Bool) -> Model {
  hull = Barge {
    length: between(edit rng, 25.0, 60.0),
    beam: between(edit rng, 8.0, 14.0),
    height: between(edit rng, 2.5, 6.0),
  }

  fill = if is_deep { between(edit rng, 0.7, 0.8) } else { between(edit rng, 0.2, 0.7) }
  share = if is_deep { between(edit rng, 0.2, 0.5) } else { between(edit rng, 0.05, 0.6).powi(2) }
  whole = fill * hull.length * hull.beam * hull.height
  water = whole * share
  ahead = if rng.below(3) == 0 { between(edit rng, -0.01, 0.01) } else { 0.0 }
  center = at(ahead, 0.0, between(edit rng, 0.35, 0.7) * hull.height)
  floor = between(edit rng, 0.0, 0.3) * hull.height
  flooded(hull, Weight { amount: whole - water, center }, water, floor, hull.height)
}

test "a flooded barge is never left where it would fall by a hundredth of a degree" (seed: u32) {
  var rng = random.new(seed)
  is_deep = rng.below(2) == 0
  ship = draw_flooded(edit rng, is_deep)
  settings = Settings { max_step: between(edit rng, 2.0, 10.0), is_symmetric: rng.below(2) == 0 }
  curve = ship.solve([-10.0, 60.0], settings)
  expect curve.track.all(point => point.outcome is :solved(_) | :failed(:upends))

  for found in curve.track.filter_map(point => point.solution()) {
    Position { heel, trim, .. } = found.position
    for side in [1.0, -1.0] {
      // The model's own error is less than this.
      expect [0.01, 0.007, 0.004, 0.001].any(fall => {
        ship.levers(heel, trim + fall * side).0 * side > -1e-8
      })
    }
  }
}

// Lets the model fall in trim, in small steps. Returns a trim just short of where it's held.
fn fall(ship: Model, heel: F64, from: F64) -> F64 {
  side = -ship.levers(heel, from).0.sign()
  var trim = from, step = 0.002
  while trim.abs() < 89.0 and ship.levers(heel, trim + step * side).0 * side < 0.0 {
    trim += step * side
    step = min(step * 1.5, 0.1)
  }

  trim
}

test "a flooded barge only goes from one end to the other once it has lost its trim" (seed: u32) {
  expect_no_flip(seed)
}

test "a flooded barge doesn't change ends on the brink of a fall, or just after it has left level" {
  expect_no_flip(each(1_231_355_865, 3_774_843_420))
}

fn expect_no_flip(seed: u32) {
  var rng = random.new(seed)
  ship = draw_flooded(edit rng, true)
  settings = Settings { max_step: between(edit rng, 2.0, 10.0), is_symmetric: rng.below(2) == 0 }
  curve = ship.solve([-60.0, 60.0], settings)

  for i in 1..curve.track.size {
    a = curve.track[i - 1].solution()?.position else continue
    b = curve.track[i].solution()?.position else continue
    (inner, outer) = if a.heel < 0.0 { (b, a) } else { (a, b) }
    has_crossed = min(inner.trim, outer.trim) < -0.05 and max(inner.trim, outer.trim) > 0.05
    expect not has_crossed or comes_level(ship, inner, outer.heel)
  }
}

// Follows the model from a position to a little beyond `heel`, since the solver may let go of a
// trim just before it's lost, where its lever is within the tolerance.
fn comes_level(ship: Model, from: Position, heel: F64) -> Bool {
  end = heel + 0.02 * heel.sign()
  var trim = from.trim
  for i in 1..=32 {
    trim = fall(ship, from.heel + (end - from.heel) * F64(i) / 32.0, trim)
    if trim * from.trim.sign() <= 0.05 { return true }
  }

  false
}

test "of two trims that both last, a ship keeps its own, however they move" (seed: u32) {
  expect_own_trim(seed)
}

test "a ship keeps its own trim where a stiff guess is beyond level" {
  expect_own_trim(each(1_284_372_982, 2_568_745_964))
}

fn expect_own_trim(seed: u32) {
  var rng = random.new(seed)

  // A made-up hull is held this far to each side of a knife edge, at every ten degrees of heel.
  spreads = List.filled_by(8, _ => between(edit rng, 0.4, 2.0).powi(2))
  (edge, strength) = (between(edit rng, -0.1, 0.1), between(edit rng, 1e-3, 5e-3))
  ship = Ship {
    weights: [Weight { amount: 1.0, center: at(0.0, 0.0, 0.0) }],
    water_density: 1.0,
    openings: [at(0.0, between(edit rng, -3.0, 3.0), 1.0)],
  }

  settings = Settings { max_step: between(edit rng, 1.0, 15.0), is_symmetric: rng.below(2) == 0 }
  curve = solve(ship, [-60.0, 60.0], settings, position => {
    off = (position.trim - edge) / spread_at(spreads, position.heel)
    with_levers(position, strength * (off.abs() - 1.0) * off, position.heel / 100.0)
  })

  side = (solved(curve, 0.0).position.trim - edge).sign()
  for point in curve.track {
    expected = edge + side * spread_at(spreads, point.heel)
    expect point.solution() is some(found) and found.position.trim.is_near(expected, 0.01)
  }
}

fn spread_at(spreads: [F64], heel: F64) -> F64 {
  tens = heel.abs() / 10.0
  i = tens.floor().to_int_clamped(0, spreads.size - 2)
  spreads[i] + (spreads[i + 1] - spreads[i]) * (tens - F64(i))
}

// A made-up hull that can float at two trims, near 10 degrees either way. The one by the stern
// vanishes at 20 degrees of heel, and the lever has opposite signs at the two.
fn measure_vanishing_trim(position: Position) -> Immersion? {
  t = position.trim / 10.0
  forward = t.powi(3) - t - position.heel / 20.0 * 2.0 / 27.0.sqrt()
  center = position.ahead() * (forward + 0.2 - position.heel / 100.0) + position.left() * -t
  Immersion { volume: (position.depth + 1.0).clamp(0.0, 2.0), center }
}

test "a ship keeps its trim for as long as it can, and the jump to another is a gap" {
  heels = [19.5, 20.5]
  max_step = each(2.0, 30.0)
  curve = made_up_curve(heels, Settings { max_step }, measure_vanishing_trim)
  expect_sound(curve, heels, max_step)
  expect curve.points[0].solution() is some(before) and before.position.trim < -5.0
  expect curve.points[1].solution() is some(after) and after.position.trim > 10.0
  expect curve.rests.is_empty() and curve.floating is none
  expect curve.gaps is [gap] and gap.from.is_near(20.0, 0.01) and gap.to.is_near(20.0, 0.01)
}

test "of many trims, a ship only has the one that it started with or fell to" (seed: u32) {
  var rng = random.new(seed)
  (spacing, brink) = (between(edit rng, 8.0, 20.0), between(edit rng, 1.0, 40.0))
  max_step = between(edit rng, 0.01, 4.0).powi(2) + 0.05
  heels = [60.0, -60.0, brink + between(edit rng, 0.0, 0.1), between(edit rng, -60.0, 60.0)]
  curve = made_up_curve(heels, Settings { max_step, is_symmetric: each(false, true) }, position => {
    with_many_trims(position, spacing, brink)
  })

  for point in curve.track {
    expected = if point.heel.abs() < brink { 0.0 } else { spacing }
    expect point.solution() is some(found) and found.position.trim.is_near(expected, 1e-3)
  }
}

test "a ship isn't followed to another trim through angles where it can't float" (seed: u32) {
  var rng = random.new(seed)
  side = if rng.below(2) == 0 { 1.0 } else { -1.0 }
  from = between(edit rng, 1.0, 40.0)
  to = from + between(edit rng, 0.2, 3.0).powi(2)
  is_measured = rng.below(2) == 0
  ship = Ship {
    weights: [Weight { amount: 1.0, center: at(0.0, 0.0, 0.0) }],
    water_density: 1.0,
    openings: [at(0.0, 0.0, 1.0)],
  }

  // It floats level up to `from`, and at 10 degrees from `to` on. Between them, it upends or can't
  // be measured.
  settings = Settings { max_step: between(edit rng, 0.5, 60.0) }
  curve = solve(ship, [60.0 * side], settings, position => {
    (tilt, righting) = (position.heel * side, position.heel / 100.0)
    if tilt <= from { return with_levers(position, position.trim, righting) }
    if tilt >= to { return with_levers(position, position.trim - 10.0, righting) }
    if is_measured { with_levers(position, -1.0, righting) } else { none }
  })

  expect_sound(curve, [60.0 * side], settings.max_step)
  expect curve.points[0].outcome is :solved(_)
  expect curve.gaps is [gap] and [from, to].all(tilt => gap.from <= tilt * side <= gap.to)

  flooding = if side > 0.0 { curve.openings[0].to_starboard } else { curve.openings[0].to_port }
  expect flooding is :unknown_from(tilt) and from - 0.03 < tilt <= from
}

// Tips the ship further and further by the bow (1) or the stern (-1), until it has a clear lever.
fn falls_away(ship: Model, from: Position, side: F64, tolerance: F64) -> Bool {
  for tenths in 1..=50 {
    restoring = ship.levers(from.heel, from.trim + F64(tenths) / 10.0 * side).0 * side
    if restoring > tolerance { return false }
    if restoring < -2.0 * tolerance { return true }
  }

  false
}

// Checks that no solved point is one that the ship would fall away from, by the bow and the stern.
fn expect_no_knife_edge(ship: Model, settings: Settings, heels: [F64] = [180.0]) {
  curve = ship.solve(heels, settings)
  tolerance = settings.lever_tolerance
  expect_sound(curve, heels, settings.max_step, tolerance)
  for found in curve.track.filter_map(point => point.solution()) {
    Position { heel, trim, .. } = found.position
    change = ship.levers(heel, trim + 0.01).0 - ship.levers(heel, trim - 0.01).0
    metacentric_height = change / 0.02.to_radians()
    expect metacentric_height > -2.0 * tolerance
      or not [1.0, -1.0].all(side => falls_away(ship, found.position, side, tolerance))
  }
}

test "a long step doesn't leave a short barge on a knife edge in trim" {
  (hull, amount, center, max_step) = each(
    (Barge { length: 18.55, beam: 22.0, height: 8.14 }, 676.51, at(0.0, 0.01, 4.35), 45.0),
    (Barge { length: 16.5, beam: 21.23, height: 5.38 }, 232.68, at(0.0, -0.23, 1.47), 10.0),
  )

  expect_no_knife_edge(laden(hull, amount, center), Settings { max_step })
}

test "no short barge is left on a knife edge in trim, at any tolerance" (seed: u32) {
  var rng = random.new(seed)
  hull = Barge {
    length: between(edit rng, 5.0, 25.0),
    beam: between(edit rng, 5.0, 25.0),
    height: between(edit rng, 3.0, 12.0),
  }

  // With its weight amidships, a barge always balances level, whether or not it would stay so.
  center = at(0.0, between(edit rng, -1.0, 1.0), between(edit rng, 0.1, 1.0) * hull.height)
  amount = between(edit rng, 0.05, 0.95) * hull.length * hull.beam * hull.height
  lever_tolerance = [1e-5, 1e-3, 1e-2][rng.below(3)]
  expect_no_knife_edge(laden(hull, amount, center), Settings { lever_tolerance, max_step: 45.0 })
}

test "a side that's stiff in trim doesn't vouch for the other, where the weight is higher" {
  hull = Barge { length: each(12.0, 16.0), beam: 16.0, height: 8.0 }
  ship = laden(hull, hull.length * 64.0, at(0.0, each(1.5, -1.5), 5.0))
  expect_no_knife_edge(ship, Settings { is_symmetric: true }, [90.0, -90.0])
}

test "a deeply loaded barge floats at the trim that its weight was placed for" (seed: u32) {
  var rng = random.new(seed)
  length = between(edit rng, 40.0, 200.0)
  hull = Barge { length, beam: length / 5.0, height: length / between(edit rng, 10.0, 25.0) }
  amount = between(edit rng, 0.85, 0.98) * hull.length * hull.beam * hull.height
  height = between(edit rng, 0.7, 1.2) * hull.height
  amidships = laden(hull, amount, at(0.0, 0.0, height))

  // Each trim balances one place of the weight. The trim holds if that place is still moving ahead
  // half a degree further on, and the ship falls to it if the place has done so all the way.
  side = if rng.below(2) == 0 { 1.0 } else { -1.0 }
  var places = List<F64>()
  for i in 0..80 {
    trim = F64(i) * 0.25
    place = amidships.levers(0.0, trim).0 / trim.to_radians().cos()
    if place < (places.last() else -1.0) + 1e-3 { break }
    places.push(place)
  }

  if places.size < 4 { return }
  index = max(places.size - 3 - rng.below(4), 1)
  ship = laden(hull, amount, at(places[index] * side, 0.0, height))
  curve = ship.solve([0.0], Settings { max_step: 90.0 })
  expect curve.points[0].solution() is some(found)
    and found.position.trim.is_near(F64(index) * 0.25 * side, 0.01)
}
