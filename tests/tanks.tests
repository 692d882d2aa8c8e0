// Runs whole calls on ships with tanks, against known answers and the slow model.

import random
import ../hull { Curve, solve, solve_with_tanks }
import ../shapes { Barge, Space, at, between, is_at, lighter, measure_a, measure_spaces, tank_a }
import ../space { Immersion, Position }
import ../task { Problem, Settings, Ship, Tank, Weight }
import ./curves { expect_plain_levers, solved }
import ./model { Model, both_sides, draw_ship, laden, oil, water }

const fixed = Weight { amount: 1312.0, center: at(0.0, 0.0, 3.5) }

// Its tank is half full.
const oiler = Model { hull: lighter, fixed }.with_tank(oil(288.0), [tank_a])

test "a slack tank shortens the levers" {
  heels = [-20.0, 10.0, 20.0, 40.0, 90.0]
  curve = oiler.solve(heels)
  for i, lever in [-0.2256, 0.1004, 0.2256, 0.8155, 0.7700] {
    expect solved(curve, heels[i]).lever.is_near(lever, 1e-4)
  }

  point = solved(curve, 20.0)
  expect point.tanks is [liquid]
    and liquid.level.is_near(1.8794, 1e-4)
    and liquid.volume.is_near(320.0, 1e-4)
    and is_at(liquid.center, 0.0, -0.9706, 1.1766)
  expect point.weight.amount == 1600.0 and is_at(point.weight.center, 0.0, -0.1747, 3.0818)
  expect curve.total == fixed
}

test "a ship with no tanks has its fixed weights at every point" {
  weights = [fixed, Weight { amount: 288.0, center: at(0.0, 0.0, 1.0) }]
  curve = solve(Ship { weights, water_density: 1.0 }, [20.0], Settings {}, p => lighter.measure(p))
  point = solved(curve, 20.0)
  expect point.lever.is_near(0.4006, 1e-4)
    and point.weight == curve.total
    and point.tanks.is_empty()
}

test "an empty tank leaves the levers as they are without it" {
  ship = laden(lighter, 1600.0, at(0.0, 0.0, 3.0)).with_tank(oil(0.0), [tank_a])
  expect_plain_levers(ship.solve(both_sides))
}

test "a slack tank makes a ship loll" {
  ship = laden(lighter, 1312.0, at(0.0, 0.0, 4.3)).with_tank(oil(288.0), [tank_a])
  curve = ship.solve([-30.0, 30.0])
  expect curve.rests.map(rest => rest.stability) == [:stable, :unstable, :stable]
  for i, heel in [-19.69, 0.0, 19.69] { expect curve.rests[i].at.position.heel.is_near(heel, 0.01) }
  expect curve.floating == curve.rests[2]
}

test "a slack tank makes a short, wide ship loll in trim" {
  hull = Barge { length: 10.0, beam: 40.0, height: 8.0 }
  tank = Space { from: at(-4.0, -10.0, 0.0), to: at(4.0, 10.0, 4.0) }
  curve = laden(hull, 1312.0, at(0.0, 0.0, 4.3)).with_tank(oil(288.0), [tank]).solve([0.0])
  expect solved(curve, 0.0).position.trim.abs().is_near(19.69, 0.01)
}

test "liquid runs forward, and an opening goes under sooner" {
  forward = Weight { ..fixed, center: at(2.0, 0.0, 3.5) }
  curve = Model { ..oiler, fixed: forward, openings: [at(18.0, -5.0, 7.0)] }.solve([0.0, 30.0])
  upright = solved(curve, 0.0)
  expect upright.position.trim.is_near(3.20, 0.01)
  expect is_at(upright.tanks[0].center, 0.9319, 0.0, 1.0261)
  expect curve.openings[0].to_starboard is :goes_under_at(heel) and heel.is_near(21.75, 0.01)
}

test "wing tanks cost more of the lever if they're joined" {
  ship = laden(lighter, 1360.0, at(0.0, 0.0, 3.0))
  wings = [3.0, -5.0].map(y => Space { from: at(-10.0, y, 0.0), to: at(10.0, y + 2.0, 6.0) })
  apart = ship.with_tank(water(120.0), [wings[0]]).with_tank(water(120.0), [wings[1]]).solve([10.0])
  expect solved(apart, 10.0).lever.is_near(0.2299, 1e-4)
  expect solved(apart, 10.0).tanks[0].center.y > 3.0
    and solved(apart, 10.0).tanks[1].center.y < -3.0

  joined = ship.with_tank(water(240.0), wings).solve([10.0])
  expect solved(joined, 10.0).lever.is_near(0.0888, 1e-4)
}

// The first tank is empty, and mustn't be measured.
fn with_second_tank(amount: F64) -> Curve {
  ship = laden(lighter, 1024.0, fixed.center).with_tank(oil(0.0), [tank_a])
  (curve, log) = ship.with_tank(oil(amount), [tank_a]).solve_logged([20.0, 0.0])
  expect log.tanks[0] == 0
  curve
}

test "a full tank is a fixed weight, and an empty one is never measured" {
  point = solved(with_second_tank(576.0), 20.0)
  expect point.lever.is_near(0.4314, 1e-4)
  expect point.tanks[0].volume == 0.0 and is_at(point.tanks[1].center, 0.0, 0.0, 2.0)
}

test "a tank that's full within a loose tolerance has no free surface" {
  tanks = [oil(576.0 * each(0.995, 1.005))]
  ship = Ship { weights: [Weight { ..fixed, amount: 1024.0 }], water_density: 1.0, tanks }
  settings = Settings { weight_tolerance: 0.01 }
  curve = solve_with_tanks(ship, [360.0], settings, p => lighter.measure(p), (_, p) => measure_a(p))
  for point in curve.track {
    expect point.solution() is some(found) and is_at(found.tanks[0].center, 0.0, 0.0, 2.0)
  }
}

test "a tank whose volume jumps past its amount can't be leveled" {
  ship = Ship { weights: [fixed], water_density: 1.0, tanks: [oil(0.0), oil(288.0)] }
  heels = [10.0, 20.0, 30.0]
  curve = solve_with_tanks(
    ship,
    heels,
    Settings {},
    p => lighter.measure(p),
    (_, p) => {
      below = try measure_a(p)
      is_jumping = p.heel == 20.0 and below.volume > 319.0
      if is_jumping { Immersion { ..below, volume: below.volume + 2.0 } } else { below }
    },
  )

  expect curve.points[1].outcome == :failed(:tank_not_leveled(1))
  expect solved(curve, 10.0).lever.is_near(0.1004, 1e-4) and curve.points[2].outcome is :solved(_)
}

test "a tank that's too small fails every angle" {
  curve = with_second_tank(577.0)
  expect curve.points.size == 2 and curve.floating is none
  expect (curve.points + curve.track).all(point => point.outcome == :failed(:tank_too_small(1)))
}

test "a tank that can't be measured leaves a gap, and spares the other angles" {
  answer = each(none, some(Immersion { volume: F64.nan(), center: at(0.0, 0.0, 1.0) }))
  openings = [at(0.0, -5.0, 7.0)]
  ship = Ship { weights: [fixed], water_density: 1.0, openings, tanks: [oil(288.0)] }
  heels = [20.0, 30.0, 40.0]
  curve = solve_with_tanks(
    ship,
    heels,
    Settings {},
    p => lighter.measure(p),
    (_, p) => {
      if 25.0 < p.heel < 35.0 { answer } else { measure_a(p) }
    },
  )

  expect solved(curve, 20.0).lever.is_near(0.2256, 1e-4)
    and solved(curve, 40.0).lever.is_near(0.8155, 1e-4)
  expect curve.points[1].outcome == :failed(:tank_not_measured(0))
  expect curve.gaps is [gap] and gap.from <= 25.0 and 35.0 <= gap.to
  expect curve.openings[0].to_starboard is :goes_under_within(span)
    and span.from <= 25.0
    and 35.0 <= span.to
  expect curve.floating?.at.position.heel == 0.0
}

test "liquid isn't left out for a caller who gives no way to measure it" {
  ship = Ship { weights: [fixed], water_density: 1.0, tanks: [oil(0.0), oil(288.0)] }
  curve = solve(ship, [20.0], Settings {}, position => lighter.measure(position))
  expect curve.track.all(point => point.outcome == :failed(:tank_not_measured(1)))
}

test "a bad tank refuses the call before anything is measured" {
  for (second, third, named) in [(-1.0, 5.0, 1), (1.0, 5.0, 2), (1.0, 0.0, 2)] {
    tanks = [oil(1.0), oil(second), Tank { amount: third, density: 0.0 }]
    ship = Ship { weights: [fixed], water_density: 1.0, tanks }
    expect solve_with_tanks(
      ship,
      [0.0],
      Settings {},
      _ => panic("measured"),
      (_, _) => panic("measured"),
    ) fails :bad_tank(named)
  }

  expect Problem.bad_tank(1).message().starts_with("tanks[1] needs an amount of 0 or more")
}

test "each point keeps its liquids, has the model's levers, and is held in trim" (seed: u32) {
  var rng = random.new(seed)
  length = between(edit rng, 8.0, 60.0)
  ship = draw_ship(edit rng, length)
  curve = ship.solve([between(edit rng, -120.0, 120.0)], Settings { max_step: 30.0 })
  expect curve.track.all(point => point.outcome is :solved(_) | :failed(:upends))

  for found in curve.track.filter_map(point => point.solution()) {
    expect found.tanks.size == ship.tanks.size
    for i, liquid in found.tanks {
      Tank { amount, density } = ship.tanks[i]
      expect (liquid.volume * density).is_near(amount, amount * 1e-6)
      expect amount == 0.0
        or measure_spaces(ship.spaces[i], Position { ..found.position, depth: liquid.level })
          == Immersion { volume: liquid.volume, center: liquid.center }
    }

    Position { heel, trim, .. } = found.position
    (trimming, righting) = ship.levers(heel, trim)
    expect trimming.abs() <= 2e-5 and righting.is_near(found.lever, 2e-5)

    // On a knife edge, a push either way would be carried on.
    expect ship.levers(heel, trim + 0.1).0 > -2e-5 or ship.levers(heel, trim - 0.1).0 < 2e-5
  }
}
