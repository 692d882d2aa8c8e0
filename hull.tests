import ./rests { Stability }
import ./shapes { Barge, at, barge, measure_ball, wall_sided_lever, with_righting }
import ./tests/curves { has_rests, made_up_curve }
import ./tests/model { laden }

test "angles come back in the caller's order, once for each request" {
  heels = [30.0, -10.0, 0.0, 30.0, 5.0, -45.0, -0.0, 5.000000000000001, 5e-324]
  curve = laden(barge, 5000.0, at(0.0, 0.0, 3.0)).solve(heels)
  expect curve.points.map(point => point.heel) == heels
  for point in curve.points {
    expect (point.solution()?.lever else F64.nan()).is_near(wall_sided_lever(3.0, point.heel), 1e-5)
  }

  expect every i in 1..curve.track.size { curve.track[i - 1].heel < curve.track[i].heel }
}

test "sea water floats a ship higher" {
  weights = [
    Weight { amount: 4000.0, center: at(1.0, 0.0, 3.0) },
    Weight { amount: 100.0, center: at(-40.0, 0.0, 3.0) },
  ]

  curve = solve(Ship { weights, water_density: 1.025 }, [0.0], Settings {}, p => barge.measure(p))
  expect curve.total == Weight { amount: 4100.0, center: at(0.0, 0.0, 3.0) }
  expect (curve.points[0].solution()?.position.depth else F64.nan()).is_near(4.0, 1e-5)
}

test "a ship that sinks has every angle marked failed" {
  curve = laden(barge, 20_000.0, at(0.0, 0.0, 3.0)).solve([0.0, 10.0, -5.0])
  expect curve.points == [0.0, 10.0, -5.0].map(heel => Point { heel, outcome: :failed(:sinks) })
  expect curve.floating is none and curve.gaps == [Span { from: -5.0, to: 10.0 }]
}

test "a refused call measures nothing" {
  ship = Ship { weights: [Weight { amount: 1.0, center: at(0.0, 0.0, 0.0) }], water_density: 1.0 }
  expect solve(ship, [0.0, 400.0], Settings {}, _ => panic("measured")) fails :bad_heel(1)
  expect Problem.bad_heel(1).message() == "heels[1] must be from -360 to 360 degrees"
}

// The height of the barge's metacenter at a draft of 5.
const metacenter = 2.5 + 5.0 / 3.0

test "rests at the ends of the requested range are judged from both sides" {
  curve = laden(barge, 5000.0, at(0.0, 0.0, 3.0)).solve([0.0, 180.0])
  expect has_rests(curve, [(0.0, :stable), (180.0, :unstable)])
}

test "a ship that lolls by less than a step isn't stable upright" {
  loll = each(1.0, 20.0)
  height = metacenter + 5.0 / 6.0 * loll.to_radians().tan().powi(2)
  settings = Settings {
    weight_tolerance: 1e-10,
    lever_tolerance: 1e-10,
    max_step: each(0.7, 2.0, 40.0),
  }

  curve = laden(barge, 5000.0, at(0.0, 0.0, height)).solve([0.0, 40.0], settings)
  expect has_rests(curve, [(-loll, :stable), (0.0, :unstable), (loll, :stable)])
  expect curve.floating == curve.rests[2] and curve.gaps.is_empty()
}

test "a list is found even if it's away from the requested angles" {
  to_port = wall_sided_lever(3.0, 13.0) / 13.0.to_radians().cos()
  curve = laden(barge, 5000.0, at(0.0, to_port, 3.0)).solve(each(List<F64>(), [10.0, 30.0]))
  expect has_rests(curve, [(-13.0, :stable)])
  expect curve.floating == curve.rests[0]
}

test "a square log has eight rests, and is stable on its corners" {
  curve = laden(barge, 5000.0, at(0.0, 0.0, 5.0)).solve([350.0])
  rests = List.filled_by(
    9,
    i => (F64(i - 1) * 45.0, if i % 2 == 0 { Stability.stable } else { :unstable }),
  )
  expect has_rests(curve, rests)
}

test "a square log isn't said to float upright because every step lands on a rest" {
  settings = Settings { max_step: each(45.0, 90.0) }
  curve = laden(barge, 5000.0, at(0.0, 0.0, 5.0)).solve([], settings)
  expect curve.floating is some(rest) and rest.at.position.heel.is_near(45.0, 0.01)
}

test "a ship that lolls to a requested angle isn't stable upright" {
  height = metacenter + 5.0 / 6.0 * 0.5.to_radians().tan().powi(2)
  settings = Settings { weight_tolerance: 1e-10, lever_tolerance: 1e-10 }
  curve = laden(barge, 5000.0, at(0.0, 0.0, height)).solve([-0.5, 0.0, 0.5], settings)
  expect has_rests(curve, [(-0.5, :stable), (0.0, :unstable), (0.5, :stable)])
}

test "a ball with its weight in the middle is neutral" {
  expect has_rests(made_up_curve([30.0], Settings {}, measure_ball), [(0.0, :neutral)])
}

test "upright isn't called stable if the geometry only measures one side" {
  ship = Ship {
    weights: [Weight { amount: 5000.0, center: at(0.0, 0.0, 3.0) }],
    water_density: 1.0,
  }

  curve = solve(ship, [30.0], Settings {}, p => if p.heel < 0.0 { none } else { barge.measure(p) })
  expect has_rests(curve, [(0.0, :unknown)])

  // For all that's known, the least push to port would capsize it.
  expect curve.floating is none and curve.gaps == [Span { from: -2.0, to: 0.0 }]
}

test "a ship that lolls isn't said to float to port because starboard has a gap" {
  height = metacenter + 5.0 / 6.0 * 20.0.to_radians().tan().powi(2)
  weights = [Weight { amount: 5000.0, center: at(0.0, 0.0, height) }]
  side = each(1.0, -1.0)
  curve = solve(Ship { weights, water_density: 1.0 }, [], Settings {}, position => {
    if position.heel * side > 9.0 { none } else { barge.measure(position) }
  })

  // A gap to port isn't in its way, since it falls to starboard.
  expect curve.rests.any(rest => rest.at.position.heel.is_near(-20.0 * side, 0.01))
  expect curve.floating == if side > 0.0 { none } else { curve.rests.last() }
}

test "a top-heavy ship floats upside down" {
  curve = laden(barge, 5000.0, at(0.0, 0.0, 8.0)).solve([])
  expect has_rests(curve, [(-180.0, :stable), (0.0, :unstable), (180.0, :stable)])
  expect curve.floating == curve.rests[2]
}

test "a rest that the geometry can't measure leaves a gap" {
  to_starboard = -wall_sided_lever(3.0, 13.0) / 13.0.to_radians().cos()
  weight = Weight { amount: 5000.0, center: at(0.0, to_starboard, 3.0) }
  curve = solve(Ship { weights: [weight], water_density: 1.0 }, [30.0], Settings {}, position => {
    if 12.5 < position.heel < 13.5 { none } else { barge.measure(position) }
  })

  expect curve.rests.is_empty() and curve.floating is none
  expect curve.gaps == [Span { from: 12.0, to: 14.0 }]
}

test "a step that's stopped by the ship upending leaves a gap, even if its far end floats" {
  // With steps of 1 degree, this pontoon upends from 71 to 75 degrees.
  hull = Barge { length: 22.0531, beam: 22.0638, height: 7.2601 }
  settings = Settings { max_step: each(1.0, 10.0) }
  curve = laden(hull, 1216.098, at(-0.9788, 0.0, 4.9196)).solve([80.0], settings)
  expect curve.points[0].outcome is :solved(_)
  expect curve.gaps.any(gap => gap.from < 71.0 and 75.0 < gap.to)
}

test "openings go under where the barge's waterline reaches them" {
  // At half draft, the barge's waterline passes through the middle of its section at any heel.
  openings = [at(20.0, -5.0, 7.0), at(0.0, 4.0, 9.0), at(-30.0, -1.0, 12.0), at(0.0, 0.0, 4.0)]
  weights = [Weight { amount: 5000.0, center: at(0.0, 0.0, 3.0) }]
  settings = Settings { weight_tolerance: 1e-9, max_step: each(0.7, 2.0, 90.0) }
  ship = Ship { weights, water_density: 1.0, openings }
  found = solve(ship, [60.0, -50.0], settings, position => barge.measure(position)).openings

  expect found[0].to_starboard is :goes_under_at(a) and -1e-6 < a - 0.4.atan().to_degrees() <= 0.001
  expect found[1].to_port is :goes_under_at(b) and -1e-6 < b - 45.0 <= 0.001
  expect found[0].to_port == :stays_dry_to(50.0) and found[1].to_starboard == :stays_dry_to(60.0)
  expect found[2] == Opening { to_starboard: :stays_dry_to(60.0), to_port: :stays_dry_to(50.0) }
  expect found[3] == Opening { to_starboard: :goes_under_at(0.0), to_port: :goes_under_at(0.0) }
}

test "a loose weight tolerance doesn't move or invent rests" {
  (amount, center) = (each(2000.0, 3000.0, 7000.0), at(0.0, 0.2, each(4.0, 4.8)))
  exact = laden(barge, amount, center)
    .solve([170.0]).rests
    .map(rest => (rest.at.position.heel, rest.stability))
  loose =
    laden(barge, amount, center).solve([170.0], Settings { weight_tolerance: 0.01, max_step: 0.25 })
  expect has_rests(loose, exact, 0.01) and loose.gaps.is_empty()
}

test "an angle that fails beside a rest is on the track, and nothing is vouched for across it" {
  weights = [Weight { amount: 5000.0, center: at(0.0, 0.0, 3.0) }]
  ship = Ship { weights, water_density: 1.0, openings: [at(0.0, 0.0, 20.0)] }
  curve = solve(ship, [30.0], Settings {}, position => {
    if 0.0 < position.heel < 1.0 { none } else { barge.measure(position) }
  })

  expect curve.track.has(Point { heel: 0.01, outcome: :failed(:no_measurement) })
  expect has_rests(curve, [(0.0, :unknown)]) and curve.gaps == [Span { from: 0.0, to: 2.0 }]
  expect curve.openings[0].to_starboard == :unknown_from(0.0)
}

test "a ship whose stability ends just one step from upright doesn't capsize" {
  curve = made_up_curve([], Settings {}, position => {
    with_righting(position, 0.01 * position.heel * (2.0 - position.heel.abs()))
  })

  expect curve.floating?.at.position.heel == 0.0
}

test "noise on a lever that's about to pass the tolerance doesn't add a rest" {
  // The lever is 0.9 of the tolerance from 2 to 4 degrees, and noise takes it over between them.
  side = each(1.0, -1.0)
  curve = made_up_curve([], Settings {}, position => {
    tilt = position.heel * side
    size = if 2.0 < tilt < 4.0 { 1.1 } else if 2.0 <= tilt <= 4.0 { 0.9 } else { tilt * 0.45 }
    with_righting(position, size * side * 1e-5)
  })

  expect has_rests(curve, [(0.0, :neutral)])
}

test "a lever that crosses zero very steeply has a rest there, and no gap" {
  // The lever is only within its tolerance for 2e-11 degrees.
  zero = each(13.37, -13.37, 359.123)
  curve = made_up_curve([], Settings {}, position => {
    with_righting(position, ((position.heel - zero) * 1e6).clamp(-0.3, 1.0))
  })

  expect has_rests(curve, [(zero, :stable)], 1e-11) and curve.gaps.is_empty()
}

test "a lever that jumps across zero leaves a gap of at most 1e-11 degrees" {
  jump = each(13.37, -13.37, 359.123)
  curve = made_up_curve([], Settings {}, position => {
    with_righting(position, if position.heel < jump { -0.3 } else { 1.0 })
  })

  expect curve.rests.is_empty() and curve.floating is none
  expect curve.gaps is [gap] and gap.from < jump <= gap.to and gap.to - gap.from <= 1e-11
  expect every i in 1..curve.track.size { curve.track[i - 1].heel < curve.track[i].heel }
}

test "a ship that nothing holds is followed one step beyond a full turn each way" {
  curve = made_up_curve([], Settings {}, position => with_righting(position, 0.0))
  steps = curve.track.map(point => point.heel).filter(heel => heel == heel.round())
  expect steps == List.filled_by(363, i => F64(i - 181) * 2.0)

  // One look inside each step is enough to show that there's no lever there either.
  expect curve.track.size == 363 + 362
}

test "the default settings are the README's" {
  expect default_settings() == Settings {
    weight_tolerance: 1e-6,
    lever_tolerance: 1e-5,
    max_step: 2.0,
    is_symmetric: false,
  }
}
