import ./shapes { at, barge, wall_sided_lever }
import ./tests/model { laden }

test "angles come back in the caller's order, once for each request" {
  heels = [30.0, -10.0, 0.0, 30.0, 5.0, -45.0, -0.0, 5.000000000000001, 5e-324]
  curve = laden(barge, 5000.0, at(0.0, 0.0, 3.0)).solve(heels)
  expect curve.points.map(point => point.heel) == heels
  for point in curve.points {
    expect (point.solution()?.lever else F64.nan()).is_near(wall_sided_lever(3.0, point.heel), 1e-5)
  }

  expect every i in 1..curve.track.size { curve.track[i - 1].heel < curve.track[i].heel }
}

test "sea water floats a ship higher" {
  weights = [
    Weight { amount: 4000.0, center: at(1.0, 0.0, 3.0) },
    Weight { amount: 100.0, center: at(-40.0, 0.0, 3.0) },
  ]

  curve = solve(Ship { weights, water_density: 1.025 }, [0.0], Settings {}, p => barge.measure(p))
  expect curve.total == Weight { amount: 4100.0, center: at(0.0, 0.0, 3.0) }
  expect (curve.points[0].solution()?.position.depth else F64.nan()).is_near(4.0, 1e-5)
}

test "a ship that sinks has every angle marked failed" {
  curve = laden(barge, 20_000.0, at(0.0, 0.0, 3.0)).solve([0.0, 10.0, -5.0])
  expect curve.points == [0.0, 10.0, -5.0].map(heel => Point { heel, outcome: :failed(:sinks) })
  expect curve.floating is none and curve.gaps == [Span { from: -5.0, to: 10.0 }]
}

test "a refused call measures nothing" {
  ship = Ship { weights: [Weight { amount: 1.0, center: at(0.0, 0.0, 0.0) }], water_density: 1.0 }
  expect solve(ship, [0.0, 400.0], Settings {}, _ => panic("measured")) fails :bad_heel(1)
  expect Problem.bad_heel(1).message() == "heels[1] must be from -360 to 360 degrees"
}

test "openings go under where the barge's waterline reaches them" {
  // At half draft, the barge's waterline passes through the middle of its section at any heel.
  openings = [at(20.0, -5.0, 7.0), at(0.0, 4.0, 9.0), at(-30.0, -1.0, 12.0), at(0.0, 0.0, 4.0)]
  weights = [Weight { amount: 5000.0, center: at(0.0, 0.0, 3.0) }]
  settings = Settings { weight_tolerance: 1e-9, max_step: each(0.7, 2.0, 90.0) }
  ship = Ship { weights, water_density: 1.0, openings }
  found = solve(ship, [60.0, -50.0], settings, position => barge.measure(position)).openings

  expect found[0].to_starboard is :goes_under_at(a) and -1e-6 < a - 0.4.atan().to_degrees() <= 0.001
  expect found[1].to_port is :goes_under_at(b) and -1e-6 < b - 45.0 <= 0.001
  expect found[0].to_port == :stays_dry_to(50.0) and found[1].to_starboard == :stays_dry_to(60.0)
  expect found[2] == Opening { to_starboard: :stays_dry_to(60.0), to_port: :stays_dry_to(50.0) }
  expect found[3] == Opening { to_starboard: :goes_under_at(0.0), to_port: :goes_under_at(0.0) }
}

test "the default settings are the README's" {
  expect default_settings() == Settings {
    weight_tolerance: 1e-6,
    lever_tolerance: 1e-5,
    max_step: 2.0,
    is_symmetric: false,
  }
}
