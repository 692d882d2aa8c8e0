import ./shapes { Barge, at, barge, wall_sided_lever }
import ./space { Vector }

fn curve_of(
  amount: F64,
  center: Vector,
  heels: [F64],
  hull: Barge = barge,
  settings: Settings = Settings {},
) -> Curve {
  ship = Ship { weights: [Weight { amount, center }], water_density: 1.0 }
  solve(ship, heels, settings, position => hull.measure(position))
}

test "angles come back in the caller's order, once for each request" {
  heels = [30.0, -10.0, 0.0, 30.0, 5.0, -45.0, -0.0, 5.000000000000001, 5e-324]
  curve = curve_of(5000.0, at(0.0, 0.0, 3.0), heels)
  expect curve.points.map(point => point.heel) == heels
  for point in curve.points {
    expect (point.solution()?.lever else F64.nan()).is_near(wall_sided_lever(3.0, point.heel), 1e-5)
  }

  expect every i in 1..curve.track.size { curve.track[i - 1].heel < curve.track[i].heel }
}

test "sea water floats a ship higher" {
  weights = [
    Weight { amount: 4000.0, center: at(1.0, 0.0, 3.0) },
    Weight { amount: 100.0, center: at(-40.0, 0.0, 3.0) },
  ]

  curve = solve(Ship { weights, water_density: 1.025 }, [0.0], Settings {}, p => barge.measure(p))
  expect curve.total == Weight { amount: 4100.0, center: at(0.0, 0.0, 3.0) }
  expect (curve.points[0].solution()?.position.depth else F64.nan()).is_near(4.0, 1e-5)
}

test "a ship that sinks has every angle marked failed" {
  curve = curve_of(20_000.0, at(0.0, 0.0, 3.0), [0.0, 10.0, -5.0])
  expect curve.points == [0.0, 10.0, -5.0].map(heel => Point { heel, outcome: :failed(:sinks) })
}

test "a refused call measures nothing" {
  ship = Ship { weights: [Weight { amount: 1.0, center: at(0.0, 0.0, 0.0) }], water_density: 1.0 }
  expect solve(ship, [0.0, 400.0], Settings {}, _ => panic("measured")) fails :bad_heel(1)
  expect Problem.bad_heel(1).message() == "heels[1] must be from -360 to 360 degrees"
}
