import ./shapes { at, lighter }

const pivot = at(2.0, 0.3, 3.5)

fn measured(heel: F64, trim: F64, sinkage: F64) -> Measurement {
  position = Position.holding(pivot, sinkage, heel, trim)
  Measurement { position, immersion: lighter.measure(position) else panic("a box is measured") }
}

// The pivot sinks as the hull is tipped, as it does a little when liquid moves the weight.
fn likeness_at(heel: F64) -> Likeness {
  Likeness(
    pivot,
    measured(heel, 3.0, 0.5),
    measured(heel, 3.0, 0.5001),
    measured(heel, 3.001, 0.5001),
  )
}

fn expect_estimate(likeness: Likeness, truth: Measurement, accuracy: F64) {
  estimate = likeness.estimate(truth.position)
  error = estimate.center - truth.immersion.center
  expect (estimate.volume / truth.immersion.volume).is_near(1.0, accuracy)
  expect error.dot(error).sqrt() <= accuracy * 10.0
}

test "a likeness estimates the hull close by, on either side" {
  (heel, side) = (each(10.0, -50.0, 130.0), each(1.0, -1.0))
  likeness = likeness_at(heel).facing(heel * side)
  sinkage = 0.5 + pivot.y * (1.0 - side) * heel.to_radians().sin()
  expect_estimate(likeness, measured(heel * side, 3.02, sinkage - 0.01), 1e-5)
}

test "a likeness can be made to agree with a later measurement" {
  later = measured(50.0, 3.5, 0.7)
  likeness = likeness_at(50.0).through(later.position, later.immersion)
  expect_estimate(likeness, later, 1e-14)
}

test "a distance counts depth, heel and trim" {
  position = Position.holding(pivot, 0.25, 11.0, 1.0)
  expect likeness_at(10.0).distance_to(position, 5.0).is_near(0.25 + 15.0.to_radians(), 1e-12)
}

test "a mirror has each angle from the side that got there first" {
  var mirror = Mirror()
  expect mirror.nearest(2.0) is none
  for heel in [2.0, -2.0, -4.0, 3.0, 6.0] { mirror.offer(likeness_at(heel)) }
  expect mirror.likenesses.map(likeness => likeness.position.heel) == [2.0, -4.0, 6.0]

  expect [0.0, -2.9, 3.1, -4.0, 90.0].map(heel => mirror.nearest(heel)?.position.heel)
    == [2.0, -2.0, 4.0, -4.0, 6.0]
  expect mirror.at(-6.000001)?.position.heel == -6.0 and mirror.at(3.999) is none
}
