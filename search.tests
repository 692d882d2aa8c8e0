const from_zero = Search {
  start: 0.0,
  first_step: 1.0,
  longest_step: 1000.0,
  limit: 100.0,
  below_limit: :upends,
  above_limit: :upends,
  tolerance: 1e-9,
}

test "a zero is found on either side, past a flat stretch" (zero: i8) {
  root = F64(zero) * 0.7
  expect find_zero(from_zero, x => (x - root).clamp(-0.01, 3.0)).at.is_near(root, 1e-9)
}

test "the zero that's found is a rising one, and not just the nearest" {
  expect find_zero(Search { ..from_zero, start: 3.3 }, x => x.sin()).at.is_near(6.283185307, 1e-8)
}

test "a zero that the error is heading for isn't passed over" {
  expect find_zero(from_zero, x => 2.0 - (x - 22.0).abs()).at.is_near(20.0, 1e-9)
}

test "short steps find a zero that comes without warning, which long ones pass over" {
  search = Search { ..from_zero, longest_step: 2.0 }
  expect find_zero(search, x => max(2.0 - (x - 22.0).abs(), -1.0)).at.is_near(20.0, 1e-9)
  expect find_zero(from_zero, x => max(2.0 - (x - 22.0).abs(), -1.0)) fails :upends
}

test "the search stops at its limit" {
  error = each(-1.0, 1.0)
  var farthest = 0.0
  expect find_zero(from_zero, x => {
    farthest = max(farthest, x.abs())
    error
  }) fails :upends

  expect farthest == 100.0
}

test "each limit has its own failure" {
  search = Search { ..from_zero, below_limit: :no_measurement, above_limit: :sinks }
  expect find_zero(search, _ => 1.0) fails :no_measurement
  expect find_zero(search, _ => -1.0) fails :sinks
}

test "a search ends on a plateau only if it's asked to, and that's close enough to zero" {
  search = Search { ..from_zero, plateau: Plateau { shortfall: 0.1, width: 0.5, rise: 1e-9 } }
  stop = find_zero(search, x => min(x - 5.0, -0.1))
  expect stop.is_on_plateau and stop.at > 5.0
  expect not find_zero(search, x => x - 5.0).is_on_plateau
  expect find_zero(search, x => min(x - 5.0, -0.11)) fails :upends
  expect find_zero(from_zero, x => min(x - 5.0, -0.1)) fails :upends
}

test "a jump past zero is located, and is the last place probed" {
  var last = 0.0
  found = find_zero(from_zero, x => {
    last = x
    if x < 4.4 { -1.0 } else { 50.0 }
  })

  expect found.at.is_near(4.4, 1e-9) and found.at == last
}

fn measurable_up_to_five(x: F64, zero: F64, reason: Reason) -> F64 fails Reason {
  if x > 5.0 { fail reason }
  x - zero
}

test "a step that can't be measured is shortened" {
  expect find_zero(from_zero, x => measurable_up_to_five(x, 4.5, :no_measurement)).at
    .is_near(4.5, 1e-9)
  expect find_zero(
    from_zero,
    x => measurable_up_to_five(x, 6.0, :no_measurement),
  ) fails :no_measurement
}

test "a step at which a tank can't be measured is shortened" {
  reason = Reason.tank_not_measured(2)
  expect find_zero(from_zero, x => measurable_up_to_five(x, 4.5, reason)).at.is_near(4.5, 1e-9)
  expect find_zero(from_zero, x => measurable_up_to_five(x, 6.0, reason)) fails :tank_not_measured(
    2
  )
}

test "a focused search goes on to the zero, where the error is within tolerance long before" {
  focus = Focus { accuracy: 1e-6, rounding: 0.0, steepest: 1.0, shortest_step: 0.01 }
  loose = Search { ..from_zero, tolerance: 1.0 }
  expect find_zero(loose, x => (x * x * x - 8.0) / 100.0).at == 0.0
  expect find_zero(Search { ..loose, focus }, x => (x * x * x - 8.0) / 100.0).at.is_near(2.0, 1e-5)
}

test "a focused search starts with a short step if its error is small" {
  focus = Focus { accuracy: 1e-6, rounding: 0.0, steepest: 1.0, shortest_step: 0.01 }
  expect find_zero(Search { ..from_zero, focus }, x => 0.1 - (x - 0.2).abs()).at.is_near(0.1, 1e-9)
  expect find_zero(from_zero, x => 0.1 - (x - 0.2).abs()) fails :upends
}

test "a search that slows toward a place finds the zero on its own side of it" {
  (place, side) = (each(0.0, 30.0), each(1.0, -1.0))
  search = Search { ..from_zero, start: place + 20.0 * side }
  slow = Search { ..search, slows_toward: place }
  expect find_zero(slow, x => rising_at_two(x - place)).at.is_near(place + 2.0 * side, 1e-9)

  passed = find_zero(search, x => rising_at_two(x - place))
  expect (passed.at - place) * side < 1.0
}

// It rises through zero at -2 and 2, and is flat further out.
fn rising_at_two(x: F64) -> F64 { (x * (x.abs() - 2.0)).clamp(-1.0, 1.0) }
