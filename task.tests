fn weight(amount: F64, x: F64 = 0.0, y: F64 = 0.0, z: F64 = 0.0) -> Weight {
  Weight { amount, center: Vector { x, y, z } }
}

fn task_of(weights: [Weight], water_density: F64 = 1.0, settings: Settings = Settings {}) -> Task {
  Task.new(Ship { weights, water_density }, settings)
}

test "weights add up at their common center" {
  task = task_of([weight(6.0, 1.0, 0.0, 2.0), weight(10.0, 9.0, -8.0, 10.0)], 2.0)
  expect task.total == weight(16.0, 6.0, -5.0, 7.0)
  expect task.volume() == 8.0 and task.scale() == 2.0
}

test "a negative weight takes an item away" {
  expect task_of([weight(4.0, 1.0), weight(-2.0, 3.0)]).total == weight(2.0, -1.0)
}

test "a weight that isn't finite is named" {
  bad = each(F64.nan(), F64.infinity())
  expect task_of([weight(1.0), weight(bad)]) fails :bad_weight(1)
  expect task_of([weight(1.0, z: bad)]) fails :bad_weight(0)
}

test "the total has to be positive and finite" {
  expect task_of([]) fails :bad_total_weight
  expect task_of([weight(1.0), weight(each(-1.0, -2.0))]) fails :bad_total_weight
  expect task_of([weight(1e308), weight(1e308)]) fails :bad_total_weight
  expect task_of([weight(1e200, 1e200)]) fails :bad_total_weight
}

test "the water has to weigh something" {
  expect task_of(
    [weight(1e10)],
    each(0.0, -1.0, 1e-300, F64.nan(), F64.infinity()),
  ) fails :bad_density
}

test "an opening that isn't finite is named" {
  openings = [weight(0.0).center, weight(0.0, y: F64.nan()).center]
  expect Task.new(
    Ship { weights: [weight(1.0)], water_density: 1.0, openings },
    Settings {},
  ) fails :bad_opening(1)
}

test "each setting is checked" {
  bad = each(0.0, -1.0, F64.nan(), F64.infinity())
  weights = [weight(1.0)]
  expect task_of(weights, 1.0, Settings { weight_tolerance: bad }) fails :bad_weight_tolerance
  expect task_of(weights, 1.0, Settings { weight_tolerance: 1.0 }) fails :bad_weight_tolerance
  expect task_of(weights, 1.0, Settings { lever_tolerance: bad }) fails :bad_lever_tolerance
  expect task_of(weights, 1.0, Settings { max_step: bad }) fails :bad_max_step
}

test "max_step may be from 0.001 to 90" {
  weights = [weight(1.0)]
  expect task_of(weights, 1.0, Settings { max_step: each(0.001, 90.0) }) succeeds
  expect task_of(weights, 1.0, Settings { max_step: each(0.000999, 90.001) }) fails :bad_max_step
}

test "a heel may be up to a full turn either way" {
  check_heels([-360.0, 0.0, 360.0])
  expect check_heels([0.0, each(360.1, -360.1, F64.nan())]) fails :bad_heel(1)
}

fn task_with(tanks: [Tank], fixed: F64 = 1.0, water_density: F64 = 1.0) -> F64 {
  Task.new(Ship { weights: [weight(fixed)], water_density, tanks }, Settings {}).whole_amount
}

test "the first bad tank is named, even if it's empty or the whole has overflowed" {
  (amount, density) = each(
    (-1.0, 1.0),
    (-5e-324, 1e9),
    (F64.nan(), 1.0),
    (F64.infinity(), 1.0),
    (1e300, 1e-10),
    (0.0, 0.0),
    (1.0, -1.0),
    (0.0, F64.nan()),
    (1.0, F64.infinity()),
  )

  (huge, bad) = (Tank { amount: 1e308, density: 1.0 }, Tank { amount, density })
  expect task_with([huge, huge, bad, bad]) fails :bad_tank(2)
}

test "liquids add to the whole weight, which mustn't overflow, nor its volume" {
  huge = Tank { amount: 1e308, density: 1.0 }
  expect task_with([Tank { amount: 2.0, density: 0.5 }, Tank { amount: -0.0, density: 1.0 }]) == 3.0
  expect task_with([huge, huge]) fails :bad_total_weight
  expect task_with([huge], water_density: 0.5) fails :bad_density
}

test "liquid doesn't make up for fixed weights that aren't positive" {
  expect task_with([Tank { amount: 9.0, density: 1.0 }], each(0.0, -1.0)) fails :bad_total_weight
}
