// What the caller asks for, and the checks that it has to pass.

import ./space { Vector }

// One item on board, with its center of gravity. A negative amount is an item that's been removed.
pub data Weight { amount: F64, center: Vector }

// The liquid in one tank: its weight, which may be 0, and the weight of a unit volume of it.
pub data Tank { amount: F64, density: F64 }

pub data Ship {
  // The weights that stay where they are. Their total has to be positive.
  weights: [Weight],
  // The weight of a unit volume of the water, in the same unit as the amounts.
  water_density: F64,
  // The places where water could get in.
  openings: [Vector] = [],
  // The liquids that run to the low side. Only `solve_with_tanks` can measure them.
  tanks: [Tank] = [],
}

pub data Settings {
  // How far buoyancy may differ from weight, as a fraction of the weight. Between 0 and 1.
  weight_tolerance: F64 = 1e-6,
  // A length above 0: how far buoyancy may act ahead of or behind the weight. A righting lever
  // that's no longer than this counts as no lever.
  lever_tolerance: F64 = 1e-5,
  // The longest step in heel, in degrees from 0.001 to 90. Whatever comes and goes again within
  // one step can be missed.
  max_step: F64 = 2.0,
  // The hull is the same on both sides of the plane y = 0, so what's found on one side can save
  // measurements on the other. The weights, tanks and openings needn't be symmetric.
  is_symmetric: Bool = false,
}

// Why a call was refused. A number is an index into the caller's array.
pub type Problem =
  | bad_weight(Size)
  | bad_total_weight
  | bad_density
  | bad_opening(Size)
  | bad_heel(Size)
  | bad_weight_tolerance
  | bad_lever_tolerance
  | bad_max_step
  | bad_tank(Size)

Problem is Shown {
  fn text(self) -> Text {
    match self {
      :bad_weight(index) => "weights[{index}] has a number that isn't finite"
      :bad_total_weight => "the weights must have a positive, finite total and a finite center"
      :bad_density => "water_density must be positive, and give the ship a finite, nonzero volume"
      :bad_opening(index) => "openings[{index}] has a number that isn't finite"
      :bad_heel(index) => "heels[{index}] must be from -360 to 360 degrees"
      :bad_weight_tolerance => "weight_tolerance must be between 0 and 1"
      :bad_lever_tolerance => "lever_tolerance must be positive and finite"
      :bad_max_step => "max_step must be from 0.001 to 90 degrees"
      :bad_tank(index) =>
        "tanks[{index}] needs an amount of 0 or more, a positive density and a volume, all finite"
    }
  }
}

// Returns a sentence that says what was wrong.
export fn Problem.message(self) -> Text { "{self}" }

pub const full_turn = 360.0

// What has to be balanced at each angle, and how closely.
pub data Task {
  // The fixed weights.
  total: Weight,
  tanks: [Tank],
  // The fixed weights and the liquids together.
  whole_amount: F64,
  water_density: F64,
  settings: Settings,
}

// Says which ships and settings are accepted. The code doesn't use this or the specs below it.
pub spec fn is_valid_task(ship: Ship, settings: Settings) -> Bool {
  whole = with_liquids(total_of(ship.weights).amount, ship.tanks)
  0.0 < settings.weight_tolerance < 1.0
    and 0.0 < settings.lever_tolerance < F64.infinity()
    and 0.001 <= settings.max_step <= 90.0
    and (every place in ship.openings { has_finite_parts(place) })
    and are_valid_weights(ship.weights)
    and (every tank in ship.tanks { is_valid_tank(tank) })
    and whole < F64.infinity()
    and 0.0 < whole / ship.water_density < F64.infinity()
}

pub spec fn is_valid_tank(tank: Tank) -> Bool {
  0.0 <= tank.amount < F64.infinity()
    and 0.0 < tank.density < F64.infinity()
    and tank.amount / tank.density < F64.infinity()
}

spec fn are_valid_weights(weights: [Weight]) -> Bool {
  (every weight in weights {
    weight.amount.is_finite() and has_finite_parts(weight.center)
  })
    and 0.0 < total_of(weights).amount < F64.infinity()
    and has_finite_parts(total_of(weights).center)
}

pub spec fn has_finite_parts(place: Vector) -> Bool {
  place.x.is_finite() and place.y.is_finite() and place.z.is_finite()
}

// The sum of the weights, at the center where it has the sum of their moments.
pub spec fn total_of(weights: [Weight]) -> Weight {
  (amount, x, y, z) = sums_of(weights)
  Weight { amount, center: Vector { x: x / amount, y: y / amount, z: z / amount } }
}

// The amounts and their moments along x, y and z, each added up in the caller's order.
spec fn sums_of(weights: [Weight]) -> (F64, F64, F64, F64) {
  Weight { amount, center } = weights.last() else return (0.0, 0.0, 0.0, 0.0)
  (sum, x, y, z) = sums_of(weights[..weights.size - 1])
  (sum + amount, x + center.x * amount, y + center.y * amount, z + center.z * amount)
}

// The fixed amount plus that of each liquid, added in the caller's order.
spec fn with_liquids(fixed: F64, tanks: [Tank]) -> F64 {
  tank = tanks.last() else return fixed
  with_liquids(fixed, tanks[..tanks.size - 1]) + tank.amount
}

pub spec fn task_for(ship: Ship, settings: Settings) -> Task {
  total = total_of(ship.weights)
  whole_amount = with_liquids(total.amount, ship.tanks)
  Task { total, tanks: ship.tanks, whole_amount, water_density: ship.water_density, settings }
}

pub fn Task.new(ship: Ship, settings: Settings) -> Task fails Problem {
  claim succeeds == is_valid_task(ship, settings)
  claim if succeeds { identical(result, task_for(ship, settings)) }

  if not 0.0 < settings.weight_tolerance < 1.0 { fail :bad_weight_tolerance }
  if not is_positive(settings.lever_tolerance) { fail :bad_lever_tolerance }
  if not 0.001 <= settings.max_step <= 90.0 { fail :bad_max_step }
  if ship.openings.find_where(place => not place.is_finite()) is some(index) {
    fail :bad_opening(index)
  }

  total = add_up(ship.weights)
  whole_amount = add_liquids(total.amount, ship.tanks)
  task = Task {
    total,
    tanks: ship.tanks,
    whole_amount,
    water_density: ship.water_density,
    settings,
  }

  if not is_positive(task.volume()) { fail :bad_density }
  task
}

// Returns the volume of water that the ship has to displace.
pub fn Task.volume(self) -> F64 { @whole_amount / @water_density }

// Returns a length about as large as the ship, so that steps in depth suit any unit.
pub fn Task.scale(self) -> F64 { @volume().cbrt() }

pub fn check_heels(heels: [F64]) fails Problem {
  claim succeeds == every heel in heels { -360.0 <= heel <= 360.0 }

  if heels.find_where(heel => not heel.abs() <= full_turn) is some(index) { fail :bad_heel(index) }
}

fn add_up(weights: [Weight]) -> Weight fails Problem {
  claim succeeds == are_valid_weights(weights)
  claim if succeeds { identical(result, total_of(weights)) }

  var amount = 0.0, moment = Vector { x: 0.0, y: 0.0, z: 0.0 }
  for index, weight in weights {
    invariant identical((amount, moment.x, moment.y, moment.z), sums_of(weights[..index]))

    if not (weight.amount.is_finite() and weight.center.is_finite()) { fail :bad_weight(index) }
    amount += weight.amount
    moment += weight.center * weight.amount
  }

  center = moment / amount
  if not (is_positive(amount) and center.is_finite()) { fail :bad_total_weight }
  Weight { amount, center }
}

fn add_liquids(fixed: F64, tanks: [Tank]) -> F64 fails Problem {
  claim succeeds
    == ((every tank in tanks { is_valid_tank(tank) })
      and with_liquids(fixed, tanks) < F64.infinity())
  claim if succeeds { identical(result, with_liquids(fixed, tanks)) }

  var amount = fixed
  for index, tank in tanks {
    invariant identical(amount, with_liquids(fixed, tanks[..index]))

    is_valid =
      tank.amount >= 0.0 and is_positive(tank.density) and (tank.amount / tank.density).is_finite()
    if not is_valid { fail :bad_tank(index) }
    amount += tank.amount
  }

  if not amount < F64.infinity() { fail :bad_total_weight }
  amount
}

fn is_positive(number: F64) -> Bool { number > 0.0 and number.is_finite() }
