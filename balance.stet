// Measures the ship in one pose, and accepts that pose if weight and buoyancy balance there.

import ./geometry { Geometry, immersion_at, was_measured }
import ./level { Liquid }
import ./loading { Loading, is_whole_weight, keeps_liquids, load, surfaces_of }
import ./mirror { Measurement }
import ./reason { Reason }
import ./space { Immersion, Position, Vector, distance_ahead, distance_to_starboard, has_true_up }
import ./task { Task, Weight }

// A position in which weight and buoyancy balance, both vertically and fore and aft.
pub data Equilibrium {
  position: Position,
  // What the geometry measured in that position.
  immersion: Immersion,
  // The righting lever, GZ: how far to starboard of the weight the buoyancy acts, horizontally. A
  // positive lever rolls the ship to port, so it rights a positive heel.
  lever: F64,
  // The whole ship's weight, and its center of gravity with the liquids as they lie there.
  weight: Weight,
  // The liquid in each of the ship's tanks, in the caller's order.
  tanks: List<Liquid>,
}

// Says what it takes for a point to be accepted. The solver doesn't use this.
pub spec fn is_balanced(point: Equilibrium, task: Task) -> Bool {
  was_measured(:hull, point.position, point.immersion)
    and point.immersion.volume > 0.0
    and keeps_liquids(point.tanks, point.position.heel, point.position.trim, task)
    and is_whole_weight(point.weight, point.tanks, task)
    and forces_balance(point, task)
}

spec fn forces_balance(point: Equilibrium, task: Task) -> Bool {
  opaque
  buoyancy = point.immersion.volume * task.water_density
  (gravity, center) = (point.weight.center, point.immersion.center)
  has_true_up(point.position)
    and (buoyancy / point.weight.amount - 1.0).abs() <= task.settings.weight_tolerance
    and distance_ahead(point.position, gravity, center).abs() <= task.settings.lever_tolerance
    and identical(point.lever, distance_to_starboard(point.position, gravity, center))
}

// A position as the solver sees it. `sinkage` is the depth of the center of gravity, so that how
// well a guess carries over to another angle doesn't depend on where the caller put the origin.
// `surfaces` is only where the search for each tank's level starts.
pub data Pose { heel: F64, trim: F64, sinkage: F64, surfaces: List<Vector> = [] }

pub fn Equilibrium.pose(self) -> Pose {
  sinkage = -@position.height_of(@weight.center)
  surfaces = surfaces_of(@tanks, @position.up)
  Pose { heel: @position.heel, trim: @position.trim, sinkage, surfaces }
}

// Returns the position that this pose gives a ship with this whole weight.
pub fn Pose.position(self, weight: Weight) -> Position {
  Position.holding(weight.center, @sinkage, @heel, @trim)
}

// A trimming lever that's too short for its sign to mean anything.
pub fn rounding(task: Task) -> F64 { min(task.scale() * 1e-14, task.settings.lever_tolerance) }

// How far out of balance a position is. It may be measured or estimated.
pub data Imbalance {
  // How much buoyancy exceeds weight, as a fraction of the weight.
  excess: F64,
  // How far ahead of the weight the buoyancy acts. A positive lever lifts the bow.
  trimming_lever: F64,
}

pub fn Imbalance.new(
  task: Task,
  weight: Weight,
  position: Position,
  immersion: Immersion,
) -> Imbalance {
  offset = immersion.center - weight.center
  Imbalance {
    excess: immersion.volume * task.water_density / weight.amount - 1.0,
    trimming_lever: if immersion.volume > 0.0 { position.ahead().dot(offset) } else { 0.0 },
  }
}

pub fn Imbalance.is_close(self, task: Task) -> Bool {
  @excess.abs() <= task.settings.weight_tolerance
    and @trimming_lever.abs() <= task.settings.lever_tolerance
}

// One measurement by the caller's geometry. Only `read_hull` makes a reading, and only a reading
// can be accepted, so an estimate never becomes an answer.
pub type Reading {
  pub readonly position: Position,
  pub readonly immersion: Immersion,
  pub readonly loading: Loading,
  pub readonly imbalance: Imbalance,
}

spec fn is_true_reading(reading: Reading, task: Task) -> Bool {
  opaque
  Immersion { volume, center } = reading.immersion
  Imbalance { excess, trimming_lever } = reading.imbalance
  weight = reading.loading.weight
  has_true_up(reading.position)
    and identical(excess, volume * task.water_density / weight.amount - 1.0)
    and if volume > 0.0 {
      identical(trimming_lever, distance_ahead(reading.position, weight.center, center))
    }
}

// Levels the tanks in this pose, and measures the hull.
pub fn read(task: Task, pose: Pose, measure: Geometry) -> Reading fails Reason {
  claim if succeeds {
    is_true_reading(result, task) and identical(result.position.heel, pose.heel)
  }

  claim if succeeds { was_measured(:hull, result.position, result.immersion) }
  claim if succeeds {
    Loading { weight, liquids } = result.loading
    keeps_liquids(liquids, result.position.heel, result.position.trim, task)
      and is_whole_weight(weight, liquids, task)
  }

  read_hull(task, pose, load(task, pose.heel, pose.trim, pose.surfaces, measure), measure)
}

// Measures just the hull, given the loading at this pose's heel and trim.
pub fn read_hull(task: Task, pose: Pose, take loading: Loading, measure: Geometry) -> Reading
    fails Reason {
  claim if succeeds {
    is_true_reading(result, task) and identical(result.position.heel, pose.heel)
  }

  claim if succeeds { was_measured(:hull, result.position, result.immersion) }
  claim if succeeds {
    identical((result.position.trim, result.loading), (pose.trim, loading))
  }

  position = pose.position(loading.weight)
  immersion = immersion_at(:hull, position, measure)
  imbalance = Imbalance(task, loading.weight, position, immersion)
  Reading { position, immersion, loading, imbalance }
}

pub fn Reading.measurement(self) -> Measurement {
  Measurement { position: @position, immersion: @immersion }
}

pub fn Reading.surfaces(self) -> List<Vector> { surfaces_of(@loading.liquids, @position.up) }

pub fn Reading.accept(self, task: Task) -> Equilibrium? {
  claim if result is some(point) {
    identical(point.position, @position)
      and identical(point.immersion, @immersion)
      and identical(point.weight, @loading.weight)
      and identical(point.tanks, @loading.liquids)
      and point.immersion.volume > 0.0
      and if is_true_reading(self, task) { forces_balance(point, task) }
  }

  if not (@immersion.volume > 0.0 and @imbalance.is_close(task)) { return none }
  Loading { weight, liquids } = @loading
  lever = -@position.left().dot(@immersion.center - weight.center)
  Equilibrium { position: @position, immersion: @immersion, lever, weight, tanks: liquids }
}
