// Finds the depth and trim at which the ship floats, at one angle of heel.

import ./geometry { immersion_at, was_measured }
import ./search { Reason, Search, find_zero }
import ./space { Immersion, Position }
import ./task { Task }

// A position in which weight and buoyancy balance, both vertically and fore and aft.
pub data Equilibrium {
  position: Position,
  // What the geometry measured in that position.
  immersion: Immersion,
  // The righting lever, GZ: how far to starboard of the weight the buoyancy acts, horizontally. A
  // positive lever rolls the ship to port, so it rights a positive heel.
  lever: F64,
}

// Says what it takes for a point to be accepted. The solver doesn't use this.
pub spec fn is_balanced(point: Equilibrium, task: Task) -> Bool {
  buoyancy = point.immersion.volume * task.water_density
  offset = point.immersion.center - task.total.center
  was_measured(point.position, point.immersion)
    and (buoyancy / task.total.amount - 1.0).abs() <= task.settings.weight_tolerance
    and point.position.ahead().dot(offset).abs() <= task.settings.lever_tolerance
    and identical(point.lever, -point.position.left().dot(offset))
}

// A position as the solver sees it. `sinkage` is the depth of the center of gravity, so that how
// well a guess carries over to another angle doesn't depend on where the caller put the origin.
pub data Pose { heel: F64, trim: F64, sinkage: F64 }

// In degrees. At 90 the ship stands on end, and heeling it only turns it on the spot.
const max_trim = 89.0

// A balance in trim that a push of this many degrees would upset isn't one that a ship stays in.
const trim_nudge = 0.1

// Finds the equilibrium that the ship falls into from `start`, however far away that is. It floats
// the ship at each trim that it tries, so it's sure but takes many measurements.
pub fn settle(task: Task, start: Pose, measure: fn(Position) -> Immersion?) -> Equilibrium
    fails Reason {
  claim if succeeds {
    is_balanced(result, task) and identical(result.position.heel, start.heel)
  }

  tolerance = task.settings.lever_tolerance
  var pose = copy start, first_trim = start.trim
  if float_at(task, edit pose, start.trim, measure).abs() <= tolerance
      and float_at(task, edit pose, start.trim + trim_nudge, measure) < -tolerance {
    first_trim += trim_nudge
  }

  search = Search {
    start: first_trim,
    first_step: trim_nudge,
    longest_step: 4.0,
    limit: max_trim,
    beyond_limit: :upends,
    tolerance,
  }

  trim = find_zero(search, tried => float_at(task, edit pose, tried, measure))
  reading = read(task, Pose { heel: start.heel, trim, sinkage: pose.sinkage }, measure)
  reading.accept(task) else fail :no_convergence
}

// Moves the pose to this trim and to the depth at which it floats. Returns the trimming lever.
fn float_at(task: Task, edit pose: Pose, trim: F64, measure: fn(Position) -> Immersion?) -> F64
    fails Reason {
  // A hull's size isn't known, so one that's still too light a million lengths down is all under.
  limit = task.scale() * 1e6
  search = Search {
    start: pose.sinkage,
    first_step: task.scale() / 16.0,
    longest_step: limit,
    limit,
    beyond_limit: :sinks,
    // An error in depth shows up in the trimming lever, and would mislead the search for trim.
    tolerance: min(task.settings.weight_tolerance, 1e-9),
  }

  heel = pose.heel
  var lever = 0.0
  sinkage = find_zero(search, tried => {
    reading = read(task, Pose { heel, trim, sinkage: tried }, measure)
    lever = reading.trimming_lever
    reading.excess
  })

  pose = Pose { heel, trim, sinkage }
  lever
}

// One measurement, and how far out of balance it is.
type Reading {
  position: Position,
  immersion: Immersion,
  // How much buoyancy exceeds weight, as a fraction of the weight.
  excess: F64,
  // How far ahead of the weight the buoyancy acts. A positive lever lifts the bow.
  trimming_lever: F64,
}

fn read(task: Task, pose: Pose, measure: fn(Position) -> Immersion?) -> Reading fails Reason {
  position = Position.holding(task.total.center, pose.sinkage, pose.heel, pose.trim)
  immersion = immersion_at(position, measure)
  offset = immersion.center - task.total.center
  Reading {
    position,
    immersion,
    excess: immersion.volume * task.water_density / task.total.amount - 1.0,
    trimming_lever: if immersion.volume > 0.0 { position.ahead().dot(offset) } else { 0.0 },
  }
}

fn Reading.accept(self, task: Task) -> Equilibrium? {
  is_close = @immersion.volume > 0.0
    and @excess.abs() <= task.settings.weight_tolerance
    and @trimming_lever.abs() <= task.settings.lever_tolerance

  if not is_close { return none }
  lever = -@position.left().dot(@immersion.center - task.total.center)
  Equilibrium { position: @position, immersion: @immersion, lever }
}
