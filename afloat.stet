// Finds the depth at which the ship floats, at one heel and trim.

import ./balance { Pose, read_hull }
import ./geometry { Geometry }
import ./level { negligible }
import ./loading { load }
import ./reason { Reason }
import ./search { Search, find_zero }
import ./space { Vector }
import ./task { Task }

// Moves the pose to this trim and to the depth at which it floats. Returns the trimming lever.
pub fn float_at(task: Task, edit pose: Pose, trim: F64, measure: Geometry) -> F64 fails Reason {
  claim identical(pose.heel, old pose.heel)

  // A hull's size isn't known, so one that's still too light a million lengths down is all under.
  limit = task.scale() * 1e6
  search = Search {
    start: pose.sinkage,
    first_step: task.scale() / 16.0,
    longest_step: limit,
    limit,
    beyond_limit: :sinks,
    // An error in depth shows up in the trimming lever, and would mislead the search for trim.
    tolerance: min(task.settings.weight_tolerance, 1e-9),
  }

  // The liquids don't move as the depth changes.
  heel = pose.heel
  loading = load(task, heel, trim, pose.surfaces, measure)

  var lever = 0.0, excess = 0.0, surfaces = List<Vector>()
  var last = pose.sinkage, is_under = false
  sinkage = find_zero(search, tried => {
    reading = read_hull(task, Pose { heel, trim, sinkage: tried }, loading, measure)
    surfaces = reading.surfaces()
    lever = reading.imbalance.trimming_lever

    // A hull that gains nothing from a step down is all under, and can't balance any better.
    is_under = -task.settings.weight_tolerance <= reading.imbalance.excess < 0.0
      and tried - last >= search.first_step / 2.0
      and reading.imbalance.excess <= excess + negligible
    excess = reading.imbalance.excess
    last = tried
    if is_under { 0.0 } else { excess }
  }) catch reason {
    // A hull that's still too buoyant far above the water isn't sinking. It's been measured
    // wrongly.
    fail if reason is :sinks and excess > 0.0 { Reason.no_measurement } else { reason }
  }

  // Any depth will do for a hull that's all under. One that has only just got there goes further,
  // so that it stays under as it turns.
  has_dived = is_under and sinkage > pose.sinkage + 2.0 * search.first_step
  dive = if has_dived { 2.0 * task.scale() } else { 0.0 }
  pose = Pose { heel, trim, sinkage: sinkage + dive, surfaces }
  lever
}
