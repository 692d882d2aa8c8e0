// Finds the depth at which the ship floats, at one heel and trim.

import ./balance { Pose, read_hull }
import ./geometry { Geometry }
import ./loading { load, surfaces_of }
import ./reason { Reason }
import ./search { Plateau, Search, find_zero }
import ./task { Task }

// Moves the pose to this trim and to the depth at which it floats. Returns the trimming lever.
pub fn float_at(task: Task, edit pose: Pose, trim: F64, measure: Geometry) -> F64 fails Reason {
  claim identical(pose.heel, old pose.heel)

  // The liquids don't move as the depth changes.
  start = Pose { heel: pose.heel, trim, sinkage: pose.sinkage }
  loading = load(task, start.heel, trim, pose.surfaces, measure)
  surfaces = surfaces_of(loading.liquids, start.position(loading.weight).up)

  // A search stops at its last probe, so this ends as the lever there.
  var lever = 0.0
  search = search_for_depth(task, start.sinkage)
  stop = find_zero(search, sinkage => {
    imbalance = read_hull(task, Pose { ..start, sinkage }, loading, measure).imbalance
    lever = imbalance.trimming_lever
    imbalance.excess
  })

  // Any depth will do for a hull that's all under. One that has only just got there goes further,
  // so that it stays under as it turns.
  has_dived = stop.is_on_plateau and stop.at > start.sinkage + 2.0 * search.first_step
  dive = if has_dived { 2.0 * task.scale() } else { 0.0 }
  pose = Pose { ..start, sinkage: stop.at + dive, surfaces }
  lever
}

// What rounding can add to the buoyancy of a hull that's all under, as a fraction of its weight.
const max_submerged_gain = 1e-9

// The search's error is the excess of buoyancy, as a fraction of the weight.
fn search_for_depth(task: Task, start: F64) -> Search {
  // A hull's size isn't known, so one that's still too heavy a million lengths down is all under.
  limit = task.scale() * 1e6
  first_step = task.scale() / 16.0
  Search {
    start,
    first_step,
    longest_step: limit,
    limit,
    // A hull that's still too buoyant that far above the water has been measured wrongly.
    below_limit: :no_measurement,
    above_limit: :sinks,
    // An error in depth shows up in the trimming lever, and would mislead the search for trim.
    tolerance: min(task.settings.weight_tolerance, 1e-9),
    // A hull that gains nothing from a step down is all under, and can't balance any better.
    plateau: Plateau {
      shortfall: task.settings.weight_tolerance,
      width: first_step / 2.0,
      rise: max_submerged_gain,
    },
  }
}
