// Finds which way to step from a guess: by measuring the hull there, or from a symmetric hull's
// likeness.

import ./balance { Imbalance, Pose, Reading, read, read_hull }
import ./geometry { Geometry }
import ./loading { Loading, load, surfaces_of }
import ./mirror { Likeness }
import ./reason { Reason }
import ./slopes { Slopes, poses_beside, stiffness_lost_over }
import ./space { Position }
import ./task { Task, Weight }

// The imbalance at a guess, and its slopes. It only says where to measure next.
pub data Tangent {
  // The guess, with the surfaces that the liquids have there.
  pose: Pose,
  imbalance: Imbalance,
  slopes: Slopes,
  // How much less stiff in trim the ship could be than the slopes say, if they're borrowed.
  doubt: F64 = 0.0,
}

// Returns false if the ship could fall away from the guess's trim.
pub fn Tangent.is_steady(self, task: Task) -> Bool { @slopes.spare_stiffness(task) >= @doubt }

// The readings at a pose and at the two beside it.
pub type Survey { pose: Pose, pub readonly here: Reading, deeper: Reading, tipped: Reading }

pub fn survey_at(task: Task, guess: Pose, measure: Geometry) -> Survey fails Reason {
  here = read(task, guess, measure)
  pose = Pose { ..guess, surfaces: here.surfaces() }
  (lower, by_bow) = poses_beside(pose, task)
  deeper = read_hull(task, lower, here.loading, measure)
  shifted = load(task, by_bow.heel, by_bow.trim, pose.surfaces, measure)
  Survey { pose, here, deeper, tipped: read_hull(task, by_bow, shifted, measure) }
}

pub fn Survey.slopes(self) -> Slopes {
  shift = @tipped.loading.weight.center.x - @here.loading.weight.center.x
  Slopes(@here.imbalance, @deeper.imbalance, @tipped.imbalance, shift)
}

pub fn Survey.tangent(self) -> Tangent {
  Tangent { pose: @pose, imbalance: @here.imbalance, slopes: @slopes() }
}

// Returns what the readings show of just the hull, for use on the other side.
pub fn Survey.likeness(self) -> Likeness {
  pivot = @here.loading.weight.center
  Likeness(pivot, @here.measurement(), @deeper.measurement(), @tipped.measurement())
}

// Stands in for a survey without measuring the hull, given the loading at the guess. The tanks are
// measured as always, since they may make this side less stiff than the other.
pub fn estimate_tangent(
  likeness: Likeness,
  task: Task,
  guess: Pose,
  loading: Loading,
  measure: Geometry,
) -> Tangent fails Reason {
  weight = loading.weight
  position = guess.position(weight)
  pose = Pose { ..guess, surfaces: surfaces_of(loading.liquids, position.up) }
  (lower, by_bow) = poses_beside(pose, task)
  shifted = load(task, by_bow.heel, by_bow.trim, pose.surfaces, measure).weight

  here = estimate_imbalance(likeness, task, weight, position)
  deeper = estimate_imbalance(likeness, task, weight, lower.position(weight))
  tipped = estimate_imbalance(likeness, task, shifted, by_bow.position(shifted))
  Tangent {
    pose,
    imbalance: here,
    slopes: Slopes(here, deeper, tipped, shifted.center.x - weight.center.x),
    doubt: stiffness_lost_over(likeness.distance_to(position, task.scale())),
  }
}

fn estimate_imbalance(
  likeness: Likeness,
  task: Task,
  weight: Weight,
  position: Position,
) -> Imbalance {
  Imbalance(task, weight, position, likeness.estimate(position))
}
