// How the solver fails at one angle of heel.

// Why there's no floating position at some heel. A number is an index into the ship's tanks.
pub type Reason =
  // The hull's geometry gave no answer, or an impossible one: a negative volume, a number that
  // isn't finite, or buoyancy far above the water.
  | no_measurement
  // The hull can't displace the ship's weight at any depth, within the weight tolerance.
  | sinks
  // The ship trims until it stands on its bow or its stern.
  | upends
  // No position met the tolerances, as happens if they're finer than the geometry's own accuracy.
  | no_convergence
  // The tank can't hold its liquid.
  | tank_too_small(Size)
  // The tank's geometry gave no answer, or an impossible one, as for the hull.
  | tank_not_measured(Size)
  // No level gave the tank's liquid its weight, within the tolerance.
  | tank_not_leveled(Size)

// Returns whether the geometry was at fault, so that another position may do better.
pub fn Reason.is_unmeasured(self) -> Bool { self is :no_measurement | :tank_not_measured(_) }
