// Where the ship's weight is at one heel and trim, once its liquids have run level.

import ./geometry { Geometry }
import ./level { Liquid, find_level }
import ./search { Reason }
import ./space { Position, Vector }
import ./task { Task, Weight }

// The whole ship's weight, and the liquid in each of its tanks.
pub data Loading { weight: Weight, liquids: List<Liquid> }

const nothing = Liquid { level: 0.0, volume: 0.0, center: Vector { x: 0.0, y: 0.0, z: 0.0 } }

// Levels every tank. `surfaces` has a point that's close to each one's surface, if that's known.
pub fn load(task: Task, heel: F64, trim: F64, surfaces: [Vector], measure: Geometry) -> Loading
    fails Reason {
  // Each weight counts by its share of the whole, since its moment could overflow.
  var center = task.total.center * (task.total.amount / task.whole_amount)
  var liquids = List<Liquid>()
  for index, tank in task.tanks {
    start = Position.holding(surfaces.get(index) else task.total.center, 0.0, heel, trim)
    liquid = if tank.amount > 0.0 { find_level(index, tank, start, task, measure) } else { nothing }
    center += liquid.center * (tank.amount / task.whole_amount)
    liquids.push(liquid)
  }

  Loading { weight: Weight { amount: task.whole_amount, center }, liquids }
}

// Returns the point of each liquid's surface that's above its center. As the ship tilts a little,
// the surface stays close to that point.
pub fn surfaces_of(liquids: [Liquid], up: Vector) -> List<Vector> {
  liquids.map(liquid => liquid.center + up * (liquid.level - up.dot(liquid.center)))
}
