// Where the ship's weight is at one heel and trim, once its liquids have run level.

import ./geometry { Geometry, ask }
import ./level { Liquid, excess_of, find_level, was_sounded }
import ./reason { Reason }
import ./space { Position, Vector }
import ./task { Task, Weight }

// The whole ship's weight, and the liquid in each of its tanks.
pub data Loading { weight: Weight, liquids: List<Liquid> }

// Says that no liquid is gained or lost. The code doesn't use this or the specs below it.
pub spec fn keeps_liquids(liquids: [Liquid], heel: F64, trim: F64, task: Task) -> Bool {
  liquids.size == task.tanks.size
    and every i, liquid in liquids { keeps_liquid(liquid, i, heel, trim, task) }
}

spec fn keeps_liquid(liquid: Liquid, index: Size, heel: F64, trim: F64, task: Task) -> Bool {
  index < task.tanks.size
    and if task.tanks[index].amount > 0.0 {
      was_sounded(liquid, index, heel, trim)
        and excess_of(liquid, task.tanks[index]).abs() <= task.settings.weight_tolerance
    } else {
      liquid.volume == 0.0 and liquid.center == Vector { x: 0.0, y: 0.0, z: 0.0 }
    }
}

// The weight is that of the fixed weights, and each liquid's listed amount at its measured center.
pub spec fn is_whole_weight(weight: Weight, liquids: [Liquid], task: Task) -> Bool {
  identical(weight, Weight { amount: task.whole_amount, center: center_with(liquids, task) })
}

// The mean of the centers, each counted by its share of the whole, and added in the caller's order.
spec fn center_with(liquids: [Liquid], task: Task) -> Vector {
  last = liquids.size - 1
  if not 0 <= last < task.tanks.size {
    return task.total.center * (task.total.amount / task.whole_amount)
  }

  center_with(liquids[..last], task)
    + liquids[last].center * (task.tanks[last].amount / task.whole_amount)
}

const nothing = Liquid { level: 0.0, volume: 0.0, center: Vector { x: 0.0, y: 0.0, z: 0.0 } }

// Levels every tank. `surfaces` has a point that's close to each one's surface, if that's known.
pub fn load(task: Task, heel: F64, trim: F64, surfaces: [Vector], measure: Geometry) -> Loading
    fails Reason {
  // The caller is never asked about a tank that's empty, or that the ship doesn't have.
  claim before ask(shape, _, _) {
    shape is :tank(index) and index < task.tanks.size and task.tanks[index].amount > 0.0
  }

  claim if succeeds { keeps_liquids(result.liquids, heel, trim, task) }
  claim if succeeds { is_whole_weight(result.weight, result.liquids, task) }

  // Each weight counts by its share of the whole, since its moment could overflow.
  var center = task.total.center * (task.total.amount / task.whole_amount)
  var liquids = List<Liquid>()
  for index, tank in task.tanks {
    invariant liquids.size == index and identical(center, center_with(liquids, task))
    invariant every i, done in liquids { keeps_liquid(done, i, heel, trim, task) }

    start = Position.holding(surfaces.get(index) else task.total.center, 0.0, heel, trim)
    liquid = if tank.amount > 0.0 { find_level(index, tank, start, task, measure) } else { nothing }
    center += liquid.center * (tank.amount / task.whole_amount)
    liquids.push(liquid)
  }

  Loading { weight: Weight { amount: task.whole_amount, center }, liquids }
}

// Returns the point of each liquid's surface that's above its center. As the ship tilts a little,
// the surface stays close to that point.
pub fn surfaces_of(liquids: [Liquid], up: Vector) -> List<Vector> {
  liquids.map(liquid => liquid.center + up * (liquid.level - up.dot(liquid.center)))
}
