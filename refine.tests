import ./balance { Pose }
import ./settle { settle }
import ./shapes { unit_load, with_levers }

// A made-up hull that floats 10 degrees by the bow or the stern, with opposite levers at the two.
fn measure_two_trims(position: Position) -> Immersion? {
  t = position.trim / 10.0
  with_levers(position, t.powi(3) - t, t)
}

fn point_at(heel: F64, trim: F64, task: Task) -> Point {
  found = settle(task, Pose { heel, trim, sinkage: 0.0 }, (_, p) => measure_two_trims(p))
  Point { heel, outcome: :solved(found) }
}

test "between two trims, the ship keeps the one that's closer to upright" {
  (side, trim) = (each(1.0, -1.0), each(10.0, -10.0))
  task = unit_load()
  ends = [point_at(10.0 * side, trim, task), point_at(12.0 * side, -trim, task)]
  added =
    refine(ends.sorted_by(point => point.heel), [], task, Mirror(), (_, p) => measure_two_trims(p))
  expect added.size > 0
  expect added.all(
    point => point.solution() is some(found) and found.position.trim.is_near(trim, 1e-3)
  )
}
