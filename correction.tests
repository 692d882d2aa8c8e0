import ./geometry { Shape }
import ./mirror { Mirror }
import ./settle { settle }
import ./shapes {
  Barge, at, barge, level_pose, loaded, measure_ball, settled, unit_load, with_levers,
}
import ./space { Immersion, Position }
import ./task { Tank }

test "a close guess is corrected in a few measurements, to where the search ends" {
  task = loaded(3500.0, at(4.0, 0.3, 3.0))
  searched = settled(task, each(0.0, 35.0, 100.0))
  pose = searched.pose()
  guess = Pose { ..pose, trim: pose.trim + 0.1, sinkage: pose.sinkage - 0.05 }

  var calls = 0
  corrected = correct(task, guess, (_, position) => {
    calls += 1
    barge.measure(position)
  }).found

  expect calls <= 7
  expect corrected.position.trim.is_near(pose.trim, 1e-4)
  expect corrected.position.depth.is_near(searched.position.depth, 1e-4)
  expect corrected.lever.is_near(searched.lever, 1e-5)
}

test "a guess that's far off in trim, or out of the water, isn't corrected" {
  guess = each(Pose { heel: 0.0, trim: 3.0, sinkage: 2.0 }, Pose { ..level_pose, sinkage: -9.0 })
  expect correct(
    loaded(5000.0, at(0.0, 0.0, 3.0)),
    guess,
    (_, position) => barge.measure(position),
  ) fails :no_convergence
}

test "a guess on a knife edge in trim isn't accepted" {
  sideways = Barge { length: 10.0, beam: 100.0, height: 10.0 }
  guess = Pose { ..level_pose, sinkage: 0.5 }
  expect correct(
    loaded(5000.0, at(0.0, 0.0, 4.5)),
    guess,
    (_, position) => sideways.measure(position),
  ) fails :no_convergence
}

test "a trim that's only steady while the depth is held isn't accepted" {
  // This hull rises as its bow goes down, which moves its buoyancy aft by more than the trim gains.
  expect correct(unit_load(), level_pose, (_, position) => Immersion {
    volume: 1.0 + position.depth + position.trim / 10.0,
    center: position.ahead() * (position.trim / 100.0 + position.depth),
  }) fails :no_convergence
}

// A made-up ship, half of whose weight is liquid. It's stiff when level and is held at 0.3 degrees,
// but from half a degree on its liquid runs forward, and it has a knife edge at 7/6.
fn measure_surging(shape: Shape, position: Position) -> Immersion? {
  t = position.trim
  lever = min(max(t - 1.0, 5.0 * t - 1.5), 1.75 - 1.5 * t)
  with_levers(position, if shape is :hull { t } else { 2.0 * (t - lever) })
}

test "a stiff guess isn't corrected to a knife edge where liquid has started to run" {
  tanks = [Tank { amount: 0.5, density: 1.0 }]
  task = Task { ..loaded(0.5, at(0.0, 0.0, 0.0)), tanks, whole_amount: 1.0 }
  expect correct(task, level_pose, measure_surging) fails :no_convergence
  expect settle(task, level_pose, measure_surging).position.trim.is_near(0.3, 1e-4)
}

// Corrects a guess, and returns what that says of the hull at the opposite heel.
fn mirrored(task: Task, guess: Pose, measure: Geometry) -> Likeness? {
  var mirror = Mirror()
  mirror.offer(try correct(task, guess, measure).likeness)
  mirror.at(-guess.heel)
}

fn just_off(pose: Pose) -> Pose {
  Pose { ..pose, trim: pose.trim + 0.003, sinkage: pose.sinkage - 0.002 }
}

test "with a likeness from the other side, one measurement corrects a guess" {
  (task, heel) = (loaded(3500.0, at(4.0, each(0.0, 0.3), 3.0)), each(35.0, -100.0))
  known = mirrored(task, just_off(settled(task, -heel).pose()), (_, p) => barge.measure(p))
  searched = settled(task, heel)

  var asked = List<Position>()
  corrected = correct(task, just_off(searched.pose()), (_, position) => {
    asked.push(position)
    barge.measure(position)
  }, known)

  expect asked == [corrected.found.position] and corrected.likeness is none
  expect corrected.found.lever.is_near(searched.lever, 1e-5)
}

test "a likeness that's no use is ignored" {
  task = loaded(3500.0, at(4.0, 0.0, 3.0))
  other = each(Barge { ..barge, beam: 3.6 }, Barge { ..barge, length: 70.0 })
  known = mirrored(task, settled(task, -10.0, other).pose(), (_, p) => other.measure(p))
  guess = just_off(settled(task, 10.0).pose())
  expect known is not none
  expect correct(task, guess, (_, p) => barge.measure(p), known)
    == correct(task, guess, (_, p) => barge.measure(p))
}

test "a trim that's stiff to one side isn't accepted where the load makes it a knife edge" {
  // The hull is a ball. The weight is below its middle at 90 degrees, and above it at -90.
  task = loaded(2.0943951023931953, at(0.0, -0.5, 0.0))
  known = mirrored(task, Pose { heel: 90.0, trim: 0.0, sinkage: 0.5 }, (_, p) => measure_ball(p))
  guess = Pose { heel: -90.0, trim: 0.0, sinkage: -0.5 }
  expect known is not none
  expect correct(task, guess, (_, p) => measure_ball(p), known) fails :no_convergence
}

// A made-up ship, half of whose weight is liquid. That only runs fore and aft at a heel to port.
fn measure_lopsided(shape: Shape, position: Position) -> Immersion? {
  run = if position.heel < 0.0 { 3.0 * position.trim } else { 0.0 }
  with_levers(position, if shape is :hull { position.trim } else { run })
}

test "a trim that's stiff to one side isn't accepted where a tank makes it a knife edge" {
  tanks = [Tank { amount: 0.5, density: 0.5 }]
  task = Task { ..loaded(0.5, at(0.0, 0.0, 0.0)), tanks, whole_amount: 1.0 }
  known = mirrored(task, Pose { ..level_pose, heel: 20.0 }, measure_lopsided)
  guess = Pose { ..level_pose, heel: -20.0 }
  expect known is not none and correct(task, guess, measure_lopsided, known) fails :no_convergence
}
