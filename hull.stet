// Finds how a ship floats, and follows its righting lever as it heels. The caller keeps the hull's
// shape, and is only asked for the volume that's under water and its center.

must not panic
must terminate

import ./geometry { Geometry, Shape, ask, was_measured }
import ./level { was_sounded }
import ./mirror { Mirror }
import ./openings { Opening, follow_opening, is_true_opening }
import ./refine { refine }
import ./rests {
  Rest, Span, are_all_rests, are_true_gaps, find_floating, find_gaps, find_rests, is_reached,
  is_true_rest,
}
import ./space { Immersion, Position }
import ./task {
  Problem, Settings, Ship, Task, Weight, check_heels, has_finite_parts, is_valid_task, task_for,
  total_of,
}
import ./trail {
  Point, Trail, are_listed_truly, are_sound, holds, holds_every_answer, is_in_order, runs_outward,
}

pub data Curve {
  // The sum of the fixed weights, and their center. Each solved point has the whole ship's.
  total: Weight,
  // The answer for each requested heel, in the caller's order.
  points: List<Point>,
  // Every angle that was solved or given up on, requested or not, from port to starboard.
  track: List<Point>,
  // The resting angles along the track, from port to starboard.
  rests: List<Rest>,
  // The rest that the ship comes to if it's let go upright, which is stable or neutral. It's none
  // if the ship could roll into a gap, whether that's on its way or just beside the rest.
  floating: Rest?,
  // Where the curve couldn't be followed, so that `rests` may have left one out.
  gaps: List<Span>,
  // Where each of the ship's openings first goes under, in the caller's order.
  openings: List<Opening>,
}

// Returns settings that suit a ship that's measured in meters.
export fn default_settings() -> Settings { Settings {} }

// Floats the ship at each of `heels`, which are in degrees and may come in any order. `measure`
// returns what's under water in a position, or none if it can't tell. It's called one call at a
// time, on the caller's thread, and the hull may be clear of the water or all under it.
// This has no way to measure a tank, so every angle fails if the ship lists any liquid.
export fn solve(
  ship: Ship,
  heels: [F64],
  settings: Settings,
  measure: fn(Position) -> Immersion?,
) -> Curve fails Problem {
  // So all that's claimed of that function holds for this one.
  claim solve_with_tanks(ship, heels, settings) called
  claim every solve_with_tanks() returned curve { succeeds and identical(result, curve) }
  claim fails == solve_with_tanks failed _

  solve_with_tanks(ship, heels, settings, measure, (_, _) => none)
}

// Does the same for a ship with tanks. `measure_tank` is given an index into the ship's tanks, and
// a position whose `depth` is a level in that tank. It returns what the tank holds below that
// level, or none if it can't tell. It's called as `measure` is, and the level may be clear above or
// below the tank.
export fn solve_with_tanks(
  ship: Ship,
  heels: [F64],
  settings: Settings,
  measure: fn(Position) -> Immersion?,
  measure_tank: fn(Size, Position) -> Immersion?,
) -> Curve fails Problem {
  // Only bad input is refused, and then the geometry isn't asked anything. So trouble at one angle
  // never costs the caller the others.
  claim succeeds
    == (is_valid_task(ship, settings) and every heel in heels { -360.0 <= heel <= 360.0 })
  claim if fails { ask never called }

  // Each requested angle has one answer, in its own place.
  claim if succeeds {
    result.points.size == heels.size and every i, heel in heels { result.points[i].heel == heel }
  }

  // The track has upright, each requested point, and every other angle that was solved or given up
  // on. So what's claimed of the track is true of them all.
  claim if succeeds {
    any point in result.track { point.heel == 0.0 }
  }

  claim if succeeds {
    every point in result.points { holds(result.track, point) }
  }

  claim if succeeds { holds_every_answer(result.track) }

  // The track runs from port to starboard with each heel once, so neighbors on it are the closest.
  claim if succeeds { is_in_order(result.track) }

  // The total is the sum of the caller's fixed weights.
  claim if succeeds { identical(result.total, total_of(ship.weights)) }

  // Every accepted point keeps its liquids, and balances them and the fixed weights.
  claim if succeeds {
    asked = task_for(ship, settings)
    are_sound(result.points, asked) and are_sound(result.track, asked)
  }

  // The next two claims each rule out a harm in the caller's own terms, without `are_sound` or
  // `task_for`. So they would still catch a slip that weakened one of those along with the code.

  // A ship is never reported afloat where the caller measured nothing in the water, however loose
  // the tolerances are.
  claim if succeeds {
    every point in result.points {
      if point.outcome is :solved(found) {
        was_measured(:hull, found.position, found.immersion) and found.immersion.volume > 0.0
      }
    }
  }

  // No answer leaves out a liquid, or has one from another position, which would look too safe.
  claim if succeeds {
    every point in result.points {
      if point.outcome is :solved(found) {
        found.tanks.size == ship.tanks.size and every i, tank in ship.tanks {
          tank.amount == 0.0
            or was_sounded(found.tanks[i], i, found.position.heel, found.position.trim)
        }
      }
    }
  }

  // A resting angle has no lever, and is stable just when the levers beside it push back.
  claim if succeeds {
    every rest in result.rests { is_true_rest(rest, result.track, settings.lever_tolerance) }
  }

  // No rest is left out: wherever the lever is zero or changes sign, there's a rest or a gap.
  claim if succeeds {
    are_all_rests(result.rests, result.track, settings.lever_tolerance)
  }

  claim if succeeds {
    are_true_gaps(result.gaps, result.track, settings.lever_tolerance)
  }

  // A ship only floats at a rest that it rolls to, with no gap on the way or beside it.
  claim if succeeds and result.floating is some(rest) {
    is_true_rest(rest, result.track, settings.lever_tolerance)
      and rest.stability is :stable | :neutral
      and is_reached(rest.at.position.heel, result.track, settings.lever_tolerance)
  }

  // No opening is called dry through an angle at which it's under, or which failed.
  claim if succeeds {
    result.openings.size == ship.openings.size and every i, place in ship.openings {
      is_true_opening(result.openings[i], place, result.track)
    }
  }

  // The caller's code is never given a surface that isn't finite.
  claim before ask(_, position, _) { position.depth.is_finite() and has_finite_parts(position.up) }

  // Nothing is kept for the other side unless the caller said that the hull is symmetric.
  claim if not settings.is_symmetric { Mirror.offer never called }

  task = Task.new(ship, settings)
  check_heels(heels)

  var mirror = Mirror()
  (points, coarse) =
    sweep(heels, task, edit mirror, (shape, at) => dispatch(shape, at, measure, measure_tank))
  added = refine(
    coarse,
    ship.openings,
    task,
    mirror,
    (shape, at) => dispatch(shape, at, measure, measure_tank),
  )
  track = (coarse + added).sorted_by(point => point.heel)
  rests = find_rests(track, settings.lever_tolerance)
  floating = find_floating(rests, track, settings.lever_tolerance)
  gaps = find_gaps(track, settings.lever_tolerance)
  openings = ship.openings.map(place => follow_opening(place, track))
  Curve { total: task.total, points, track, rests, floating, gaps, openings }
}

fn dispatch(
  shape: Shape,
  position: Position,
  measure: fn(Position) -> Immersion?,
  measure_tank: fn(Size, Position) -> Immersion?,
) -> Immersion? {
  match shape {
    :hull => measure(position)
    :tank(index) => measure_tank(index, position)
  }
}

// Returns the point for each heel, and all the points on the way, from port to starboard.
fn sweep(
  heels: [F64],
  task: Task,
  edit mirror: Mirror,
  measure: Geometry,
) -> (List<Point>, List<Point>) {
  proved require 0.001 <= task.settings.max_step <= 90.0
  proved require every heel in heels { heel.abs() <= 360.0 }
  claim result.0.size == heels.size
  claim every i, heel in heels { result.0[i].heel == heel }
  claim is_in_order(result.1) and are_listed_truly(result.1)
  claim are_sound(result.0, task) and are_sound(result.1, task)
  claim any point in result.1 { point.heel == 0.0 }
  claim every point in result.0 { holds(result.1, point) }
  claim holds_every_answer(result.1)
  claim if not task.settings.is_symmetric { Mirror.offer never called }

  var starboard = Trail.from_upright(task, measure)
  var to_port = copy starboard

  // Every place is filled in below, as a trail reaches its angle.
  var points = List.filled(heels.size, starboard.end())
  outward = List.filled_by(heels.size, i => i).sorted_by(i => heels[i].abs())
  for done, index in outward {
    invariant are_sound(starboard.points, task) and are_sound(to_port.points, task)
    invariant points.size == heels.size and are_sound(points, task)
    invariant identical(starboard.points[0], to_port.points[0]) and starboard.points[0].heel == 0.0
    invariant every point in points { holds(to_port.points + starboard.points, point) }
    invariant holds_every_answer(to_port.points + starboard.points)
    invariant every i in outward[..done] { points[i].heel == heels[i] }
    invariant runs_outward(starboard.points) and runs_outward(to_port.points)
    invariant to_port.end().heel <= 0.0 <= starboard.end().heel
    invariant every i in outward[done..] {
      starboard.end().heel <= heels[i].abs() and to_port.end().heel.abs() <= heels[i].abs()
    }

    edit side = if heels[index] < 0.0 { to_port } else { starboard }
    side.extend_to(heels[index], task, edit mirror, measure)
    points[index] = side.end()
  }

  starboard.run_on(1.0, task, edit mirror, measure)
  to_port.run_on(-1.0, task, edit mirror, measure)
  (points, to_port.points[1..].reversed() + starboard.points)
}
