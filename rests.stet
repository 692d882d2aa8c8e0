// Reads the resting angles off a track whose points run from port to starboard.

import ./balance { Equilibrium }
import ./trail { Point, is_in_order }

pub type Stability =
  // On both sides, within a degree, the lever pushes back by more than the lever tolerance.
  | stable
  // On at least one side, the lever pushes away.
  | unstable
  // Nothing pushes away, but on at least one side nothing pushes back within a degree either.
  | neutral
  // Nothing was seen to push away, but one side couldn't be solved.
  | unknown

// An angle at which the righting lever is zero, within the lever tolerance.
pub data Rest {
  at: Equilibrium,
  stability: Stability,
  // The track's points from `first` to `last` all have no lever. The two just outside them decide
  // the stability.
  first: Size,
  last: Size,
}

// Says what a resting angle is, and when it's stable. The code doesn't use this.
pub spec fn is_true_rest(rest: Rest, track: [Point], tolerance: F64) -> Bool {
  heel = rest.at.position.heel
  rest.first <= rest.last < track.size
    and (any i in rest.first..=rest.last { identical(track[i].outcome, :solved(rest.at)) })
    and (every i in rest.first..=rest.last {
      track[i].outcome is :solved(found) and found.lever.abs() <= tolerance
    })
    and (rest.stability is :stable)
      == (rest.first > 0
        and rest.last + 1 < track.size
        and track[rest.first - 1].outcome is :solved(left)
        and left.lever < -tolerance
        and 0.0 < heel - left.position.heel <= 1.0
        and track[rest.last + 1].outcome is :solved(right)
        and right.lever > tolerance
        and 0.0 < right.position.heel - heel <= 1.0)
    and is_true_warning(
      rest.stability,
      track.get(rest.first - 1),
      track.get(rest.last + 1),
      tolerance,
    )
}

// A rest is unstable if a neighbor doesn't push back, and otherwise unknown if one failed.
spec fn is_true_warning(stability: Stability, left: Point?, right: Point?, tolerance: F64) -> Bool {
  can_fall = (left?.outcome is some(:solved(found)) and not found.lever < -tolerance)
    or (right?.outcome is some(:solved(other)) and not other.lever > tolerance)
  is_blind = left?.outcome is some(:failed(_)) or right?.outcome is some(:failed(_))
  (stability is :unstable) == can_fall and (stability is :unknown) == (is_blind and not can_fall)
}

// Every point with no lever is in just one rest, and the rests run from port to starboard.
pub spec fn are_all_rests(rests: [Rest], track: [Point], tolerance: F64) -> Bool {
  (every i, point in track {
    if has_no_lever(point, tolerance) {
      any rest in rests { rest.first <= i <= rest.last }
    }
  })
    and every j in 0..rests.size {
      every i in 0..j { rests[i].last + 1 < rests[j].first }
    }
}

spec fn has_no_lever(point: Point, tolerance: F64) -> Bool {
  point.outcome is :solved(found) and found.lever.abs() <= tolerance
}

// What the ship does if it's pushed a little to one side of a resting angle.
type Response = returns | leaves | stays | unsolved

// In degrees. A lever that only starts further off than this leaves the ship free to wander.
const near = 1.0

table judge(to_port: Response, to_starboard: Response) -> Stability {
  :returns  | :returns  => :stable
  :leaves   | _         => :unstable
  _         | :leaves   => :unstable
  :unsolved | _         => :unknown
  _         | :unsolved => :unknown
  _         | _         => :neutral
}

pub fn find_rests(track: [Point], tolerance: F64) -> List<Rest> {
  claim every rest in result { is_true_rest(rest, track, tolerance) }
  claim are_all_rests(result, track, tolerance)

  var rests = List<Rest>(), next = 0
  for first in 0..track.size {
    invariant next <= track.size and every rest in rests { rest.last < next }
    invariant if 0 < next < track.size { not has_no_lever(track[next], tolerance) }
    invariant every i in 0..max(first, next) {
      if has_no_lever(track[i], tolerance) {
        any rest in rests { rest.first <= i <= rest.last }
      }
    }

    if first < next { continue }
    rest = rest_from(first, track, tolerance) else continue
    next = rest.last + 1
    rests.push(rest)
  }

  rests
}

// Returns the one resting angle that stands for the points with no lever from `first` on.
fn rest_from(first: Size, track: [Point], tolerance: F64) -> Rest? {
  require first < track.size
  claim (result is not none) == has_no_lever(track[first], tolerance)
  claim if result is some(rest) { is_true_rest(rest, track, tolerance) }
  claim if result is some(rest) {
    rest.first == first
      and (rest.last + 1 == track.size or not has_no_lever(track[rest.last + 1], tolerance))
  }

  var at = try without_lever(track[first], tolerance), last = first
  while last + 1 < track.size {
    invariant any i in first..=last { identical(track[i].outcome, :solved(at)) }

    other = without_lever(track[last + 1], tolerance) else break
    last += 1
    if rank(other, tolerance) < rank(at, tolerance) { at = other }
  }

  heel = at.position.heel
  to_port = respond(track.get(first - 1), heel, -1.0, tolerance)
  to_starboard = respond(track.get(last + 1), heel, 1.0, tolerance)
  Rest { at, stability: judge(to_port, to_starboard), first, last }
}

fn without_lever(point: Point, tolerance: F64) -> Equilibrium? {
  found = try point.solution()
  if found.lever.abs() <= tolerance { found } else { none }
}

// Upright comes first, so that rounding can't give a symmetric ship a list. Then comes the smallest
// lever, or the smallest heel among levers that differ only by the solver's own error.
fn rank(found: Equilibrium, tolerance: F64) -> (F64, F64) {
  heel = found.position.heel
  (if heel == 0.0 { -1.0 } else { max(found.lever.abs(), tolerance / 16.0) }, heel.abs())
}

// `side` is 1 for a neighbor to starboard, and -1 for one to port. A track only ends with no lever
// if it has gone all the way round.
fn respond(neighbor: Point?, heel: F64, side: F64, tolerance: F64) -> Response {
  point = neighbor else return :stays
  found = point.solution() else return :unsolved
  (pushes_back, distance) = if side > 0.0 {
    (found.lever > tolerance, found.position.heel - heel)
  } else {
    (found.lever < -tolerance, heel - found.position.heel)
  }

  if not pushes_back { :leaves } else if 0.0 < distance <= near { :returns } else { :stays }
}

// Says that a ship which is let go upright can roll to `heel`, and not further to starboard.
pub spec fn is_reached(heel: F64, track: [Point], tolerance: F64) -> Bool {
  // On the way, every point is solved and none pushes it back.
  (every point in track {
    (if 0.0 <= point.heel <= heel { lets_roll_to_starboard(point, tolerance) })
      and (if heel <= point.heel <= 0.0 { lets_roll_to_port(point, tolerance) })
  })
    // Any point further to starboard that failed, or would carry it on, is behind one that holds
    // it.
    and every point in track {
      if point.heel >= 0.0 and point.heel > heel and not lets_roll_to_port(point, tolerance) {
        any wall in track {
          0.0 <= wall.heel < point.heel
            and wall.outcome is :solved(found)
            and found.lever > tolerance
        }
      }
    }
}

spec fn lets_roll_to_starboard(point: Point, tolerance: F64) -> Bool {
  point.outcome is :solved(found) and not found.lever > tolerance
}

spec fn lets_roll_to_port(point: Point, tolerance: F64) -> Bool {
  point.outcome is :solved(found) and not found.lever < -tolerance
}

// Returns the rest that a ship comes to if it's let go upright, and doesn't overshoot. If it could
// fall either way, it falls to starboard. Returns none if it could roll into a gap.
pub fn find_floating(rests: [Rest], track: [Point], tolerance: F64) -> Rest? {
  proved require is_in_order(track)
  claim if result is some(rest) { rest.stability is :stable | :neutral }
  claim if result is some(rest) { is_reached(rest.at.position.heel, track, tolerance) }
  claim if result is some(rest) {
    any other in rests { identical(other, rest) }
  }

  // The ship rolls to starboard as far as the first point that pushes back or wasn't solved, and
  // from there it can only come back as far as the first that does the same.
  high = track.first_where(point => point.heel >= 0.0 and stops(point, 1.0, tolerance))?.heel
    else F64.infinity()
  low = track.last_where(point => point.heel <= high and stops(point, -1.0, tolerance))?.heel
    else -F64.infinity()
  rests.last_where(
    rest => rest.stability is :stable | :neutral and low < rest.at.position.heel < high
  )
}

fn stops(point: Point, side: F64, tolerance: F64) -> Bool {
  claim if side == 1.0 { result == not lets_roll_to_starboard(point, tolerance) }
  claim if side == -1.0 { result == not lets_roll_to_port(point, tolerance) }

  found = point.solution() else return true
  found.lever * side > tolerance
}

// A range of heel, in degrees.
pub data Span { from: F64, to: F64 }

// The gaps cover every point that failed. They cover a step just when one end failed, or the lever
// has opposite signs at its ends.
pub spec fn are_true_gaps(gaps: [Span], track: [Point], tolerance: F64) -> Bool {
  (every point in track {
    if point.outcome is :failed(_) { covers(gaps, point.heel, point.heel) }
  })
    and every i in 1..track.size {
      covers(gaps, track[i - 1].heel, track[i].heel) == is_break(track[i - 1], track[i], tolerance)
    }
}

spec fn covers(gaps: [Span], from: F64, to: F64) -> Bool {
  any gap in gaps { gap.from <= from and to <= gap.to }
}

spec fn is_break(a: Point, b: Point, tolerance: F64) -> Bool {
  :solved(first) = a.outcome else return true
  :solved(second) = b.outcome else return true
  (first.lever < -tolerance and second.lever > tolerance)
    or (first.lever > tolerance and second.lever < -tolerance)
}

// Returns the ranges in which a resting angle could have been missed: around points that failed,
// and where the lever jumps from one sign to the other as the ship falls to another trim.
pub fn find_gaps(track: [Point], tolerance: F64) -> List<Span> {
  proved require is_in_order(track) and tolerance > 0.0
  claim are_true_gaps(result, track, tolerance)

  var gaps = List<Span>()
  for i, point in track {
    invariant every gap in gaps { i > 0 and gap.from <= gap.to <= track[i - 1].heel }
    invariant every k in 0..i {
      if track[k].outcome is :failed(_) { covers(gaps, track[k].heel, track[k].heel) }
    }

    invariant every k in 1..i {
      covers(gaps, track[k - 1].heel, track[k].heel) == is_break(track[k - 1], track[k], tolerance)
    }

    before = track.get(i - 1) else point
    if is_unbroken(before, point, tolerance) { continue }
    if edit gaps.last() is some(gap) and gap.to == before.heel {
      gap.to = point.heel
    } else {
      gaps.push(Span { from: before.heel, to: point.heel })
    }
  }

  gaps
}

fn is_unbroken(a: Point, b: Point, tolerance: F64) -> Bool {
  claim if tolerance > 0.0 { result == not is_break(a, b, tolerance) }

  first = a.solution()?.lever else return false
  second = b.solution()?.lever else return false
  not (min(first, second) < -tolerance and max(first, second) > tolerance)
}
