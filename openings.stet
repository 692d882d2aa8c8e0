// Reads off a track where an opening first goes under.

import ./rests { Span }
import ./space { Vector, height_above }
import ./trail { Point }

// What happens to an opening as the ship heels from upright to one side. The angles are degrees to
// that side, so they're never negative. An opening that's just at the surface is under.
pub type Flooding =
  // It's above water as far as the track goes on this side, which is to this angle.
  | stays_dry_to(F64)
  // It goes under at this angle, or up to 0.001 before. At 0, it's already under when upright.
  | goes_under_at(F64)
  // It first goes under somewhere in this span, part of which couldn't be solved.
  | goes_under_within(Span)
  // It wasn't found under water, but the track is broken from this angle on.
  | unknown_from(F64)

pub data Opening { to_starboard: Flooding, to_port: Flooding }

// In degrees.
pub const flooding_accuracy = 0.001

// Says what a report on an opening promises. The code doesn't use this.
pub spec fn is_true_opening(opening: Opening, place: Vector, track: [Point]) -> Bool {
  is_true_flooding(opening.to_starboard, place, track, 1.0)
    and is_true_flooding(opening.to_port, place, track, -1.0)
}

spec fn is_true_flooding(flooding: Flooding, place: Vector, track: [Point], side: F64) -> Bool {
  match flooding {
    :stays_dry_to(tilt) => reaches(tilt, track, side) and every point in track {
      if point.heel * side >= 0.0 { is_seen_dry(point, place) }
    }
    :goes_under_at(tilt) => is_dry_before(tilt, place, track, side)
      and is_under_at(tilt, place, track, side)
      and has_point_just_before(tilt, track, side)
    :goes_under_within(span) => is_dry_through(span.from, place, track, side)
      and is_under_at(span.to, place, track, side)
      and is_never_under_before(span.to, place, track, side)
    :unknown_from(tilt) => is_dry_through(tilt, place, track, side)
      and is_never_under_before(F64.infinity(), place, track, side)
      and any point in track { point.heel * side >= 0.0 and point.outcome is :failed(_) }
  }
}

spec fn has_point_just_before(tilt: F64, track: [Point], side: F64) -> Bool {
  tilt <= 0.001 or any point in track {
    0.0 <= point.heel * side < tilt and tilt - point.heel * side <= 0.001
  }
}

// A tilt of 0 vouches for nothing, since upright itself may have failed.
spec fn is_dry_through(tilt: F64, place: Vector, track: [Point], side: F64) -> Bool {
  tilt == 0.0 or every point in track {
    if 0.0 <= point.heel * side <= tilt { is_seen_dry(point, place) }
  }
}

spec fn is_never_under_before(tilt: F64, place: Vector, track: [Point], side: F64) -> Bool {
  every point in track {
    if 0.0 <= point.heel * side < tilt { point.outcome is :failed(_) or is_seen_dry(point, place) }
  }
}

spec fn reaches(tilt: F64, track: [Point], side: F64) -> Bool {
  tilt == 0.0 or any point in track { point.heel * side == tilt }
}

spec fn is_dry_before(tilt: F64, place: Vector, track: [Point], side: F64) -> Bool {
  every point in track {
    if 0.0 <= point.heel * side < tilt { is_seen_dry(point, place) }
  }
}

spec fn is_under_at(tilt: F64, place: Vector, track: [Point], side: F64) -> Bool {
  any point in track {
    point.heel * side == tilt and point.outcome is :solved(_) and not is_seen_dry(point, place)
  }
}

spec fn is_seen_dry(point: Point, place: Vector) -> Bool {
  point.outcome is :solved(found) and height_above(found.position, place) > 0.0
}

pub fn follow_opening(place: Vector, track: [Point]) -> Opening {
  claim is_true_opening(result, place, track)

  Opening { to_starboard: follow_side(place, track, 1.0), to_port: follow_side(place, track, -1.0) }
}

// `side` is 1 for starboard and -1 for port.
fn follow_side(place: Vector, track: [Point], side: F64) -> Flooding {
  claim is_true_flooding(result, place, track, side)

  // The least tilts at which the opening isn't known to be dry, and is known to be under.
  var doubt: F64? = none, under: F64? = none
  for i, point in track {
    invariant every seen in track[..i] {
      if seen.heel * side >= 0.0 and not is_seen_dry(seen, place) {
        doubt is some(least) and least <= seen.heel * side
      }
    }

    invariant every seen in track[..i] {
      if seen.heel * side >= 0.0 and seen.outcome is :solved(_) and not is_seen_dry(seen, place) {
        under is some(least) and least <= seen.heel * side
      }
    }

    invariant if doubt is not none and under is none {
      any seen in track { seen.heel * side >= 0.0 and seen.outcome is :failed(_) }
    }

    invariant if doubt is some(least) { least >= 0.0 }
    invariant if under is some(least) { is_under_at(least, place, track, side) }

    tilt = point.heel * side
    if not tilt >= 0.0 { continue }
    found = point.solution()
    if found is some(solved) and solved.position.height_of(place) > 0.0 { continue }
    if tilt <= (doubt else tilt) { doubt = tilt }
    if found is not none and tilt <= (under else tilt) { under = tilt }
  }

  first_doubt = doubt else return :stays_dry_to(last_tilt_before(F64.infinity(), track, side))
  dry = last_tilt_before(first_doubt, track, side)
  wet = under else return :unknown_from(dry)
  if wet == first_doubt and wet - dry <= flooding_accuracy { return :goes_under_at(wet) }
  :goes_under_within(Span { from: dry, to: wet })
}

// Returns the greatest tilt on the track that's less than `limit`, or 0 for a limit of 0.
fn last_tilt_before(limit: F64, track: [Point], side: F64) -> F64 {
  claim result == 0.0 or 0.0 < result < limit
  claim reaches(result, track, side)

  var last = 0.0
  for point in track {
    if last < point.heel * side < limit { last = point.heel * side }
  }

  last
}
