import ./shapes { at, made_up_point, unsolved }

// The made-up hull turns about its origin, so this place goes under at 45 degrees to starboard.
const vent = at(0.0, -1.0, 1.0)

fn track_of(solved: [F64], failed: [F64] = []) -> List<Point> {
  points =
    solved.map(heel => made_up_point(heel, 0.0)) + failed.map(heel => made_up_point(heel, unsolved))
  points.sorted_by(point => point.heel)
}

test "each side is followed from upright, and only the first time under counts" {
  track = track_of([-20.0, 0.0, 44.9999, 45.0001, 90.0, 300.0, 420.0])
  expect follow_opening(vent, track)
    == Opening { to_starboard: :goes_under_at(45.0001), to_port: :stays_dry_to(20.0) }
}

test "an opening at or below the surface when upright is under from the start" {
  expect follow_opening(at(0.0, 0.0, each(0.0, -1.0)), track_of([-2.0, 0.0, 2.0]))
    == Opening { to_starboard: :goes_under_at(0.0), to_port: :goes_under_at(0.0) }
}

test "an opening isn't called dry through an angle that failed" {
  track = track_of([-30.0, -10.0, 0.0, 10.0, 44.9999, 45.0001], [-20.0, 20.0])
  expect follow_opening(vent, track) == Opening {
    to_starboard: :goes_under_within(Span { from: 10.0, to: 45.0001 }),
    to_port: :unknown_from(10.0),
  }

  expect follow_opening(vent, track_of([10.0], [0.0])).to_starboard == :unknown_from(0.0)
}

test "a failure beyond the crossing doesn't matter" {
  track = track_of([0.0, 44.9999, 45.0001], [50.0])
  expect follow_opening(vent, track).to_starboard == :goes_under_at(45.0001)
}
