import ./shapes { made_up_point, unsolved }

// A track is written as (heel, lever) pairs, and read with a tolerance of 0.1.
fn points_of(track: [(F64, F64)]) -> List<Point> {
  track.map(((heel, lever)) => made_up_point(heel, lever))
}

fn rests_of(track: [(F64, F64)]) -> List<(F64, Stability)> {
  find_rests(points_of(track), 0.1).map(rest => (rest.at.position.heel, rest.stability))
}

fn stability_between(to_port: F64, to_starboard: F64) -> Stability {
  rests_of([(4.5, to_port), (5.0, 0.0), (5.5, to_starboard)])[0].1
}

test stability_between {
  -1.0, 1.0      => :stable
  1.0, -1.0      => :unstable
  1.0, 1.0       => :unstable
  -1.0, -1.0     => :unstable
  unsolved, 1.0  => :unknown
  -1.0, unsolved => :unknown
  unsolved, -1.0 => :unstable
}

test "a run of points with no lever is one rest, at the smallest lever" {
  track = [(1.0, -1.0), (1.1, -0.1), (1.2, 0.01), (1.3, 0.1), (1.4, 1.0), (9.0, 0.0), (9.1, -1.0)]
  expect rests_of(track) == [(1.2, :stable), (9.0, :unstable)]
}

test "levers that are all but zero don't decide, and the point that's closest to upright does" {
  expect rests_of([(5.0, -1.0), (6.0, 0.002), (9.0, 0.0), (9.5, 1.0)]) == [(6.0, :neutral)]
  expect rests_of([(-9.5, -1.0), (-9.0, 0.0), (-6.0, 0.002), (-5.0, 1.0)]) == [(-6.0, :neutral)]
}

test "upright stands for a run that includes it" {
  track = [(-0.2, -1.0), (-0.1, 0.0), (0.0, 0.05), (0.1, 0.0), (0.2, 1.0)]
  expect rests_of(track) == [(0.0, :stable)]
}

test "a lever that only pushes back from far away isn't stability" {
  expect rests_of([(-0.5, -1.0), (0.0, 0.0), (20.0, 0.0), (20.1, 1.0)]) == [(0.0, :neutral)]
  expect rests_of([(0.0, 0.0), (0.5, 1.0)]) == [(0.0, :neutral)]
}

test "a change of sign with no zero isn't a rest" {
  expect rests_of([]).is_empty()
  expect rests_of([(0.0, -1.0), (1.0, 1.0), (2.0, unsolved), (3.0, -1.0)]).is_empty()
}

// Returns where the ship floats, given levers at each whole degree from -3 on.
fn floats_at(levers: [F64]) -> F64? {
  points = List.filled_by(levers.size, i => made_up_point(F64(i - 3), levers[i]))
  find_floating(find_rests(points, 0.1), points, 0.1)?.at.position.heel
}

test "a ship floats at the first rest that holds it, in the way that it's pushed" {
  expect floats_at([1.0, 0.0, -1.0, 0.0, 1.0, 0.0, -1.0, 0.0, 1.0]) == 0.0
  expect floats_at([-1.0, 0.0, 1.0, 0.0, -1.0, 0.0, 1.0]) == 2.0
  expect floats_at([-1.0, 0.0, 1.0, 1.0, 0.0, -1.0, 0.0, 1.0]) == -2.0
  expect floats_at([-1.0, 0.0, 1.0, 0.0, 1.0]) == -2.0
  expect floats_at([-1.0, -1.0, -1.0, -1.0, 0.0, -1.0, 0.0, 1.0]) == 3.0
  expect floats_at([-1.0, -1.0, -1.0, -1.0, unsolved, -1.0, 0.0, 1.0]) is none
  expect floats_at([-1.0, -1.0, -1.0, -1.0, 1.0, 0.0, 1.0]) is none
}

// Rolls a ship a point at a time from upright, which is levers[3], and returns the index at which
// it stops. It tries starboard first, and only goes to port if nothing there moved it.
fn rolls_to(levers: [F64]) -> Int? {
  var next = 3, has_moved = false
  while levers.get(next) is some(lever) and lever != 1.0 {
    if lever == unsolved { return none }
    if lever == -1.0 { has_moved = true }
    next += 1
  }

  if has_moved {
    return if levers[next - 1] == 0.0 { next - 1 } else { none }
  }

  next = 3
  while levers.get(next) is some(lever) and lever != -1.0 {
    if lever == unsolved { return none }
    next -= 1
  }

  if levers[next + 1] == 0.0 { next + 1 } else { none }
}

test "on every track of seven points, a ship floats where it rolls to, and never by a gap" {
  for code in 0..4.pow(7) {
    levers = List.filled_by(7, i => [-1.0, 0.0, 1.0, unsolved][code / 4.pow(i) % 4])
    points = List.filled_by(7, i => made_up_point(F64(i - 3), levers[i]))
    floating = find_floating(find_rests(points, 0.1), points, 0.1)
    expect (floating is none) == (rolls_to(levers) is none)

    rest = floating else continue
    expect rolls_to(levers) is some(stop) and rest.first <= stop <= rest.last
    (from, to) = (F64(min(rest.first - 1 - 3, 0)), F64(max(rest.last + 1 - 3, 0)))
    expect find_gaps(points, 0.1).all(gap => gap.to <= from or to <= gap.from)
  }
}

test "gaps cover failures and jumps across zero" {
  track = [
    (0.0, unsolved),
    (1.0, 1.0),
    (2.0, 1.0),
    (3.0, unsolved),
    (4.0, unsolved),
    (5.0, 1.0),
    (6.0, 0.0),
    (7.0, -1.0),
    (8.0, 1.0),
  ]

  gaps = find_gaps(points_of(track), 0.1)
  expect gaps.map(gap => (gap.from, gap.to)) == [(0.0, 1.0), (2.0, 5.0), (7.0, 8.0)]
}
