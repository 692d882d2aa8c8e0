import random
import ./shapes { Space, at, between, loaded, measure_a, measure_spaces, tank_a }
import ./task { Settings }

// Levels the fourth tank of a ship that weighs 1600, starting from the level `from`.
fn level_with(
  volume: F64,
  from: F64,
  measure: fn(Position) -> Immersion?,
  tolerance: F64 = 1e-6,
  heel: F64 = 20.0,
  trim: F64 = 0.0,
) -> Liquid fails Reason {
  origin = at(0.0, 0.0, 0.0)
  task = loaded(1600.0, origin, Settings { weight_tolerance: tolerance })
  tank = Tank { amount: volume * 0.9, density: 0.9 }
  find_level(3, tank, Position.holding(origin, from, heel, trim), task, (shape, position) => {
    expect shape == :tank(3) and position.heel == heel and position.trim == trim
    measure(position)
  })
}

test "a half full tank is leveled from anywhere, and closely however loose the tolerance is" {
  liquid = level_with(320.0, each(-500.0, 0.0, 1.8, 1.9, 500.0), measure_a, each(1e-12, 1e-6, 0.3))
  expect liquid.level.is_near(2.0 * 20.0.to_radians().cos(), 1e-8)
  expect liquid.volume.is_near(320.0, 320e-9)
  expect liquid.center.y.is_near(-0.9706, 1e-4) and liquid.center.z.is_near(1.1766, 1e-4)
}

test "a tank that's full within the tolerance is measured whole" {
  tolerance = each(1e-9, 1e-6, 0.01, 0.3)
  volume = 640.0 / (1.0 + tolerance * each(-0.99, 0.0, 0.99))
  liquid = level_with(volume, each(-50.0, 2.0, 5.0, 50.0), measure_a, tolerance)
  expect liquid.volume.is_near(640.0, 640e-9)
  expect liquid.center.y.is_near(0.0, 1e-8) and liquid.center.z.is_near(2.0, 1e-8)
}

test "just outside the tolerance, a tank is slack or too small" {
  (tolerance, from) = (each(1e-6, 0.01), each(-50.0, 2.0, 50.0))
  slack = 640.0 / (1.0 + tolerance * 1.01)
  expect level_with(slack, from, measure_a, tolerance).volume.is_near(slack, 640e-9)

  too_much = 640.0 / (1.0 - tolerance * 1.01)
  expect level_with(too_much, from, measure_a, tolerance) fails :tank_too_small(3)
}

test "a tank isn't too small because its lower space is" {
  upper = Space { from: at(-1.0, -1.0, 900.0), to: at(1.0, 1.0, 910.0) }
  liquid = level_with(660.0, 2.0, p => measure_spaces([tank_a, upper], p), heel: 0.0)
  expect liquid.level.is_near(905.0, 1e-6)
}

test "any amount is leveled in any two spaces, at any angle" (seed: u32) {
  var rng = random.new(seed)
  spaces = List.filled_by(2, _ => {
    from =
      at(between(edit rng, -50.0, 50.0), between(edit rng, -9.0, 9.0), between(edit rng, 0.0, 20.0))
    size = List.filled_by(3, _ => 10.0.pow(between(edit rng, -1.0, 1.5)))
    Space { from, to: from + at(size[0], size[1], size[2]) }
  })

  sliver = 10.0.pow(between(edit rng, -5.0, 0.0))
  volume = (spaces[0].volume() + spaces[1].volume()) * [sliver, 1.0 - sliver][rng.below(2)]
  (heel, trim) = (between(edit rng, -360.0, 360.0), between(edit rng, -89.0, 89.0))
  from = between(edit rng, -50.0, 50.0)
  liquid = level_with(volume, from, p => measure_spaces(spaces, p), 1e-6, heel, trim)

  position = Position.holding(at(0.0, 0.0, 0.0), liquid.level, heel, trim)
  expect measure_spaces(spaces, position)
    == Immersion { volume: liquid.volume, center: liquid.center }
  expect liquid.volume.is_near(volume, volume * 1e-6)
}

fn measure_coarsely(position: Position, grain: F64) -> Immersion? {
  exact = try measure_a(position)
  Immersion { ..exact, volume: (exact.volume / grain).round() * grain }
}

test "coarse geometry meets a loose tolerance quickly, and can't be leveled to a fine one" {
  grain = each(1e-4, 1e-2, 1.0)
  var calls = 0
  liquid = level_with(123.456789, 0.0, p => {
    calls += 1
    measure_coarsely(p, grain)
  }, grain / 100.0)

  expect liquid.volume.is_near(123.456789, grain) and calls <= 10
  expect level_with(123.456789, 0.0, p => measure_coarsely(p, grain), 1e-9) fails :tank_not_leveled(
    3
  )
}

test "a tank's nonsense counts as no measurement" {
  center = at(0.0, 0.0, 0.0)
  answer: Immersion? = each(
    none,
    some(Immersion { volume: -1.0, center }),
    some(Immersion { volume: F64.nan(), center }),
    some(Immersion { volume: F64.infinity(), center }),
    some(Immersion { volume: 320.0, center: at(0.0, F64.nan(), 0.0) }),
    // However low the level is, there's too much below it.
    some(Immersion { volume: 640.0, center }),
  )

  expect level_with(320.0, 0.0, _ => answer) fails :tank_not_measured(3)
}
