// Runs whole calls on a hull that's the same to port as to starboard.

import ../hull { default_settings, solve }
import ../shapes { at, lighter }
import ../task { Ship, Weight }

const both_sides = List.filled_by(13, i => F64(i - 6) * 10.0)

test "by default, the hull is measured just where it was before it could be called symmetric" {
  (center, expected) =
    each((at(0.0, 0.0, 3.0), (259, 875_534_007)), (at(2.0, 0.3, 3.5), (289, 760_532_049)))
  weights = [Weight { amount: 1600.0, center }]
  ship = Ship { weights, water_density: 1.0 }

  // The checksum covers each position to nine places, and their order.
  var calls = 0, checksum = 0
  _ = solve(ship, both_sides, default_settings(), position => {
    calls += 1
    for number in [position.heel, position.trim, position.depth] {
      digits = (number * 1e9).round().to_int() else panic("the position is finite")
      checksum = (checksum * 31 + digits).floor_mod(1_000_000_007)
    }

    lighter.measure(position)
  })

  expect (calls, checksum) == expected
}
