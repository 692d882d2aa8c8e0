// A ship made of boxes, and a slow model of it that only uses bisection.

import random
import ../hull { Curve, solve_with_tanks }
import ../shapes { Barge, Space, at, between, measure_spaces }
import ../space { Immersion, Position, Vector }
import ../task { Settings, Ship, Tank, Weight }

pub data Model {
  hull: Barge,
  fixed: Weight,
  tanks: List<Tank> = [],
  spaces: List<List<Space>> = [],
  deckhouses: List<Space> = [],
  openings: List<Vector> = [],
}

pub fn laden(hull: Barge, amount: F64, center: Vector) -> Model {
  Model { hull, fixed: Weight { amount, center } }
}

// Adds a tank whose spaces are joined by pipes.
pub fn Model.with_tank(self, liquid: Tank, spaces: List<Space>) -> Model {
  Model { ..self, tanks: @tanks + [liquid], spaces: @spaces + [spaces] }
}

pub fn oil(amount: F64) -> Tank { Tank { amount, density: 0.9 } }

pub fn water(amount: F64) -> Tank { Tank { amount, density: 1.0 } }

// Draws a barge with up to three tanks, each of one space or two, filled anyhow.
pub fn draw_ship(edit rng: random.Rng, length: F64) -> Model {
  hull = Barge { length, beam: between(edit rng, 8.0, 20.0), height: between(edit rng, 4.0, 10.0) }
  var tanks = List<Tank>(), spaces = List<List<Space>>()
  for _ in 0..=rng.below(3) {
    joined = List.filled_by(1 + rng.below(2), _ => draw_space(edit rng, hull))
    fill = [0.0, 0.02, 0.98, 1.0].get(rng.below(8)) else between(edit rng, 0.01, 0.99)
    density = between(edit rng, 0.7, 1.1)
    capacity = joined.map(space => space.volume()).sum()
    tanks.push(Tank { amount: capacity * fill * density, density })
    spaces.push(joined)
  }

  amount = between(edit rng, 0.15, 0.4) * length * hull.beam * hull.height
  center = at(
    between(edit rng, -0.02, 0.02) * length,
    between(edit rng, -0.2, 0.2),
    between(edit rng, 0.2, 0.6) * hull.height,
  )

  Model { hull, fixed: Weight { amount, center }, tanks, spaces }
}

fn draw_space(edit rng: random.Rng, hull: Barge) -> Space {
  size = at(
    between(edit rng, 0.05, 0.25) * hull.length,
    between(edit rng, 0.1, 0.7) * hull.beam,
    between(edit rng, 0.1, 0.4) * hull.height,
  )

  from = at(
    between(edit rng, -0.3, 0.3) * hull.length - size.x / 2.0,
    between(edit rng, 0.0, hull.beam - size.y) - hull.beam / 2.0,
    between(edit rng, 0.0, hull.height - size.z),
  )

  Space { from, to: from + size }
}

// The heels from -60 to 60 degrees, by tens.
pub const both_sides = List.filled_by(13, i => F64(i - 6) * 10.0)

fn Model.measure(self, position: Position) -> Immersion? {
  if @deckhouses.is_empty() { return @hull.measure(position) }
  (x, y) = (@hull.length / 2.0, @hull.beam / 2.0)
  box = Space { from: at(-x, -y, 0.0), to: at(x, y, @hull.height) }
  measure_spaces(@deckhouses + [box], position)
}

pub fn Model.solve(self, heels: [F64], settings: Settings = Settings {}) -> Curve {
  @solve_logged(heels, settings).0
}

// Where the hull was measured, and how often each tank was.
pub data Measurements { hull: List<Position>, tanks: List<Int> }

pub fn Model.solve_logged(
  self,
  heels: [F64],
  settings: Settings = Settings {},
) -> (Curve, Measurements) {
  var log = Measurements { hull: [], tanks: List.filled(@tanks.size, 0) }
  curve = solve_with_tanks(
    Ship { weights: [@fixed], water_density: 1.0, tanks: @tanks, openings: @openings },
    heels,
    settings,
    position => {
      log.hull.push(position)
      @measure(position)
    },
    (index, position) => {
      log.tanks[index] += 1
      measure_spaces(@spaces[index], position)
    },
  )

  expect curve.points.map(point => point.heel) == heels
  (curve, log)
}

// Returns the center of `volume`, when it fills a shape from the bottom.
fn center_of(volume: F64, position: Position, measure: fn(Position) -> Immersion?) -> Vector {
  var low = -100.0, high = 100.0, center = at(0.0, 0.0, 0.0)
  for _ in 0..40 {
    depth = (low + high) / 2.0
    below = measure(Position { ..position, depth }) else panic("a box can always be measured")
    if below.volume < volume { low = depth } else { high = depth }
    center = below.center
  }

  center
}

// Returns the trimming lever and the righting lever, at a fixed heel and trim.
pub fn Model.levers(self, heel: F64, trim: F64) -> (F64, F64) {
  position = Position.holding(at(0.0, 0.0, 0.0), 0.0, heel, trim)
  var amount = @fixed.amount, moment = @fixed.center * @fixed.amount
  for i, tank in @tanks {
    if tank.amount == 0.0 { continue }
    amount += tank.amount
    moment += center_of(tank.amount / tank.density, position, p => measure_spaces(@spaces[i], p))
      * tank.amount
  }

  offset = center_of(amount, position, p => @measure(p)) - moment / amount
  (position.ahead().dot(offset), -position.left().dot(offset))
}
