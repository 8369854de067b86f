// How a drifting flake moves through the water, slides down slopes and comes to rest.
import ./dice { Dice }
import ./flake { Flake, Pull, Rest, is_current_strong }
import ./grid { Cell, Side }
import ./snow { Snow, keeps_settled_flakes }
import ./vector { Vector }
import ./water { Water }

// These are speeds. A flake flutters as it sinks, and is urged along when it's on a slope.
const flutter = 42.0
const sliding_speed = 22.0

// A flake that has landed looks this many cells to each side for a way down.
const furthest_slide = 24

// Moves one flake on by a moment, unless it has settled.
pub fn drift(edit snow: Snow, id: Size, water: Water, pull: Pull, seconds: F64, edit dice: Dice) {
  require id < snow.flakes.size
  claim keeps_settled_flakes(old snow, snow)

  if snow.flakes[id].is_settled() { return }
  flake = snow.flakes[id]
  wobble = Vector { x: dice.amount(-flutter, flutter), y: dice.amount(-flutter, flutter) }
  var velocity = flake.velocity_after(seconds, water.current_at(flake.position()) + wobble, pull)

  bed = Side.nearest(pull.down)
  if snow.is_solid(flake.cell.next(bed)) {
    if is_current_strong(flake, bed, water) {
      // A current that scours the snow makes it hop, up into the faster water.
      velocity -= bed.vector() * dice.amount(20.0, 110.0)
    } else if way_down(snow, flake, bed, pull.down) is some(side) {
      velocity += side.vector() * max(sliding_speed - velocity.along(side.vector()), 0.0)
    } else {
      snow.settle(id, Rest { bed, down: pull.down })
    }
  }

  travel(edit snow, id, velocity, seconds)
}

// Goes a cell at a time, so that even the fastest flake can't jump a wall. It may pass other
// drifting flakes, but has to end up in a cell of its own.
fn travel(edit snow: Snow, id: Size, take velocity: Vector, seconds: F64) {
  require id < snow.flakes.size
  claim keeps_settled_flakes(old snow, snow)

  var reached = snow.flakes[id].cell
  var landing = reached
  var to_go = snow.flakes[id].offset + velocity * seconds
  while to_go.x.abs() > 0.5 or to_go.y.abs() > 0.5 {
    side = Side.nearest(to_go)
    step = side.vector()
    next = reached.next(side)
    if snow.is_solid(next) {
      to_go -= step * (to_go.along(step) - 0.45)
      velocity -= step * velocity.along(step)
    } else {
      to_go -= step
      reached = next
      if snow.is_vacant(next) { landing = next }
    }
  }

  offset = reached.position() + to_go - landing.position()
  snow.move(
    id,
    landing,
    Vector { x: offset.x.clamp(-0.5, 0.5), y: offset.y.clamp(-0.5, 0.5) },
    velocity,
  )
}

// The side that a flake slides off to, or none if it can lie where it is.
fn way_down(snow: Snow, flake: Flake, bed: Side, down: Vector) -> Side? {
  (left, right) = (bed.clockwise(), bed.clockwise().opposite())
  left_slope = slope(snow, flake.cell, left, bed, down)
  right_slope = slope(snow, flake.cell, right, bed, down)
  if max(left_slope, right_slope) <= grip(snow, flake, bed) { return none }

  // On a peak, it goes on the way that it was going.
  is_left = if left_slope == right_slope {
    flake.velocity.along(left.vector()) > 0.0
  } else {
    left_slope > right_slope
  }

  if is_left { left } else { right }
}

// The sine of the slope from a cell to the nearest drop on one side, or 0 if there's no drop.
fn slope(snow: Snow, from: Cell, side: Side, bed: Side, down: Vector) -> F64 {
  var cell = from
  for distance in 1..=furthest_slide {
    cell = cell.next(side)
    if snow.is_solid(cell) { break }
    if not snow.is_solid(cell.next(bed)) {
      path = side.vector() * F64(distance) + bed.vector()
      return path.along(down) / path.length()
    }
  }

  0.0
}

// The sine of the steepest slope that a flake stays on. Walls and the undersides of ledges are
// slick, so a city that's turned over keeps none of its snow.
fn grip(snow: Snow, flake: Flake, bed: Side) -> F64 {
  match snow.terrain.surface(flake.cell.next(bed)) {
    // The flake has landed on other snow.
    :water => 0.2 + 0.32 * flake.weight
    :firm if bed == :south => 0.75
    :rough if bed == :south => 1.0
    else => 0.0
  }
}
