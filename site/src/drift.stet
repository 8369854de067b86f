// How a drifting flake moves through the water, slides down slopes and comes to rest.
import ./dice { Dice }
import ./flake { Flake, Pull, Rest, is_current_strong }
import ./grid { Cell, Side }
import ./snow { Snow, keeps_settled_flakes }
import ./vector { Vector }
import ./water { Water }

const sliding_speed = 26.0

// A flake that has landed looks this many cells to each side for a way down.
const furthest_slide = 24

// Moves one flake on by a moment, unless it has settled.
pub fn drift(edit snow: Snow, id: Size, water: Water, pull: Pull, seconds: F64, edit dice: Dice) {
  require id < snow.flakes.size
  claim keeps_settled_flakes(old snow, snow)

  if snow.flakes[id].is_settled() { return }
  var flake = copy snow.flakes[id]
  bed = Side.nearest(pull.down)
  if snow.has_settled_flake(flake.cell) {
    snow.move(id, Flake { ..flake, cell: way_out(snow, flake.cell, bed, edit dice) })
    return
  }

  swim(edit flake, water, pull, seconds, edit dice)
  below = flake.cell.next(bed)
  if snow.is_solid(below) {
    if is_current_strong(flake, bed, water) {
      // A current that scours the snow makes it hop, up into the faster water.
      flake.velocity -= bed.vector() * dice.amount(20.0, 110.0)
    } else if way_down(snow, flake, bed, pull.down) is some(side) {
      flake.velocity += side.vector()
        * max(sliding_speed - flake.velocity.along(side.vector()), 0.0)
    } else if not is_overhang(snow, below, bed) {
      snow.settle(id, Rest { bed, down: pull.down })
    }
  }

  travel(edit flake, snow, seconds)
  snow.move(id, flake)
}

// When another has settled in its cell, a flake climbs on top, or squeezes out from under a ledge.
fn way_out(snow: Snow, cell: Cell, bed: Side, edit dice: Dice) -> Cell {
  above = cell.next(bed.opposite())
  if snow.terrain.is_water(above) { return above }
  cell.next(dice.pick([bed.clockwise(), bed.clockwise().opposite()]))
}

// A flake's lean wanders, and the rougher the water is, the faster it skims.
fn swim(edit flake: Flake, water: Water, pull: Pull, seconds: F64, edit dice: Dice) {
  tumble = Vector { x: dice.amount(-2.0, 2.0), y: dice.amount(-2.0, 2.0) }
  flake.lean = flake.lean * (1.0 - 0.7 * seconds) + tumble * seconds.sqrt()
  current = water.current_at(flake.position())
  skim = flake.lean * (4.0 + 0.06 * current.length() + 85.0 * water.churn)
  flake.velocity = flake.velocity_after(seconds, current + skim, pull)
}

// Goes a cell at a time, so that even the fastest flake can't jump a wall.
fn travel(edit flake: Flake, snow: Snow, seconds: F64) {
  flake.offset += flake.velocity * seconds
  while flake.offset.x.abs() > 0.5 or flake.offset.y.abs() > 0.5 {
    side = Side.nearest(flake.offset)
    (step, next) = (side.vector(), flake.cell.next(side))
    if snow.is_solid(next) {
      flake.offset -= step * (flake.offset.along(step) - 0.45)
      flake.velocity -= step * flake.velocity.along(step)

      // It glances off, or the flakes would collect along the walls.
      flake.lean -= step * (2.0 * max(flake.lean.along(step), 0.0))
    } else {
      flake.offset -= step
      flake.cell = next
    }
  }
}

// The side that a flake slides off to, or none if it can lie where it is.
fn way_down(snow: Snow, flake: Flake, bed: Side, down: Vector) -> Side? {
  // On a peak, it goes on the way that it was going.
  across = bed.clockwise()
  onward = if flake.velocity.along(across.vector()) > 0.0 { across } else { across.opposite() }
  back = onward.opposite()
  onward_slope = slope(snow, flake.cell, onward, bed, down)
  back_slope = slope(snow, flake.cell, back, bed, down)
  if max(onward_slope, back_slope) <= grip(snow, flake, bed) { return none }
  if onward_slope >= back_slope { onward } else { back }
}

// The sine of the slope from a cell to the nearest drop on one side, or 0 if there's no drop.
fn slope(snow: Snow, from: Cell, side: Side, bed: Side, down: Vector) -> F64 {
  var cell = from
  for distance in 1..=furthest_slide {
    cell = cell.next(side)
    if snow.is_solid(cell) { break }
    if not snow.is_solid(cell.next(bed)) {
      path = side.vector() * F64(distance) + bed.vector()
      return path.along(down) / path.length()
    }
  }

  0.0
}

// The sine of the steepest slope that a flake stays on. Snow that's been tipped onto the glass lies
// flatter than a drift does, so that it pools in the crown.
fn grip(snow: Snow, flake: Flake, bed: Side) -> F64 {
  match snow.terrain.surface(flake.cell.next(bed)) {
    // The flake has landed on other snow.
    :water => if bed == :south { 0.2 + 0.32 * flake.weight } else { 0.08 }
    :firm if bed == :south => 0.75
    :rough if bed == :south => 1.0
    else => 0.0
  }
}

// Nothing settles on the underside of a ledge, so a city that's turned over keeps none of its snow.
fn is_overhang(snow: Snow, below: Cell, bed: Side) -> Bool {
  bed == :north and below.is_in_glass() and not snow.terrain.is_water(below)
}
