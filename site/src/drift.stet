// How a drifting flake moves through the water, slides down slopes and comes to rest.
import ./dice { Dice }
import ./flake { Flake, Pull, Rest, is_current_strong }
import ./grid { Cell, Side }
import ./snow { Snow, keeps_settled_flakes }
import ./terrain { Terrain }
import ./vector { Vector }
import ./water { Water }

const sliding_speed = 26.0

// A flake that has landed looks this many cells to each side for a way down.
const furthest_slide = 24

// Moves one flake on by a moment, unless it has settled.
pub fn drift(edit snow: Snow, id: Size, water: Water, pull: Pull, seconds: F64, edit dice: Dice) {
  require id < snow.flakes.size
  claim keeps_settled_flakes(old snow, snow)

  if snow.flakes[id].is_settled() { return }
  var flake = copy snow.flakes[id]
  bed = Side.nearest(pull.down)
  if snow.has_settled_flake(flake.cell) {
    dig_out(edit flake, snow.terrain, bed)
    return snow.move(id, flake)
  }

  swim(edit flake, water, pull, seconds, edit dice)
  if snow.is_solid(flake.cell.next(bed)) {
    if is_current_strong(flake, bed, water) {
      // A current that scours the snow makes it hop, up into the faster water.
      flake.velocity -= bed.vector() * dice.amount(20.0, 110.0)
    } else if way_down(snow, flake, bed, pull.down) is some(side) {
      way = side.vector()
      flake.velocity += way * max(sliding_speed - flake.velocity.along(way), 0.0)
    } else if not is_under_ledge(snow, flake.cell, bed)
        and not is_by_falling_drift(snow, flake.cell, bed) {
      return snow.settle(id, Rest { bed, down: pull.down })
    }
  }

  travel(edit flake, snow, seconds)
  snow.move(id, flake)
}

// When another has settled in its cell, a flake climbs on top. If there's a wall above, it squeezes
// along that, ducks under whatever is in the way, and turns back if it can't.
fn dig_out(edit flake: Flake, terrain: Terrain, bed: Side) {
  onward = way_along(bed, flake.velocity)
  way = if terrain.is_water(flake.cell.next(bed.opposite())) { bed.opposite() } else { onward }
  var cell = flake.cell
  while terrain.is_water(cell) and not terrain.is_water(cell.next(way)) { cell = cell.next(bed) }
  if terrain.is_water(cell) {
    flake.cell = cell.next(way)
  } else {
    flake.velocity = onward.opposite().vector()
  }
}

// Of the two ways along a bed, this is the one that a flake is already going.
fn way_along(bed: Side, velocity: Vector) -> Side {
  side = bed.clockwise()
  if velocity.along(side.vector()) > 0.0 { side } else { side.opposite() }
}

// A flake's lean wanders, and the rougher the water is, the faster it skims.
fn swim(edit flake: Flake, water: Water, pull: Pull, seconds: F64, edit dice: Dice) {
  tumble = Vector { x: dice.amount(-2.0, 2.0), y: dice.amount(-2.0, 2.0) }
  flake.lean = flake.lean * (1.0 - 0.7 * seconds) + tumble * seconds.sqrt()
  current = water.current_at(flake.position())
  skim = flake.lean * (4.0 + 0.06 * current.length() + 85.0 * water.churn)
  flake.velocity = flake.velocity_after(seconds, current + skim, pull)
}

// Goes a cell at a time, so that even the fastest flake can't jump a wall.
fn travel(edit flake: Flake, snow: Snow, seconds: F64) {
  flake.offset += flake.velocity * seconds
  while flake.offset.x.abs() > 0.5 or flake.offset.y.abs() > 0.5 {
    side = Side.nearest(flake.offset)
    (step, next) = (side.vector(), flake.cell.next(side))
    if snow.is_solid(next) {
      flake.offset -= step * (flake.offset.along(step) - 0.45)
      flake.velocity -= step * flake.velocity.along(step)

      // It glances off, or the flakes would collect along the walls.
      flake.lean -= step * (2.0 * max(flake.lean.along(step), 0.0))
    } else {
      flake.offset -= step
      flake.cell = next
    }
  }
}

// The side that a flake slides off to, or none if it can lie where it is.
fn way_down(snow: Snow, flake: Flake, bed: Side, gravity: Vector) -> Side? {
  // Under a ledge it makes for the edge, even if that's a little uphill.
  down = if is_under_ledge(snow, flake.cell, bed) { bed.vector() } else { gravity }

  onward = way_along(bed, flake.velocity)
  back = onward.opposite()
  onward_slope = slope(snow, flake.cell, onward, bed, down)
  back_slope = slope(snow, flake.cell, back, bed, down)
  steepest_held = grip(snow, flake, bed)
  if max(onward_slope, back_slope) > steepest_held {
    return if onward_slope >= back_slope { onward } else { back }
  }

  // With no drop near, the bed itself may be tilted enough.
  [onward, back].first_where(side => {
    side.vector().along(down) > steepest_held and not snow.is_solid(flake.cell.next(side))
  })
}

// The sine of the slope from a cell to the nearest drop on one side, or 0 if there's no drop.
fn slope(snow: Snow, from: Cell, side: Side, bed: Side, down: Vector) -> F64 {
  var cell = from
  for distance in 1..=furthest_slide {
    cell = cell.next(side)
    if snow.is_solid(cell) { break }
    if not snow.is_solid(cell.next(bed)) {
      path = side.vector() * F64(distance) + bed.vector()
      return path.along(down) / path.length()
    }
  }

  0.0
}

// The sine of the steepest slope that a flake stays on. Snow that's been tipped onto the glass lies
// flatter than a drift does, so that it pools in the crown.
fn grip(snow: Snow, flake: Flake, bed: Side) -> F64 {
  match snow.terrain.surface(flake.cell.next(bed)) {
    // The flake has landed on other snow.
    :water => if bed == :south { 0.2 + 0.32 * flake.weight } else { 0.08 }
    :firm if bed == :south => 0.75
    :rough if bed == :south => 1.0
    else => 0.01
  }
}

// Nothing settles on the underside of a ledge, so a city that's turned over keeps none of its snow.
fn is_under_ledge(snow: Snow, cell: Cell, bed: Side) -> Bool {
  bed == :north and cell.next(bed).is_in_glass() and not snow.terrain.is_water(cell.next(bed))
}

// A drift that lies another way is about to fall. A flake that settled against it could pin it.
fn is_by_falling_drift(snow: Snow, cell: Cell, bed: Side) -> Bool {
  Side.all.any(side => (snow.bed_at(cell.next(side)) else bed) != bed)
}
