// How a drifting flake moves through the water, slides down slopes and comes to rest.
import ./dice { Dice }
import ./flake { Flake, Pull, Rest, is_current_strong }
import ./grid { Cell, Side }
import ./rules { has_direct_way, may_become }
import ./slopes { is_safe_to_settle, way_along, way_down }
import ./snow { Snow, keeps_settled_flakes }
import ./terrain { Terrain }
import ./vector { Vector }
import ./water { Water }

const sliding_speed = 26.0

// Moves one flake on by a moment, unless it has settled.
pub fn drift(edit snow: Snow, id: Size, water: Water, pull: Pull, seconds: F64, edit dice: Dice) {
  require id < snow.flakes.size
  claim keeps_settled_flakes(old snow, snow)
  claim may_become((old snow).flakes[id], snow.flakes[id], snow.terrain.parts)
  claim every other in 0..snow.flakes.size {
    other == id or identical(snow.flakes[other], (old snow).flakes[other])
  }

  claim if (old snow).flakes[id].rest is none and snow.flakes[id].rest is some(rest) {
    identical(rest.down, pull.down)
  }

  if snow.flakes[id].is_settled() { return }
  var flake = copy snow.flakes[id]
  bed = Side.nearest(pull.down)
  if snow.has_settled_flake(flake.cell) {
    dig_out(edit flake, snow.terrain, bed)
    return snow.move(id, flake)
  }

  swim(edit flake, water, pull, seconds, edit dice)
  if snow.is_solid(flake.cell.next(bed)) {
    if is_current_strong(flake, bed, water) {
      // A current that scours the snow makes it hop, up into the faster water.
      flake.velocity -= bed.vector() * dice.amount(20.0, 110.0)
    } else if way_down(snow, flake, bed, pull.down) is some(side) {
      way = side.vector()
      flake.velocity += way * max(sliding_speed - flake.velocity.along(way), 0.0)
    } else if is_safe_to_settle(snow, flake.cell, bed, pull) {
      return snow.settle(id, Rest { bed, down: pull.down })
    }
  }

  travel(edit flake, snow, seconds)
  snow.move(id, flake)
}

// When another has settled in its cell, a flake climbs on top. If there's a wall above, it squeezes
// along that, ducks under whatever is in the way, and turns back if it can't.
fn dig_out(edit flake: Flake, terrain: Terrain, bed: Side) {
  proved require terrain.is_water(flake.cell)
  claim may_become(old flake, flake, terrain.parts)

  onward = way_along(bed, flake.velocity)
  way = if terrain.is_water(flake.cell.next(bed.opposite())) { bed.opposite() } else { onward }
  var cell = flake.cell
  while terrain.is_water(cell) and not terrain.is_water(cell.next(way)) {
    invariant if terrain.is_water(cell) { has_direct_way(flake.cell, cell, terrain.parts) }
    invariant headway(flake.cell, cell, bed) >= 0 and headway(flake.cell, cell, way) == 0
    invariant if way == bed.opposite() { cell == flake.cell }

    cell = cell.next(bed)
  }

  if terrain.is_water(cell) {
    flake.cell = cell.next(way)
  } else {
    flake.velocity = onward.opposite().vector()
  }
}

// A flake's lean wanders, and the rougher the water is, the faster it skims.
fn swim(edit flake: Flake, water: Water, pull: Pull, seconds: F64, edit dice: Dice) {
  tumble = Vector { x: dice.amount(-2.0, 2.0), y: dice.amount(-2.0, 2.0) }
  flake.lean = flake.lean * (1.0 - 0.7 * seconds) + tumble * seconds.sqrt()
  current = water.current_at(flake.position())
  skim = flake.lean * (4.0 + 0.06 * current.length() + 85.0 * water.churn)
  flake.velocity = flake.velocity_after(seconds, current + skim, pull)
}

// Goes a cell at a time, so that even the fastest flake can't jump a wall.
fn travel(edit flake: Flake, snow: Snow, seconds: F64) {
  proved require snow.terrain.is_water(flake.cell)
  claim may_become(old flake, flake, snow.terrain.parts)

  spec start = flake.cell
  flake.offset += flake.velocity * seconds
  horizontal = if flake.offset.x > 0.0 { Side.east } else { Side.west }
  vertical = if flake.offset.y < 0.0 { Side.north } else { Side.south }
  while flake.offset.x.abs() > 0.5 or flake.offset.y.abs() > 0.5 {
    invariant has_direct_way(start, flake.cell, snow.terrain.parts)
    invariant headway(start, flake.cell, horizontal) >= 0
      and headway(start, flake.cell, vertical) >= 0

    side = if flake.offset.x.abs() > flake.offset.y.abs() { horizontal } else { vertical }
    (step, next) = (side.vector(), flake.cell.next(side))
    if snow.is_solid(next) {
      flake.offset -= step * (flake.offset.along(step) - 0.45)
      flake.velocity -= step * flake.velocity.along(step)

      // It glances off, or the flakes would collect along the walls.
      flake.lean -= step * (2.0 * max(flake.lean.along(step), 0.0))
    } else {
      flake.offset -= step
      flake.cell = next
    }
  }
}

spec fn headway(from: Cell, to: Cell, toward: Side) -> Int {
  (to.column - from.column) * toward.across + (to.row - from.row) * toward.down
}
