// Whether a flake that has landed stays or slides. This is what gives the drifts their shapes.
import ./flake { Flake, Pull }
import ./grid { Cell, Side }
import ./snow { Snow }
import ./terrain { Terrain }
import ./vector { Vector }

// A flake that has landed looks this many cells to each side for a way down.
const furthest_slide = 24

// At any lean, a drop of this many cells is too steep for a drift.
const deepest_drop = 8

// This is the grip of the glass and the domes.
const least_grip = 0.01

// Of the two ways along a bed, this is the one that a flake is already going.
pub fn way_along(bed: Side, velocity: Vector) -> Side {
  side = bed.clockwise()
  if velocity.along(side.vector()) > 0.0 { side } else { side.opposite() }
}

// The side that a flake slides off to, or none if it can lie where it is.
pub fn way_down(snow: Snow, flake: Flake, bed: Side, gravity: Vector) -> Side? {
  // Under a ledge it makes for the edge, even if that's a little uphill.
  down = if is_under_ledge(snow.terrain, flake.cell, bed) { bed.vector() } else { gravity }

  onward = way_along(bed, flake.velocity)
  back = onward.opposite()
  onward_slope = slope(snow, flake, onward, bed, down)
  back_slope = slope(snow, flake, back, bed, down)
  steepest_held = grip(snow, flake.cell, bed, flake.weight)
  if max(onward_slope, back_slope) > steepest_held {
    return if onward_slope >= back_slope { onward } else { back }
  }

  // With no drop near, the bed itself may be tilted enough.
  [onward, back].first_where(side => {
    side.vector().along(down) > steepest_held and not snow.is_solid(flake.cell.next(side))
  })
}

// The sine of the slope from a flake to the nearest drop on one side, or 0 if there's no drop.
// One that's uphill doesn't count if the flake would stop short of it, and so slide back for ever.
fn slope(snow: Snow, flake: Flake, side: Side, bed: Side, down: Vector) -> F64 {
  is_uphill = side.vector().along(down) < -least_grip
  var cell = flake.cell, firmest = 0.0
  for distance in 1..=furthest_slide {
    cell = cell.next(side)
    if snow.is_solid(cell) { break }
    if not snow.is_solid(cell.next(bed)) {
      // On the uphill side one step down is nearly level, so it could hide a cliff.
      depth = if is_uphill and distance == 1 { depth_of_drop(snow, cell, bed) } else { 1 }
      path = side.vector() * F64(distance) + bed.vector() * F64(depth)
      sine = path.along(down) / path.length()
      return if sine > firmest { sine } else { 0.0 }
    }

    if is_uphill { firmest = max(firmest, grip(snow, cell, bed, flake.weight)) }
  }

  0.0
}

fn depth_of_drop(snow: Snow, brink: Cell, bed: Side) -> Int {
  var cell = brink
  for depth in 0..deepest_drop {
    cell = cell.next(bed)
    if snow.is_solid(cell) { return depth }
  }

  deepest_drop
}

// The sine of the steepest slope that a flake stays on. Snow that's been tipped onto the glass lies
// flatter than a drift does, so that it pools in the crown.
fn grip(snow: Snow, cell: Cell, bed: Side, weight: F64) -> F64 {
  match snow.terrain.surface(cell.next(bed)) {
    // The flake has landed on other snow.
    :water => if bed == :south { 0.2 + 0.32 * weight } else { 0.08 }
    :firm if bed == :south => 0.75
    :rough if bed == :south => 1.0
    else => least_grip
  }
}

pub fn is_safe_to_settle(snow: Snow, cell: Cell, bed: Side, pull: Pull) -> Bool {
  // A pool that's on its way to the crown would leave the flake stuck on the side of the glass.
  if bed == :north and pull.is_turning { return false }
  not is_under_ledge(snow.terrain, cell, bed) and not is_by_falling_drift(snow, cell, bed)
}

// Nothing settles on the underside of a ledge, so a city that's turned over keeps none of its snow.
pub fn is_under_ledge(terrain: Terrain, cell: Cell, bed: Side) -> Bool {
  bed == :north and cell.next(bed).is_in_glass() and not terrain.is_water(cell.next(bed))
}

// A drift that lies another way is about to fall. A flake that settled against it could pin it.
fn is_by_falling_drift(snow: Snow, cell: Cell, bed: Side) -> Bool {
  Side.all.any(side => (snow.bed_at(cell.next(side)) else bed) != bed)
}
