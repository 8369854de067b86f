// One flake, and the forces on it.
import ./grid { Cell, Side }
import ./vector { Vector }
import ./water { Water }

// A settled flake holds on until the globe has tilted by 25 degrees, and this is that angle's
// cosine.
const least_level = 0.9063

// In an overturned globe it holds on for only 5 degrees, so the snow follows the lowest part of the
// glass all the way to the crown.
const least_level_overturned = 0.9962

// The lightest flake holds on until the current is this fast, and the heaviest until it's twice
// that.
pub const lifting_current = 20.0

// The water is still at a wall, so a flake feels the current this far above its bed.
const feeling_height = 7.0

// `bed` is the side that a settled flake lies on, and `down` is the way that gravity then pointed.
pub data Rest { bed: Side, down: Vector }

pub data Flake {
  cell: Cell,
  // This goes from 0 for the lightest flake to 1 for the heaviest.
  weight: F64,
  // Where it is within its cell, up to half a cell from the middle.
  offset: Vector = Vector {},
  velocity: Vector = Vector {},
  // A flake is flat, so it skims through the water the way that it's leaning.
  lean: Vector = Vector {},
  rest: Rest? = none,
}

// What the flakes feel of the hand that holds the globe. `down` has a length of 1, and `jolt` is
// the globe's acceleration.
pub data Pull {
  down: Vector = Vector { y: 1.0 },
  jolt: Vector = Vector {},
  is_turning: Bool = false,
}

pub fn Flake.is_settled(self) -> Bool { @rest is not none }
pub fn Flake.position(self) -> Vector { @cell.position() + @offset }

// A bed that has tipped past 45 degrees is too steep as well, however lately the flake settled.
pub fn is_tilt_strong(rest: Rest, down: Vector) -> Bool {
  least = if rest.bed == :north { least_level_overturned } else { least_level }
  rest.down.along(down) < least or Side.nearest(down) != rest.bed
}

pub fn is_current_strong(flake: Flake, bed: Side, water: Water) -> Bool {
  current = water.current_at(flake.cell.position() - bed.vector() * feeling_height)
  current.length() > lifting_current * (1.0 + flake.weight)
}

// A light flake soon takes on the water's velocity. A heavy one takes longer, sinks faster, and is
// left behind when the globe is jolted.
pub fn Flake.velocity_after(self, seconds: F64, current: Vector, pull: Pull) -> Vector {
  sinking = pull.down * (16.0 + 16.0 * @weight)
  drag = (current + sinking - @velocity) / (0.04 + 0.12 * @weight * @weight)
  throw = pull.jolt * (-0.5 * @weight * @weight)
  @velocity + (drag + throw) * seconds
}
