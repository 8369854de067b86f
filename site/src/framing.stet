// Where the globe goes on a canvas of any size.
import ./vector { Vector }

// The base sticks out further than the glass, so the globe turns about a point that's this many
// cells from the glass's center, toward the base.
const pivot_drop = 28.0

// This many cells, across and down, is enough to shake and turn the globe in.
const room_needed = 640.0

// `scale` is in pixels for each cell.
pub data Framing { pivot: Vector, scale: F64 }

pub fn Framing.new(width: F64, height: F64) -> Framing {
  Framing { pivot: Vector { x: width, y: height } / 2.0, scale: min(width, height) / room_needed }
}

// The pixel at the center of the glass, for a globe that's been moved and turned.
pub fn Framing.center(self, shift: Vector, angle: F64) -> Vector {
  @pivot + (shift - Vector { y: pivot_drop }.turned(angle)) * @scale
}

expect Framing(1000.0, 1280.0 / 4.0).center(Vector { x: 10.0 }, 0.0)
  == Vector { x: 505.0, y: 146.0 }
