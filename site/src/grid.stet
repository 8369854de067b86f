// The inside of the globe is a grid of cells, each the size of one flake. The grid is fixed to the
// city, so when the globe turns, it's gravity that moves. All lengths are measured in cells.
import json { Json }
import ./vector { Vector }

pub const middle = 240
pub const width = 2 * middle + 1
pub const cell_count = width * width
pub const glass_radius = 236

// This is the first row that's under the streets.
pub const ground_row = 366

pub const center = Vector { x: F64(middle), y: F64(middle) }

pub type Coordinate = Int where 0 <= it < width
pub data Cell { column: Coordinate, row: Coordinate }

// These are the city's own directions, so south is toward the streets however the globe is held.
pub table Side | across: Int | down: Int {
  north        | 0           | -1
  east         | 1           | 0
  south        | 0           | 1
  west         | -1          | 0
}

pub Side is Json

pub fn Side.clockwise(self) -> Side {
  match self {
    :north => :east
    :east => :south
    :south => :west
    :west => :north
  }
}

pub fn Side.opposite(self) -> Side { @clockwise().clockwise() }
pub fn Side.vector(self) -> Vector { Vector { x: F64(@across), y: F64(@down) } }

pub fn Side.nearest(direction: Vector) -> Side {
  if direction.x.abs() > direction.y.abs() {
    if direction.x > 0.0 { :east } else { :west }
  } else {
    if direction.y < 0.0 { :north } else { :south }
  }
}

pub fn Cell.index(self) -> Int { @row * width + @column }
pub fn Cell.position(self) -> Vector { Vector { x: F64(@column), y: F64(@row) } }

// A cell on the edge of the grid, which is well outside the glass, is its own neighbor.
pub fn Cell.next(self, side: Side) -> Cell {
  Cell {
    column: (@column + side.across).clamp(0, width - 1),
    row: (@row + side.down).clamp(0, width - 1),
  }
}

pub fn Cell.is_in_glass(self) -> Bool {
  (across, down) = (@column - middle, @row - middle)
  across * across + down * down < glass_radius * glass_radius
}
