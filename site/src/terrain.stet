// A map of the cells that are open water, and of what the others are like to land on.
import ./grid { Cell, Side, cell_count, ground_row }
import ./part { Part }

pub type Surface = water | slick | firm | rough

pub type Terrain { pub readonly parts: List<Part>, surfaces: List<Surface> }
  claim @surfaces.size == cell_count
  claim every cell: Cell {
    (@surfaces[cell.index()] == :water) == is_clear(cell, @parts)
  }

// This is where a flake may be: inside the glass, above the ground and in no building.
pub spec fn is_clear(cell: Cell, parts: [Part]) -> Bool {
  cell.is_in_glass() and cell.row < ground_row and every part in parts { not part.covers(cell) }
}

pub fn Terrain.new(parts: [Part]) -> Terrain {
  claim result.parts == parts

  var surfaces = List.filled_by(cell_count, index => {
    bare_surface(Cell { column: index % grid.width, row: index / grid.width })
  })

  for part in parts { stamp(edit surfaces, part) }

  Terrain { parts, surfaces }
}

pub fn Terrain.surface(self, cell: Cell) -> Surface { @surfaces[cell.index()] }
pub fn Terrain.is_water(self, cell: Cell) -> Bool { @surface(cell) == :water }

pub fn Terrain.first_wall(self, from: Cell, toward: Side) -> Cell {
  var cell = from
  while @is_water(cell) { cell = cell.next(toward) }
  cell
}

fn bare_surface(cell: Cell) -> Surface {
  if not cell.is_in_glass() { :slick } else if cell.row >= ground_row { :firm } else { :water }
}

fn surface_of(part: Part) -> Surface {
  if part.is_rounded() {
    :slick
  } else if part.material is :tile | :needles {
    :rough
  } else {
    :firm
  }
}

fn stamp(edit surfaces: List<Surface>, part: Part) {
  proved require surfaces.size == cell_count
  claim surfaces.size == cell_count
  claim every cell: Cell {
    surfaces[cell.index()]
      == if part.covers(cell) { surface_of(part) } else { (old surfaces)[cell.index()] }
  }

  for row in max(part.top, 0)..min(part.top + part.height, grid.width) {
    for column in 0..grid.width {
      cell = Cell { column, row }
      if part.covers(cell) { surfaces[cell.index()] = surface_of(part) }
    }
  }
}
