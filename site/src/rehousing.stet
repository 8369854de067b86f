// Carries a globe's snow to the city of another name, and disturbs as little of it as it can.
import ./city { City }
import ./flake { Flake }
import ./globe { Globe }
import ./grid { Cell, Coordinate, Side }
import ./slopes { is_under_ledge }
import ./snow { Snow }
import ./terrain { Terrain }

pub fn rehoused(globe: Globe, name: Str) -> Globe {
  terrain = Terrain(City(name).parts)
  flakes = globe.snow.flakes.map(flake => carried(flake, globe.snow, terrain))
  Globe.of(name, flakes, globe.tilt) else panic("a flake stays settled only where it can lie")
}

// `snow` is still in the old city, and `terrain` is the new one's.
fn carried(flake: Flake, snow: Snow, terrain: Terrain) -> Flake {
  if not terrain.is_water(flake.cell) {
    return Flake { cell: nearest_water(flake.cell, terrain), weight: flake.weight }
  }

  if flake.rest is some(rest) and not is_held_up(flake.cell, rest.bed, snow, terrain) {
    return Flake { ..flake, rest: none }
  }

  flake
}

// Follows a drift down from one of its flakes, to see if it comes to something that it can lie on.
fn is_held_up(top: Cell, bed: Side, snow: Snow, terrain: Terrain) -> Bool {
  var cell = top
  while terrain.is_water(cell.next(bed)) {
    cell = cell.next(bed)
    if snow.bed_at(cell) != bed { return false }
  }

  not is_under_ledge(terrain, cell, bed)
}

// Of two cells that are as many steps away, it takes the higher.
fn nearest_water(from: Cell, terrain: Terrain) -> Cell {
  for steps in 0..2 * grid.width {
    for down in -steps..=steps {
      across = steps - down.abs()
      if water_at(from.column - across, from.row + down, terrain) is some(cell) { return cell }
      if water_at(from.column + across, from.row + down, terrain) is some(cell) { return cell }
    }
  }

  panic("every city has a sky")
}

fn water_at(column: Int, row: Int, terrain: Terrain) -> Cell? {
  cell = Cell { column: try Coordinate.of(column), row: try Coordinate.of(row) }
  if terrain.is_water(cell) { cell } else { none }
}
