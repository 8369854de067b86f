// Carries a globe's snow to the city of another name, and disturbs as little of it as it can.
import ./city { City }
import ./flake { Flake }
import ./globe { Globe }
import ./grid { Cell, Coordinate, Side }
import ./part { Part }
import ./slopes { is_under_ledge }
import ./snow { Snow }
import ./terrain { Terrain, is_clear }

pub fn rehoused(globe: Globe, name: Str) -> Globe {
  spec parts = City(name).parts
  claim identical(result.city, City(name)) and identical(result.tilt, globe.tilt)

  // A flake is as it was, or adrift in the same place, or else it was in a building.
  claim every id in 0..4000 {
    (was, now) = (globe.snow.flakes[id], result.snow.flakes[id])
    if is_clear(was.cell, parts) {
      identical(now, was) or identical(now, Flake { ..was, rest: none })
    } else {
      identical(now.weight, was.weight)
        and now.rest is none
        and is_nearest(now.cell, was.cell, parts)
    }
  }

  // None comes loose that has a street, a building, the glass or a settled flake to lie on.
  claim every id in 0..4000 {
    was = globe.snow.flakes[id]
    if was.rest is some(rest)
        and is_clear(was.cell, parts)
        and has_bed(was.cell, rest.bed, result) {
      identical(result.snow.flakes[id], was)
    }
  }

  terrain = Terrain(City(name).parts)
  flakes = globe.snow.flakes.map(flake => carried(flake, globe.snow, terrain))
  moved =
    Globe.of(name, flakes, globe.tilt) else panic("a flake stays settled only where it can lie")
  prove every flake in moved.snow.flakes {
    if flake.rest is some(rest) {
      globe.snow.bed_at(flake.cell) == rest.bed
        and reaches_a_bed(flake.cell, rest.bed, globe.snow, terrain)
    }
  }

  moved
}

// `snow` is still in the old city, and `terrain` is the new one's.
fn carried(flake: Flake, snow: Snow, terrain: Terrain) -> Flake {
  if not terrain.is_water(flake.cell) {
    return Flake { cell: nearest_water(flake.cell, terrain), weight: flake.weight }
  }

  if flake.rest is some(rest) and not is_held_up(flake.cell, rest.bed, snow, terrain) {
    return Flake { ..flake, rest: none }
  }

  flake
}

// Follows a drift down from one of its flakes, to see if it comes to something that it can lie on.
fn is_held_up(top: Cell, bed: Side, snow: Snow, terrain: Terrain) -> Bool {
  claim result == reaches_a_bed(top, bed, snow, terrain)

  var cell = top
  while terrain.is_water(cell.next(bed)) {
    invariant reaches_a_bed(cell, bed, snow, terrain) == reaches_a_bed(top, bed, snow, terrain)

    cell = cell.next(bed)
    if snow.bed_at(cell) != bed { return false }
  }

  not is_under_ledge(terrain, cell, bed)
}

// Of two cells that are as many steps away, it takes the higher.
fn nearest_water(from: Cell, terrain: Terrain) -> Cell {
  claim is_nearest(result, from, terrain.parts)

  for steps in 0..2 * grid.width {
    invariant every cell: Cell {
      if terrain.is_water(cell) { steps_between(from, cell) >= steps }
    }

    for down in -steps..=steps {
      invariant every cell: Cell {
        if terrain.is_water(cell) and cell.row < from.row + down {
          steps_between(from, cell) > steps
        }
      }

      across = steps - down.abs()
      if water_at(from.column - across, from.row + down, terrain) is some(cell) { return cell }
      if water_at(from.column + across, from.row + down, terrain) is some(cell) { return cell }
    }
  }

  panic("every city has a sky")
}

fn water_at(column: Int, row: Int, terrain: Terrain) -> Cell? {
  cell = Cell { column: try Coordinate.of(column), row: try Coordinate.of(row) }
  if terrain.is_water(cell) { cell } else { none }
}

// Only the glass holds snow that lies toward the crown.
spec fn has_bed(cell: Cell, bed: Side, globe: Globe) -> Bool {
  below = cell.next(bed)
  if is_clear(below, globe.city.parts) {
    any other in globe.snow.flakes { other.cell == below and other.rest?.bed == bed }
  } else {
    bed != :north or not below.is_in_glass()
  }
}

spec fn reaches_a_bed(cell: Cell, bed: Side, snow: Snow, terrain: Terrain) -> Bool {
  decreases grid.width - cell.column * bed.across - cell.row * bed.down

  below = cell.next(bed)
  if not terrain.is_water(below) { return not is_under_ledge(terrain, cell, bed) }
  snow.bed_at(below) == bed and reaches_a_bed(below, bed, snow, terrain)
}

spec fn is_nearest(water: Cell, from: Cell, parts: [Part]) -> Bool {
  is_clear(water, parts) and every other: Cell {
    if is_clear(other, parts) { steps_between(from, water) <= steps_between(from, other) }
  }
}

spec fn steps_between(first: Cell, second: Cell) -> Int {
  (first.column - second.column).abs() + (first.row - second.row).abs()
}
