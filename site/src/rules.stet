// When a flake may lift, and where it may go. The claims are stated in these terms. They're written
// from README.md, and on purpose they have their own copy of each limit.
import ./flake { Flake, Rest }
import ./grid { Cell, Coordinate, Side }
import ./part { Part }
import ./terrain { is_clear }
import ./vector { Vector }
import ./water { Water }

// `down` is the way that gravity points now.
pub spec fn may_lift(flake: Flake, flakes: [Flake], water: Water, down: Vector) -> Bool {
  rest = flake.rest else return false
  not lies_under_another(flake, rest.bed, flakes)
    and (speed_over(flake, rest.bed, water) > 20.0 * (1.0 + flake.weight)
      or has_turned_enough(rest, down)
      or has_tipped_45_degrees(rest.bed, down))
}

spec fn lies_under_another(flake: Flake, bed: Side, flakes: [Flake]) -> Bool {
  any other in flakes {
    other.rest is not none
      and other.cell.column == flake.cell.column - bed.across
      and other.cell.row == flake.cell.row - bed.down
  }
}

// How fast the water is going, seven cells above a flake.
spec fn speed_over(flake: Flake, bed: Side, water: Water) -> F64 {
  current = water.current_at(Vector {
    x: F64(flake.cell.column) - F64(bed.across) * 7.0,
    y: F64(flake.cell.row) - F64(bed.down) * 7.0,
  })

  (current.x * current.x + current.y * current.y).sqrt()
}

// These are the cosines of 5 degrees, for a flake that lies toward the crown, and of 25.
spec fn has_turned_enough(rest: Rest, down: Vector) -> Bool {
  rest.down.x * down.x + rest.down.y * down.y < if rest.bed == :north { 0.9962 } else { 0.9063 }
}

// At exactly 45 degrees, a floor or a ceiling holds its snow and a wall doesn't.
spec fn has_tipped_45_degrees(bed: Side, down: Vector) -> Bool {
  is_sideways = down.x.abs() > down.y.abs()
  match bed {
    :south => is_sideways or down.y < 0.0
    :north => is_sideways or not (down.y < 0.0)
    :east => not is_sideways or not (down.x > 0.0)
    :west => not is_sideways or down.x > 0.0
  }
}

// It's the same flake, and it hasn't gone through a wall.
pub spec fn may_become(before: Flake, after: Flake, parts: [Part]) -> Bool {
  identical(after.weight, before.weight) and has_direct_way(before.cell, after.cell, parts)
}

// Open water leads from one cell to the other, side by side, with each cell nearer than the last.
// Just any way wouldn't do, since there's one around every wall.
pub spec fn has_direct_way(from: Cell, to: Cell, parts: [Part]) -> Bool {
  decreases (to.column - from.column).abs() + (to.row - from.row).abs()

  if not is_clear(to, parts) { return false }
  from == to
    or (to.column > from.column
      and has_direct_way(from, Cell { ..to, column: to.column - 1 }, parts))
    or (to.column < from.column
      and has_direct_way(from, Cell { ..to, column: to.column + 1 }, parts))
    or (to.row > from.row and has_direct_way(from, Cell { ..to, row: to.row - 1 }, parts))
    or (to.row < from.row and has_direct_way(from, Cell { ..to, row: to.row + 1 }, parts))
}

pub proof fn no_way_crosses_a_wall(from: Cell, to: Cell, parts: [Part], wall: Coordinate) {
  require min(from.column, to.column) <= wall <= max(from.column, to.column)
  require every row in min(from.row, to.row)..=max(from.row, to.row) {
    not is_clear(Cell { column: wall, row }, parts)
  }

  claim not has_direct_way(from, to, parts)
  decreases (to.column - from.column).abs() + (to.row - from.row).abs()

  if to.column == wall { return }
  no_way_crosses_a_wall(
    from,
    Cell { ..to, column: to.column - (to.column - from.column).sign() },
    parts,
    wall,
  )
  if to.row != from.row {
    no_way_crosses_a_wall(
      from,
      Cell { ..to, row: to.row - (to.row - from.row).sign() },
      parts,
      wall,
    )
  }
}
