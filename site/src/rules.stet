// What the claims mean by "may lift". This is written from README.md, and on purpose it has its own
// copy of each limit. All that it asks of the code it judges is the current at a place.
import ./flake { Flake, Rest }
import ./grid { Side }
import ./vector { Vector }
import ./water { Water }

// `down` is the way that gravity points now.
pub spec fn may_lift(flake: Flake, flakes: [Flake], water: Water, down: Vector) -> Bool {
  rest = flake.rest else return false
  not lies_under_another(flake, rest.bed, flakes)
    and (speed_over(flake, rest.bed, water) > 20.0 * (1.0 + flake.weight)
      or has_turned_25_degrees(rest, down)
      or has_tipped_45_degrees(rest.bed, down))
}

spec fn lies_under_another(flake: Flake, bed: Side, flakes: [Flake]) -> Bool {
  any other in flakes {
    other.rest is not none
      and other.cell.column == flake.cell.column - bed.across
      and other.cell.row == flake.cell.row - bed.down
  }
}

// How fast the water is going, seven cells above a flake.
spec fn speed_over(flake: Flake, bed: Side, water: Water) -> F64 {
  current = water.current_at(Vector {
    x: F64(flake.cell.column) - F64(bed.across) * 7.0,
    y: F64(flake.cell.row) - F64(bed.down) * 7.0,
  })

  (current.x * current.x + current.y * current.y).sqrt()
}

// The cosine of 25 degrees is 0.9063.
spec fn has_turned_25_degrees(rest: Rest, down: Vector) -> Bool {
  rest.down.x * down.x + rest.down.y * down.y < 0.9063
}

// At exactly 45 degrees, a floor or a ceiling holds its snow and a wall doesn't.
spec fn has_tipped_45_degrees(bed: Side, down: Vector) -> Bool {
  is_sideways = down.x.abs() > down.y.abs()
  match bed {
    :south => is_sideways or down.y < 0.0
    :north => is_sideways or not (down.y < 0.0)
    :east => not is_sideways or not (down.x > 0.0)
    :west => not is_sideways or down.x > 0.0
  }
}
