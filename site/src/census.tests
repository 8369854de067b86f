import ./flake { Rest }
import ./grid { Cell, Side }
import ./part { Part }
import ./snow { Snow }
import ./terrain { Terrain }

fn lay(edit snow: Snow, column: Int, rows: [Int], bed: Side) {
  for row in rows {
    snow.add(Cell { column, row }, 0.5)
    snow.settle(snow.flakes.size - 1, Rest { bed, down: bed.vector() })
  }
}

test "each flake is counted by what its drift lies on" {
  var snow =
    Snow(Terrain([Part { outline: :block, column: 200, top: 300, half_width: 9, height: 66 }]))
  snow.add(Cell { column: 100, row: 365 }, 0.5)
  lay(edit snow, 200, [299, 298], :south)
  lay(edit snow, 240, [365, 364, 363], :south)
  lay(edit snow, 240, [5, 6, 7, 8], :north)
  census = Census.of(snow)
  expect census.count(:adrift) == 1 and census.count(:buildings) == 2
  expect census.count(:streets) == 3 and census.count(:glass) == 4
}

test "a flake on any face of a building is in the row for buildings" {
  var snow =
    Snow(Terrain([Part { outline: :block, column: 200, top: 300, half_width: 9, height: 20 }]))
  bed = Side.all[each(0..4)]
  start = Cell { column: 200 - 40 * bed.across, row: 310 - 40 * bed.down }
  cell = snow.terrain.first_wall(start, bed).next(bed.opposite())
  lay(edit snow, cell.column, [cell.row], bed)
  counted = Place.all.filter(place => Census.of(snow).count(place) == 1)
  expect counted.map(place => Text(place.label)) == ["On the buildings"]
}
