import ./dice { Dice }
import ./flake { Pull }
import ./grid { Cell }
import ./part { Part }
import ./snow { Snow }
import ./terrain { Terrain }
import ./vector { Vector }
import ./water { Water }

fn run(edit snow: Snow, pull: Pull, ticks: Int) {
  water = Water(snow.terrain)
  var dice = Dice(1)
  for _ in 0..ticks {
    for id in 0..snow.flakes.size { drift(edit snow, id, water, pull, 1.0 / 60.0, edit dice) }
  }
}

// Lets a small cloud fall from above the middle of the globe.
fn snowed_on(parts: [Part], flakes: Int) -> Snow {
  var snow = Snow(Terrain(parts))
  for n in 0..flakes {
    snow.add(Cell { column: 230 + n % 21, row: 280 - n / 21 * 3 }, F64(n % 10) / 9.0)
  }

  run(edit snow, Pull {}, 1200)
  snow
}

test "snow settles on a ledge" {
  snow = snowed_on([Part { outline: :block, column: 240, top: 300, half_width: 24, height: 3 }], 42)
  expect snow.flakes.all(flake => flake.is_settled() and 295 <= flake.cell.row <= 299)
}

test "snow slides off both sides of a dome, and lies in the street" {
  snow = snowed_on([Part { outline: :dome, column: 240, top: 300, half_width: 24, height: 28 }], 42)
  expect snow.flakes.all(flake => flake.is_settled() and flake.cell.row >= 361)
  expect 14 <= snow.flakes.count(flake => flake.cell.column < 240) <= 28
}

test "snow that falls in one place makes a mound, and not a pillar or a film" {
  snow = snowed_on([], 420)
  expect snow.flakes.all(flake => flake.is_settled())
  expect snow.flakes.map(flake => 366 - flake.cell.row).max() is some(7..=14)
}

test "the hardest jolt can't throw a flake through the thinnest wall" {
  var snow =
    Snow(Terrain([Part { outline: :block, column: 240, top: 100, half_width: 0, height: 266 }]))
  snow.add(Cell { column: 200, row: 250 }, 1.0)
  run(edit snow, Pull { jolt: Vector { x: -1_000_000.0 } }, 3)
  expect snow.flakes[0].cell.column == 239
}
