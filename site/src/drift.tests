import ./dice { Dice }
import ./flake { Flake, Pull, Rest }
import ./grid { Cell, Side }
import ./part { Part }
import ./snow { Snow }
import ./terrain { Terrain }
import ./vector { Vector }
import ./water { Water }

fn run(edit snow: Snow, pull: Pull, ticks: Int) {
  water = Water(snow.terrain)
  var dice = Dice(1)
  for _ in 0..ticks {
    for id in 0..snow.flakes.size { drift(edit snow, id, water, pull, 1.0 / 60.0, edit dice) }
  }
}

// Lets a small cloud fall from above the middle of the globe.
fn snowed_on(parts: [Part], flakes: Int) -> Snow {
  var snow = Snow(Terrain(parts))
  for n in 0..flakes {
    snow.add(Cell { column: 230 + n % 21, row: 280 - n / 21 * 3 }, F64(n % 10) / 9.0)
  }

  run(edit snow, Pull {}, 1200)
  snow
}

test "snow settles on a ledge" {
  snow = snowed_on([Part { outline: :block, column: 240, top: 300, half_width: 24, height: 3 }], 42)
  expect snow.flakes.all(flake => flake.is_settled() and 295 <= flake.cell.row <= 299)
}

test "snow slides off both sides of a dome, and lies in the street" {
  snow = snowed_on([Part { outline: :dome, column: 240, top: 300, half_width: 24, height: 28 }], 42)
  expect snow.flakes.all(flake => flake.is_settled() and flake.cell.row >= 361)
  expect 14 <= snow.flakes.count(flake => flake.cell.column < 240) <= 28
}

test "snow that falls in one place makes a mound, and not a pillar or a film" {
  snow = snowed_on([], 420)
  expect snow.flakes.all(flake => flake.is_settled())
  expect snow.flakes.map(flake => 366 - flake.cell.row).max() is some(7..=14)
}

test "the hardest jolt can't throw a flake through the thinnest wall" {
  var snow =
    Snow(Terrain([Part { outline: :block, column: 240, top: 100, half_width: 0, height: 266 }]))
  snow.add(Cell { column: 200, row: 250 }, 1.0)
  run(edit snow, Pull { jolt: Vector { x: -1_000_000.0 } }, 3)
  expect snow.flakes[0].cell.column == 239
}

// A diamond of single cells, which touch only at their corners.
fn fence() -> List<Part> {
  List.filled_by(82, n => {
    (across, side) = (n / 2 - 20, if n % 2 == 0 { 1 } else { -1 })
    Part {
      outline: :block,
      column: 240 + across,
      top: 200 + side * (20 - across.abs()),
      half_width: 0,
      height: 1,
    }
  })
}

fn is_fenced_in(flake: Flake) -> Bool {
  (flake.cell.column - 240).abs() + (flake.cell.row - 200).abs() < 20
}

test "a crowd of flakes that's thrown or piled against a fence, any way, stays on its own side" {
  way = Vector { y: 1.0 }.turned(F64(15 * each(0..24)).to_radians())
  var snow = Snow(Terrain(fence()))
  for n in 0..900 {
    snow.add(Cell { column: 211 + n % 30 * 2, row: 171 + n / 30 * 2 }, F64(n % 7) / 6.0)
  }

  sides = snow.flakes.map(is_fenced_in)
  expect sides.count(is_inside => is_inside) is 100..=300

  for (jolt, ticks) in [(-1_000_000.0, 3), (0.0, 200), (1_000_000.0, 3)] {
    run(edit snow, Pull { down: way, jolt: way * jolt }, ticks)
    expect snow.flakes.map(is_fenced_in) == sides
  }
}

// The claims say where a flake may go, and not how far.
test "in open water, a flake goes just as far as its velocity takes it" (x: i16, y: i16) {
  var snow = Snow(Terrain([])), dice = Dice(1)
  snow.add(Cell { column: 240, row: 200 }, 1.0)
  water = Water(snow.terrain)
  for _ in 0..4 {
    before = snow.flakes[0].position()
    drift(edit snow, 0, water, Pull { jolt: Vector { x: F64(x), y: F64(y) } }, 0.02, edit dice)
    flake = snow.flakes[0]
    expect (flake.position() - before - flake.velocity * 0.02).length() < 1e-9
  }
}

test "at any tilt, a flake comes to rest where the glass is level with the top of a drift" {
  down = Vector { y: 1.0 }.turned(F64(5 * each(0..9)).to_radians())
  var snow = Snow(Terrain([]))

  // The glass takes up the bottom two rows as far as column 39.
  for id in 0..2 * each(1..7) {
    snow.add(Cell { column: 40 + id / 2, row: 365 - id % 2 }, 0.0)
    snow.settle(id, Rest { bed: :south, down })
  }

  snow.add(Cell { column: 39, row: 363 }, each(0.0, 0.1, 0.5, 1.0))
  expect snow.flakes.count(flake => not flake.is_settled()) == 1
  run(edit snow, Pull { down }, 300)
  expect snow.flakes.all(flake => flake.is_settled())
}

// How much lower a flake would end up, as seen from the room, if it were nudged off to one side.
fn fall_beside(snow: Snow, from: Cell, side: Side, rest: Rest) -> F64 {
  var landing = from.next(side)
  if snow.is_solid(landing) { return 0.0 }
  while not snow.is_solid(landing.next(rest.bed)) { landing = landing.next(rest.bed) }
  (landing.position() - from.position()).along(rest.down)
}

test "at any lean, snow that's poured onto the glass or a tower settles in slopes, with no cliff" {
  set_time_limit(120s)
  down = Vector { y: 1.0 }.turned(F64(10 * each(0..36)).to_radians())
  var snow =
    Snow(Terrain([Part { outline: :block, column: 240, top: 150, half_width: 20, height: 216 }]))
  var dice = Dice(1)
  for column in [45, 195, 285, 435] {
    for _ in 0..300 {
      cell = Cell { column: column + dice.between(-20, 20), row: dice.between(220, 260) }
      snow.add(cell, dice.amount(0.0, 1.0))
    }
  }

  run(edit snow, Pull { down }, 3000)
  for flake in snow.flakes {
    rest = flake.rest else panic("a flake is still adrift")

    // One that lies on the tower itself may be at its edge.
    if not snow.has_settled_flake(flake.cell.next(rest.bed)) { continue }
    for side in [rest.bed.clockwise(), rest.bed.clockwise().opposite()] {
      expect fall_beside(snow, flake.cell, side, rest) < 3.0
    }
  }
}
