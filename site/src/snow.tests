import ./flake { Flake, Rest }
import ./grid { Cell, Side }
import ./part { Part }
import ./terrain { Terrain }
import ./vector { Vector }
import ./water { Water }

const upright = Vector { y: 1.0 }
const on_the_ground = Rest { bed: :south, down: upright }

// Flakes of these weights lie one on another, in the middle of an empty globe.
fn stack_of(weights: [F64]) -> Snow {
  var snow = Snow(Terrain([]))
  for id, weight in weights {
    snow.add(Cell { column: 240, row: 365 - id }, weight)
    snow.settle(id, on_the_ground)
  }

  snow
}

fn settled(snow: Snow) -> List<Bool> { snow.flakes.map(flake => flake.is_settled()) }

// Water that crosses the middle of the ground at about this speed.
fn water_flowing_at(speed: F64) -> Water {
  var water = Water(Terrain([]))
  while water.current_at(Vector { x: 240.0, y: 358.0 }).length() < speed {
    water.twist(0.01)
    water.advance(0.001)
  }

  water
}

test "a flake holds on at a tilt of 24 degrees, and lets go at 26" {
  sign = each(-1.0, 1.0)
  var snow = stack_of([0.5])
  snow.lift(water_flowing_at(0.0), upright.turned(sign * 24.0.to_radians()))
  expect settled(snow) == [true]
  snow.lift(water_flowing_at(0.0), upright.turned(sign * 26.0.to_radians()))
  expect settled(snow) == [false]
}

test "a flake that settled on a slope lets go when that passes 45 degrees" {
  var snow = Snow(Terrain([]))
  snow.add(Cell { column: 240, row: 365 }, 0.5)
  snow.settle(0, Rest { bed: :south, down: upright.turned(30.0.to_radians()) })
  snow.lift(water_flowing_at(0.0), upright.turned(44.0.to_radians()))
  expect settled(snow) == [true]
  snow.lift(water_flowing_at(0.0), upright.turned(46.0.to_radians()))
  expect settled(snow) == [false]
}

test "a heavier flake needs a faster current" {
  (weight, too_slow, fast_enough) = each((0.0, 17.0, 21.0), (1.0, 37.0, 41.0))
  var snow = stack_of([weight])
  snow.lift(water_flowing_at(too_slow), upright)
  expect settled(snow) == [true]
  snow.lift(water_flowing_at(fast_enough), upright)
  expect settled(snow) == [false]
}

table Perch | column: Int | row: Int | bed: Side | degrees_held: F64 {
  street    | 150         | 365      | :south    | 25.0
  roof      | 240         | 249      | :south    | 25.0
  west_wall | 219         | 280      | :east     | 25.0
  east_wall | 261         | 280      | :west     | 25.0
  crown     | 240         | 5        | :north    | 5.0
}

// One flake has settled by a tower, in a globe that's turned so that its perch is level.
fn perched(perch: Perch, weight: F64) -> Snow {
  var snow =
    Snow(Terrain([Part { outline: :block, column: 240, top: 250, half_width: 20, height: 116 }]))
  snow.add(Cell { column: perch.column, row: perch.row }, weight)
  snow.settle(0, Rest { bed: perch.bed, down: perch.bed.vector() })
  snow
}

test "on any perch, a flake holds on until just the tilt that's its limit" {
  (perch, sign) = (Perch.all[each(0..Perch.all.size)], each(-1.0, 1.0))
  var snow = perched(perch, each(0.0, 1.0))
  still = Water(snow.terrain)
  snow.lift(still, perch.bed.vector().turned(sign * (perch.degrees_held - 0.01).to_radians()))
  expect settled(snow) == [true]
  snow.lift(still, perch.bed.vector().turned(sign * (perch.degrees_held + 0.01).to_radians()))
  expect settled(snow) == [false]
}

test "on any perch, a quickening current lifts a flake just as it passes the limit" {
  set_time_limit(120s)
  perch = Perch.all[each(0..Perch.all.size)]
  (weight, limit, twist) = each((0.0, 20.0, 0.002), (0.5, 30.0, -0.002), (1.0, 40.0, 0.002))
  var snow = perched(perch, weight)
  var water = Water(snow.terrain)
  above = snow.flakes[0].cell.position() - perch.bed.vector() * 7.0
  expect settled(snow) == [true]
  while snow.flakes[0].is_settled() {
    water.twist(twist)
    water.advance(0.0)
    snow.lift(water, perch.bed.vector())
    expect snow.flakes[0].is_settled() == (water.current_at(above).length() <= limit)
  }
}

test "even upside down in a torrent, a drift lifts one layer at a time" {
  torrent = water_flowing_at(100.0)
  var snow = stack_of([0.0, 0.0, 1.0])
  snow.lift(torrent, upright * -1.0)
  expect settled(snow) == [true, true, false]
  snow.lift(torrent, upright * -1.0)
  expect settled(snow) == [true, false, false]
}

test "a flake can't be put in a building, the ground or the glass" {
  var snow =
    Snow(Terrain([Part { outline: :block, column: 200, top: 300, half_width: 9, height: 66 }]))
  start = Cell { column: 200, row: 200 }
  snow.add(start, 0.5)
  (column, row) = each((200, 300), (240, 366), (240, 4))
  snow.move(0, Flake { cell: Cell { column, row }, weight: 0.5 })
  snow.add(Cell { column, row }, 0.5)
  expect snow.flakes[0].cell == start and snow.flakes.size == 1
}

test "a flake can't settle in open water, on a drifting flake, or where another has" {
  var snow = Snow(Terrain([]))
  for row in [200, 364, 365, 365] { snow.add(Cell { column: 240, row }, 0.5) }
  for id in 0..4 { snow.settle(id, on_the_ground) }
  expect settled(snow) == [false, false, true, false]
}
