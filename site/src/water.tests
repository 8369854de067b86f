import ./city { City }
import ./part { Part }
import ./terrain { Terrain }
import ./vector { Vector }

const tower = Part { outline: :block, column: 240, top: 216, half_width: 12, height: 150 }
const crown = Vector { x: 240.0, y: 50.0 }

fn run(edit water: Water, seconds: Int) {
  for _ in 0..seconds * 60 { water.advance(1.0 / 60.0) }
}

test "still water stays still" {
  var water = Water(Terrain([tower]))
  run(edit water, 1)
  expect water.current_at(crown) == Vector {}
}

test "turning glass drags the water up to speed, and it swirls on when the glass stops" {
  var water = Water(Terrain([]))
  water.twist(2.0)
  run(edit water, 1)
  expect water.current_at(crown).x < -150.0
  run(edit water, 9)
  expect water.current_at(crown).length() < 30.0

  water.twist(-2.0)
  run(edit water, 3)
  expect water.current_at(crown).x > 80.0
}

// This ties the current to real speeds, and so gives the limits for lifting their meaning.
test "just after a twist, the water turns back at as many radians a second, all over the globe" {
  var water = Water(Terrain([]))
  water.twist(2.0)
  for _ in 0..20 { water.advance(0.0) }
  place = Vector { x: each(111.3, 240.0, 352.9), y: each(92.6, 200.0, 318.1) }

  // That's 24 cells a second, around a ring of radius 12.
  expect (circling(water, place).sum() / 8.0).is_near(-24.0, 0.1)
}

test "the current is read at the very place that's asked for, so it's the same on both sides" (
  x: u8,
  y: u8,
) {
  var water = Water(Terrain([]))
  water.twist(2.0)
  for _ in 0..20 { water.advance(0.0) }
  east = water.current_at(Vector { x: 240.0 + 0.9 * F64(x), y: 1.43 * F64(y) })
  west = water.current_at(Vector { x: 240.0 - 0.9 * F64(x), y: 1.43 * F64(y) })
  expect east.x.is_near(west.x, 0.01) and east.y.is_near(-west.y, 0.01)
}

test "churned water wells up from the street, less and less toward the crown, and dies away" {
  var water = Water(Terrain([]))
  water.churn_up(5.0)
  rising = [366.0, 203.0, 40.0].map(y => -water.current_at(Vector { x: 240.0, y }).y)
  expect rising == [190.0, 95.0, 0.0]
  run(edit water, 7)
  expect water.is_calm() and water.current_at(Vector { x: 240.0, y: 360.0 }).length() < 0.1
}

test "a push makes a jet, with the water coming back on each side" {
  var water = Water(Terrain([]))
  water.push(Vector { x: 240.0, y: 180.0 }, 80.0, Vector { x: 100.0 })
  for _ in 0..5 { water.advance(1.0 / 60.0) }
  expect water.current_at(Vector { x: 240.0, y: 180.0 }).x > 30.0
  expect water.current_at(Vector { x: 240.0, y: 105.0 }).x < 0.0
  expect water.current_at(Vector { x: 240.0, y: 255.0 }).x < 0.0
}

test "no water goes through a tower, and as much comes back over it as goes" {
  var water = Water(Terrain([tower]))
  water.twist(-2.0)
  run(edit water, 1)
  expect water.current_at(Vector { x: 240.0, y: 290.0 }) == Vector {}

  eastward = List.filled_by(216, y => water.current_at(Vector { x: 240.0, y: F64(y) }).x)
  expect eastward.sum().abs() < 0.05 * eastward.sum(speed => speed.abs())
}

// How much the water goes clockwise around a small ring, in cells a second.
fn circling(water: Water, place: Vector) -> List<F64> {
  List.filled_by(8, eighth => {
    angle = (45.0 * F64(eighth)).to_radians()
    water.current_at(place + Vector { x: 12.0 }.turned(angle))
      .along(Vector { y: 1.0 }.turned(angle))
  })
}

fn has_counterclockwise_eddy(water: Water, west: Int, east: Int) -> Bool {
  for x in west..east by 4 {
    for y in 190..330 by 4 {
      if circling(water, Vector { x: F64(x), y: F64(y) }).all(speed => speed < -15.0) {
        return true
      }
    }
  }

  false
}

test "an eddy forms behind a tower, and not in front of it" {
  // A clockwise swirl crosses the rooftops from east to west.
  var water = Water(Terrain([tower]))
  water.twist(-2.0)
  run(edit water, 1)
  expect has_counterclockwise_eddy(water, 130, 225)
  expect not has_counterclockwise_eddy(water, 255, 350)
}

// `way` is 1 for a clockwise swirl, which has its lee to the west, and -1 for the other.
fn has_eddy_in_lee(water: Water, tip: Part, way: Int) -> Bool {
  for away in 8..110 by 3 {
    for y in tip.top..350 by 3 {
      ring = circling(water, Vector { x: F64(tip.column - way * away), y: F64(y) })
      if ring.all(speed => speed * F64(way) < -15.0) { return true }
    }
  }

  false
}

test "in forty real cities, a swirl either way leaves an eddy behind the tallest tower" {
  parts = City("Town {each(0..40)}").parts
  tip = parts.min_by(part => part.top) else panic("every city has a tower")
  way = each(1, -1)
  var water = Water(Terrain(parts))
  water.twist(-2.0 * F64(way))
  run(edit water, 1)
  expect has_eddy_in_lee(water, tip, way)
}
