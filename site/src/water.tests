import ./part { Part }
import ./terrain { Terrain }
import ./vector { Vector }

const tower = Part { outline: :block, column: 240, top: 216, half_width: 12, height: 150 }
const crown = Vector { x: 240.0, y: 50.0 }

fn run(edit water: Water, seconds: Int) {
  for _ in 0..seconds * 60 { water.advance(1.0 / 60.0) }
}

test "still water stays still" {
  var water = Water(Terrain([tower]))
  run(edit water, 1)
  expect water.current_at(crown) == Vector {}
}

test "turning glass drags the water up to speed, and it swirls on when the glass stops" {
  var water = Water(Terrain([]))
  water.twist(2.0)
  run(edit water, 1)
  expect water.current_at(crown).x < -150.0
  run(edit water, 9)
  expect water.current_at(crown).length() < 30.0

  water.twist(-2.0)
  run(edit water, 3)
  expect water.current_at(crown).x > 80.0
}

test "a push makes a jet, with the water coming back on each side" {
  var water = Water(Terrain([]))
  water.push(Vector { x: 240.0, y: 180.0 }, 80.0, Vector { x: 100.0 })
  for _ in 0..5 { water.advance(1.0 / 60.0) }
  expect water.current_at(Vector { x: 240.0, y: 180.0 }).x > 30.0
  expect water.current_at(Vector { x: 240.0, y: 105.0 }).x < 0.0
  expect water.current_at(Vector { x: 240.0, y: 255.0 }).x < 0.0
}

test "no water goes through a tower, and as much comes back over it as goes" {
  var water = Water(Terrain([tower]))
  water.twist(-2.0)
  run(edit water, 1)
  expect water.current_at(Vector { x: 240.0, y: 290.0 }) == Vector {}

  eastward = List.filled_by(216, y => water.current_at(Vector { x: 240.0, y: F64(y) }).x)
  expect eastward.sum().abs() < 0.05 * eastward.sum(speed => speed.abs())
}

// How much the water goes clockwise around a small ring, in cells a second.
fn circling(water: Water, place: Vector) -> List<F64> {
  List.filled_by(8, eighth => {
    angle = (45.0 * F64(eighth)).to_radians()
    water.current_at(place + Vector { x: 12.0 }.turned(angle))
      .along(Vector { y: 1.0 }.turned(angle))
  })
}

fn has_counterclockwise_eddy(water: Water, west: Int, east: Int) -> Bool {
  for x in west..east by 4 {
    for y in 190..330 by 4 {
      if circling(water, Vector { x: F64(x), y: F64(y) }).all(speed => speed < -15.0) {
        return true
      }
    }
  }

  false
}

test "an eddy forms behind a tower, and not in front of it" {
  // A clockwise swirl crosses the rooftops from east to west.
  var water = Water(Terrain([tower]))
  water.twist(-2.0)
  run(edit water, 1)
  expect has_counterclockwise_eddy(water, 130, 225)
  expect not has_counterclockwise_eddy(water, 255, 350)
}
