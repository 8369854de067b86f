import ./terrain { Terrain }
import ./water { Water }

expect trace_currents(Water(Terrain([]))).is_empty()

test "the lines run along the current, and say which way it turns" {
  direction = each(-1.0, 1.0)
  var water = Water(Terrain([]))
  water.twist(-2.0 * direction)
  for _ in 0..10 { water.advance(1.0 / 60.0) }

  strokes = trace_currents(water)
    .filter(stroke => 100.0 < stroke.from.x < 380.0 and 90.0 < stroke.from.y < 160.0)
  expect strokes.size > 100
  for stroke in strokes {
    (line, current) = (stroke.to - stroke.from, water.current_at(stroke.from))
    expect line.along(current).abs() >= 0.99 * line.length() * current.length()
    expect stroke.is_clockwise == (current.x > 0.0)
  }
}
