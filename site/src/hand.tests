import math { tau }
import ./vector { Vector }

fn rest(edit hand: Hand, seconds: Int) {
  for _ in 0..seconds * 50 { hand.advance(0.02) }
}

fn degrees(hand: Hand) -> F64 { hand.motion.angle.to_degrees().round() }
fn on_rim(angle: Int) -> Vector { Vector { x: 236.0 }.turned(F64(angle).to_radians()) }

test "dragging the middle carries the globe, which springs back when it's let go" {
  var hand = Hand()
  hand.grab(Vector { x: 50.0 })
  hand.drag(Vector { x: 5000.0 })
  rest(edit hand, 1)
  expect 50.0 < hand.shift.x <= 54.0 and degrees(hand) == 0.0
  hand.let_go()
  rest(edit hand, 1)
  expect hand.shift.length() < 0.01
}

test "dragging the rim turns the globe, which stays turned unless it's nearly level" {
  (from, to, expected) =
    each((0, 60, 60.0), (170, 220, 50.0), (-170, -220, -50.0), (0, 8, 0.0), (0, 173, 180.0))
  var hand = Hand()
  hand.grab(on_rim(from))
  hand.drag(on_rim(to))
  hand.let_go()
  hand.drag(on_rim(to + 90))
  rest(edit hand, 3)
  expect degrees(hand) == expected and hand.shift == Vector {}
}

type Degrees = Int where -700 <= it <= 700

test "from any angle, turning over ends level, on the other side" (start: Degrees) {
  var hand = Hand()
  hand.turn(F64(start).to_radians())
  was_overturned = hand.is_overturned()
  hand.turn_over()
  rest(edit hand, 5)
  expect hand.motion.angle.cos().is_near(if was_overturned { 1.0 } else { -1.0 }, 0.0001)
}

test "twenty twists at once don't keep the globe turning for long" {
  var hand = Hand()
  for _ in 0..20 { hand.turn(tau) }
  rest(edit hand, 4)
  expect degrees(hand) == 720.0
}

test "a shake moves the globe, and then stops" {
  var hand = Hand()
  hand.shake()
  rest(edit hand, 1)
  expect hand.motion.jolt.length() > 1000.0
  rest(edit hand, 2)
  expect hand.motion.jolt.length() < 0.01 and hand.shift.length() < 0.01
}
