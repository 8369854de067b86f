import math { pi, tau }
import ./census { Census }
import ./sessions { Session, Step, is_in_crown }
import ./vector { Vector }

fn session_of(name: Str) -> Session { Session { globe: Globe(name), step: :one_frame } }

test "left alone, all the snow settles on the roofs and in the streets, and stays there" {
  set_time_limit(180s)
  var session = session_of(each("Oslo", "Kyoto", ""))
  expect not session.globe.is_calm()
  session.wait_seconds(30)
  expect session.globe.is_calm()
  census = Census.of(session.globe.snow)
  expect census.count(:adrift) == 0
  expect census.count(:buildings) > 300 and census.count(:streets) > 2000

  before = session.globe.snow.flakes
  session.hold_at(20.0.to_radians())
  session.wait_seconds(1)
  expect session.globe.snow.flakes == before
}

test "upside down, every flake gathers in the crown, and righted, they all fall" {
  set_time_limit(180s)
  var session = session_of(each("Oslo", "Kyoto", "Lima"))
  session.wait_seconds(10)
  session.hold_at(pi)
  session.wait_seconds(30)
  expect session.globe.snow.flakes.count(flake => flake.is_settled() and is_in_crown(flake)) == 4000

  session.hold_at(0.0)
  session.wait_seconds(1)
  expect Census.of(session.globe.snow).count(:adrift) == 4000
}

// The sky is cut into a west, a middle and an east. This is how many flakes the emptiest one has.
fn thinnest_snowfall(globe: Globe) -> Int {
  aloft = globe.snow.flakes.filter(flake => not flake.is_settled() and flake.cell.row < 240)
  [0, 1, 2].map(third => aloft.count(flake => flake.cell.column / 160 == third)).min() else 0
}

test "a shake or a twist lifts the old drifts and fills the sky, and then new drifts are laid" {
  set_time_limit(180s)
  var session = session_of("Oslo")
  session.wait_seconds(30)
  if each("shake", "twist") == "shake" { session.hand.shake() } else { session.hand.turn(tau) }
  session.wait_seconds(2)
  expect Census.of(session.globe.snow).count(:adrift) > 3800
  expect thinnest_snowfall(session.globe) > 300
  session.wait_seconds(35)
  expect Census.of(session.globe.snow).count(:adrift) == 0
}

// Flakes once jammed against drifts that lay another way, and were trapped under a fir's boughs.
test "all the snow comes to rest in a globe that's left leaning" {
  set_time_limit(300s)
  var session = session_of("Snowhaven")
  session.wait_seconds(20)
  session.hand.turn(each(60.0, 75.0, 165.0).to_radians())
  session.wait_seconds(40)
  expect Census.of(session.globe.snow).count(:adrift) == 0
}

test "righting the globe makes a blizzard across the whole sky, and not a clump" {
  set_time_limit(180s)
  var session = session_of("Oslo")
  session.hand.turn_over()
  session.wait_seconds(25)
  session.hand.turn_over()
  session.wait_seconds(3)
  expect thinnest_snowfall(session.globe) > 300
}

// This is for the flakes of these weights that are in an eastward current.
fn mean_eastward_speed(globe: Globe, lightest: F64, heaviest: F64) -> F64 {
  flakes = globe.snow.flakes.filter(flake => {
    lightest <= flake.weight <= heaviest and globe.water.current_at(flake.position()).x > 50.0
  })

  flakes.sum(flake => flake.velocity.x) / F64(flakes.size)
}

test "a jolt throws the heavy flakes against the flow, while the light ones go with it" {
  var globe = Globe("Oslo")
  for _ in 0..8 {
    globe.advance(
      Motion { spin: first_swirl, jolt: Vector { x: 6000.0 } },
      Step.one_frame.seconds(),
    )
  }

  expect mean_eastward_speed(globe, 0.0, 0.15) > 10.0
  expect mean_eastward_speed(globe, 0.85, 1.0) < -50.0
}

data Jerk { degrees: i16, spin: i8, x: i16, y: i16 }

test "however it's handled, nothing blows up, and no flake strays from its cell" (
  name: Text,
  jerks: [Jerk; 6],
) {
  var globe = Globe(name)
  for jerk in jerks {
    jolt = Vector { x: F64(jerk.x), y: F64(jerk.y) }
    globe.advance(
      Motion { angle: F64(jerk.degrees).to_radians(), spin: F64(jerk.spin), jolt },
      0.02,
    )
  }

  expect globe.snow.flakes.all(flake => flake.velocity.length() < 10_000.0)
  expect globe.snow.flakes.all(flake => flake.offset.x.abs() <= 0.5 and flake.offset.y.abs() <= 0.5)
}

test "a globe that's turned clockwise onto its side tips its snow to the east" {
  var session = session_of("Oslo")
  session.hold_at(pi / 2.0)
  session.wait_seconds(5)
  expect session.globe.snow.flakes.sum(flake => Int(flake.cell.column)) / flake_count > 270
}

test "to a city that's been turned clockwise onto its side, a jolt to the right is northward" {
  expect Motion { angle: pi / 2.0, jolt: Vector { x: 100.0 } }.pull().jolt.y == -100.0
}

test "to the city, gravity turns just as far as the globe does" (degrees: i16) {
  angle = F64(degrees).to_radians()
  down = Motion { angle }.pull().down
  expect down.x.is_near(angle.sin(), 1e-9) and down.y.is_near(angle.cos(), 1e-9)
}
