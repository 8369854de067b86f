// Whole sessions with a globe, at the longest step that the page takes.
import math { tau }
import ./dice { Dice }
import ./globe { Globe }
import ./hand { Hand }
import ./helpers { kept_parts }
import ./keepsake
import ./names
import ./sessions { Session, is_in_crown }
import ./vector { Vector }

fn in_crown(session: Session) -> Int { session.globe.snow.flakes.count(is_in_crown) }

// Ten degrees a second leaves the water almost still.
fn turn_gently(edit session: Session, degrees: Int) {
  for _ in 0..5 * degrees.abs() {
    session.hand.turn((0.2 * F64(degrees.sign())).to_radians())
    session.wait(1)
  }
}

// Anything that a button, a key or a pointer can do.
type Move = shake | twist | turn_over | tilt | grab | drag | let_go

// Makes twelve moves, some in a flurry and some a few seconds apart.
fn play(edit session: Session, seed: u32) {
  var dice = Dice(seed)
  for _ in 0..12 {
    place = Vector { x: dice.amount(-300.0, 300.0), y: dice.amount(-300.0, 300.0) }
    match dice.pick(Move.all) {
      :shake => session.hand.shake()
      :twist => session.hand.turn(tau)
      :turn_over => session.hand.turn_over()
      :tilt => session.hand.turn(F64(15 * dice.between(-12, 12)).to_radians())
      :grab => session.hand.grab(place)
      :drag => session.hand.drag(place)
      :let_go => session.hand.let_go()
    }

    session.wait(dice.pick([1, 5, 25, 200]))
    for flake in session.globe.snow.flakes {
      expect flake.velocity.length() < 10_000.0
      expect flake.offset.x.abs() <= 0.5 and flake.offset.y.abs() <= 0.5
    }
  }

  session.hand.let_go()
}

// A run takes seconds, so this has 24 seeds and not the 200 that a parameter would get.
test "after random handling the snow comes to rest, and can be gathered and let fall again" {
  set_time_limit(300s)
  seed = u32(each(0..24))
  var session = Session { globe: Globe("Town {seed}") }
  play(edit session, seed)
  expect session.comes_to_rest()

  if session.hand.is_overturned() {
    session.hand.turn_over()
    session.wait(150)
  }

  session.hand.turn_over()
  expect session.comes_to_rest()
  expect in_crown(session) == 4000

  session.hand.turn_over()
  session.wait(75)
  expect not session.globe.snow.flakes.any(flake => flake.rest?.bed == :north)
}

// Keeps the snow, and takes it down again.
fn restored(session: Session, name: Str) -> Session {
  globe =
    keepsake.read(keepsake.write(session.globe), name) else panic("real snow counted as damaged")
  expect kept_parts(globe) == kept_parts(session.globe) and globe.tilt == session.globe.tilt
  Session { globe, hand: Hand(globe.tilt) }
}

test "snow that's kept at any moment comes back the same, and comes to rest or stays there" {
  set_time_limit(300s)
  seed = u32(each(100..108))
  name = "Town {seed}"
  var session = Session { globe: Globe(name) }
  play(edit session, seed)
  session.hand.turn(F64(45 * (seed % 8)).to_radians())
  for steps in [1, 10, 30, 100, 300] {
    session.wait(steps)
    _ = restored(session, name)
  }

  session = restored(session, name)
  expect session.comes_to_rest()
  var again = restored(session, name)
  again.wait(50)
  expect again.globe.snow.flakes == session.globe.snow.flakes
}

test "every flake gathers in the crown of each city that the page suggests" {
  set_time_limit(180s)
  suggested = names.other_than("") + [names.first_name, names.engraved("")]
  var session = Session { globe: Globe(suggested[each(0..suggested.size)]) }
  session.wait(400)
  session.hand.turn_over()
  expect session.comes_to_rest()
  expect in_crown(session) == 4000
}

// A few flakes once settled during the turn, and stayed on the side of the glass.
test "every flake gathers in the crown, even from a globe that was left nearly upside down" {
  set_time_limit(180s)
  var session = Session { globe: Globe(each("Town 3", "Town 9")) }
  session.hand.turn(150.0.to_radians())
  expect session.comes_to_rest()
  session.hand.turn(30.0.to_radians())
  expect session.comes_to_rest()
  expect in_crown(session) == 4000
}

// A flake once slid uphill off the glass onto a drift, and back down, for ever.
test "the snow comes to rest where a drift meets the glass, in a globe that's shaken at a tilt" {
  set_time_limit(180s)
  var session = Session { globe: Globe("Town 32") }
  session.hand.turn((-15.0).to_radians())
  session.hand.shake()
  expect session.comes_to_rest()
}

test "the snow soon comes to rest when a globe that lay on its side is partly righted" {
  set_time_limit(180s)
  var session = Session { globe: Globe("Oslo") }
  session.hand.turn(120.0.to_radians())
  expect session.comes_to_rest()
  session.hand.turn((-79.0).to_radians())
  expect session.comes_to_rest()
}

test "every flake gathers in the crown from a globe that was left three quarters over" {
  set_time_limit(180s)
  var session = Session { globe: Globe("Oslo") }
  session.hand.turn(136.0.to_radians())
  expect session.comes_to_rest()
  session.hand.turn(44.0.to_radians())
  expect session.comes_to_rest()
  expect in_crown(session) == 4000
}

test "every flake gathers in the crown when the last 22 degrees are turned gently" {
  set_time_limit(180s)
  var session = Session { globe: Globe("Oslo") }
  session.hand.turn(158.0.to_radians())
  expect session.comes_to_rest()
  turn_gently(edit session, 22)
  expect session.comes_to_rest()
  expect in_crown(session) == 4000
}

test "every flake gathers in the crown from any lean, in stages of any size and speed" {
  set_time_limit(300s)
  seed = each(0..16)
  var session = Session { globe: Globe("Town {seed}") }, dice = Dice(u32(seed))
  way = dice.pick([-1, 1])
  var degrees_left = 3 + 3 * seed
  session.hand.turn(F64(way * (180 - degrees_left)).to_radians())
  session.wait(dice.between(400, 1200))
  while degrees_left > 0 {
    stage = min(dice.pick([4, 15, 45]), degrees_left)
    if dice.chance(50) {
      turn_gently(edit session, way * stage)
    } else {
      session.hand.turn(F64(way * stage).to_radians())
    }

    degrees_left -= stage
    session.wait(dice.between(1, 200))
  }

  expect session.comes_to_rest()
  expect in_crown(session) == 4000
}
