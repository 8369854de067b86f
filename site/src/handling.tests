// Whole sessions with a globe, at the longest step that the page takes.
import ./globe { Globe }
import ./hand { Hand }

const step = 0.02

type Session { globe: Globe, hand: Hand = Hand() }

fn Session.wait(edit self, steps: Int) {
  for _ in 0..steps {
    @hand.advance(step)
    @globe.advance(@hand.motion, step)
  }
}

// Leaves the globe alone for up to a minute.
fn Session.comes_to_rest(edit self) -> Bool {
  for _ in 0..60 {
    @wait(50)
    if @hand.is_still() and @globe.is_calm() { return true }
  }

  false
}

fn Session.in_crown(self) -> Int { @globe.snow.flakes.count(flake => flake.cell.row < 70) }

// A few flakes once settled during the turn, and stayed on the side of the glass.
test "every flake gathers in the crown, even from a globe that was left nearly upside down" {
  set_time_limit(180s)
  var session = Session { globe: Globe(each("Town 3", "Town 9")) }
  session.hand.turn(150.0.to_radians())
  expect session.comes_to_rest()
  session.hand.turn(30.0.to_radians())
  expect session.comes_to_rest()
  expect session.in_crown() == 4000
}

// A flake once slid uphill off the glass onto a drift, and back down, for ever.
test "the snow comes to rest where a drift meets the glass, in a globe that's shaken at a tilt" {
  set_time_limit(180s)
  var session = Session { globe: Globe("Town 32") }
  session.hand.turn((-15.0).to_radians())
  session.hand.shake()
  expect session.comes_to_rest()
}
