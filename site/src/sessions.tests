// How the tests run a globe without a page.
import ./flake { Flake }
import ./globe { Globe }
import ./hand { Hand }

// The page takes a step for each frame, and never one of more than a fiftieth of a second.
pub table Step | in_a_second: Int {
  one_frame    | 60
  longest      | 50
}

pub fn Step.seconds(self) -> F64 { 1.0 / F64(@in_a_second) }

pub data Session { globe: Globe, hand: Hand = Hand(), step: Step = :longest }

pub fn Session.wait(edit self, steps: Int) {
  for _ in 0..steps {
    @hand.advance(@step.seconds())
    @globe.advance(@hand.motion, @step.seconds())
  }
}

pub fn Session.wait_seconds(edit self, seconds: Int) { @wait(seconds * @step.in_a_second) }

// The globe is at this angle at once. So its water isn't stirred, as it would be by a turn.
pub fn Session.hold_at(edit self, angle: F64) { @hand = Hand(angle) }

// Waits up to a minute for the step when the last flake settles. The water may still be moving.
pub fn Session.settles(edit self) -> Bool {
  for _ in 0..60 * @step.in_a_second {
    @wait(1)
    if @globe.snow.flakes.all(flake => flake.is_settled()) { return true }
  }

  false
}

// Waits up to a minute, in whole seconds, for the flakes, the water and the hand all to be still.
pub fn Session.comes_to_rest(edit self) -> Bool {
  for _ in 0..60 {
    @wait_seconds(1)
    if @hand.is_still() and @globe.is_calm() { return true }
  }

  false
}

// A globe that's been held at this angle until all its snow has settled.
pub fn settled_globe(name: Str, degrees: F64 = 0.0) -> Globe {
  var session = Session { globe: Globe(name) }
  session.hold_at(degrees.to_radians())
  expect session.settles()
  session.globe
}

// The crown is the top of the glass. A flake there may still be adrift.
pub fn is_in_crown(flake: Flake) -> Bool { flake.cell.row < 70 }
