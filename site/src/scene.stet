// The globe that's on show, and its picture. Once all is still, it isn't moved or painted again.
import browser
import ./city { City }
import ./framing { Framing }
import ./globe { Globe }
import ./hand { Hand }
import ./names { is_same_city, name_key }
import ./paint/picture { Look, Picture }
import ./paint/postcard

const longest_step = 0.02
const growing_seconds = 0.7

pub type Scene {
  pub readonly globe: Globe,
  picture: Picture,
  age: F64 = 0.0,
  // Snow that was kept may look calm, and yet lie too steeply for its tilt.
  has_stepped: Bool = false,
  // How the canvas was last painted, or none if something has changed since.
  painted: Look? = none,
}
  // The snow falls on the city of the name that's on the plaque.
  claim @globe.city == City(@picture.name)

pub fn Scene.new(name: Str, framing: Framing) -> Scene {
  claim result.picture.name == name

  Scene { globe: Globe(name), picture: Picture(name, framing) }
}

// A globe that was kept is there at once, and its city doesn't have to rise.
pub fn Scene.of(take globe: Globe, name: Str, framing: Framing) -> Scene {
  require globe.city == City(name)
  claim result.picture.name == name and identical(result.globe, globe)

  Scene { globe, picture: Picture(name, framing), age: growing_seconds }
}

// This is asked at every frame, so it looks for the very same spelling before it works out any key.
pub fn Scene.is_of(self, name: Str) -> Bool {
  name == @picture.name or is_same_city(name, @picture.name)
}

// A change of size, or another spelling of the same name, leaves the snow where it is.
pub fn Scene.show(edit self, name: Str, framing: Framing) {
  claim @picture.name == name
  claim if name_key(name) == name_key((old @picture).name) { identical(@globe, old @globe) }

  if name == @picture.name and framing == @picture.framing { return }
  if City(name) != @globe.city { (@globe, @age) = (Globe(name), 0.0) }
  @picture = Picture(name, framing)
  @painted = none
}

// When the browser restarts its graphics, it wipes the picture's layers as well as the canvas.
pub fn Scene.paint_afresh(edit self) {
  claim identical(@globe, old @globe) and @picture.name == (old @picture).name

  @picture = Picture(@picture.name, @picture.framing)
  @painted = none
}

pub fn Scene.advance(edit self, edit hand: Hand, seconds: F64) {
  @age += seconds
  steps = (seconds / longest_step).ceil().to_int_clamped()
  for _ in 0..steps {
    hand.advance(seconds / F64(steps))
    if @has_stepped and hand.is_still() and @globe.is_calm() { continue }
    @globe.advance(hand.motion, seconds / F64(steps))
    (@has_stepped, @painted) = (true, none)
  }
}

pub fn Scene.paint(edit self, pen: CanvasRenderingContext2D, hand: Hand, wanted: Look) {
  look = Look { ..wanted, growth: min(@age / growing_seconds, 1.0) }
  if @painted == look { return }
  @picture.paint(pen, @globe, hand, look)
  @painted = look
}

pub fn Scene.paint_postcard(self, hand: Hand) -> HTMLCanvasElement {
  postcard.paint(@globe, @picture.name, hand)
}
