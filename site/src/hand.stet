// The hand that holds the globe. Gestures and buttons only say where the globe should go, and it
// follows on a spring, so that the water feels a smooth motion however jerky the pointer is.
import math { pi, tau }
import ./globe { Motion }
import ./grid { glass_radius }
import ./vector { Vector }

// A press this near the center picks the globe up, and one further out takes hold of the rim.
const carrying_radius = F64(glass_radius) - 36.0

const reach = 54.0
const fastest_spin = 7.0

// The natural frequencies of the springs, in radians a second. The globe turns briskly after a
// pointer, and gently by itself.
const shift_stiffness = 22.0
const held_stiffness = 10.0
const free_stiffness = 5.0

const shake_seconds = 1.3

// A globe that's let go this close to upright, or to upside down, goes the rest of the way.
const snapping_angle = 0.2

// Places are in cells from the center of the glass, as seen from the room.
pub type Grip = carrying(from: Vector) | twisting(last: Vector)

pub fn Grip.at(place: Vector) -> Grip {
  if place.length() < carrying_radius { :carrying(place) } else { :twisting(place) }
}

pub type Hand {
  pub readonly shift: Vector = Vector {},
  pub readonly motion: Motion = Motion {},
  pub readonly grip: Grip? = none,
  velocity: Vector = Vector {},
  goal_shift: Vector = Vector {},
  goal_angle: F64 = 0.0,
  shake_left: F64 = 0.0,
  shake_phase: F64 = 0.0,
}

// A hand that holds the globe still, at this angle.
pub fn Hand.new(angle: F64 = 0.0) -> Hand { Hand { motion: Motion { angle }, goal_angle: angle } }

// Whether the globe is, or is about to be, nearer to upside down than to upright.
pub fn Hand.is_overturned(self) -> Bool { @goal_angle.cos() < -0.01 }

pub fn Hand.is_still(self) -> Bool { @motion.spin.abs() < 0.0001 and @motion.jolt.length() < 0.01 }

pub fn Hand.grab(edit self, place: Vector) { @grip = Grip.at(place) }

pub fn Hand.drag(edit self, place: Vector) {
  match @grip else return {
    :carrying(from) => @goal_shift = softened(place - from)
    :twisting(last) => {
      // Close to the center, the least slip of the pointer would be a wild turn.
      leverage = min(min(place.length(), last.length()) / 80.0, 1.0)
      @turn(leverage * ((place.angle() - last.angle() + pi).floor_mod(tau) - pi))
      @grip = :twisting(place)
    }
  }
}

pub fn Hand.let_go(edit self) {
  level = nearest_multiple(@goal_angle, pi)
  if @grip is some(:twisting(_)) and (level - @goal_angle).abs() < snapping_angle {
    @goal_angle = level
  }

  @grip = none
  @goal_shift = Vector {}
}

pub fn Hand.shake(edit self) { @shake_left = shake_seconds }

// Whole turns that the globe can't keep up with are dropped, so it stops soon after the person
// does.
pub fn Hand.turn(edit self, angle: F64) {
  @goal_angle += angle
  lead = @goal_angle - @motion.angle
  if lead.abs() > 2.0 * tau { @goal_angle -= tau * lead.sign() }
}

pub fn Hand.turn_over(edit self) {
  @goal_angle = if @is_overturned() {
    nearest_multiple(@goal_angle, tau)
  } else {
    (@goal_angle / tau).floor() * tau + pi
  }
}

pub fn Hand.advance(edit self, seconds: F64) {
  @shake_left = max(@shake_left - seconds, 0.0)
  @shake_phase += seconds
  stretch = @goal_shift + @shaking() - @shift
  @motion.jolt = (stretch * shift_stiffness - @velocity * 1.4) * shift_stiffness
  @velocity += @motion.jolt * seconds
  @shift += @velocity * seconds

  turn_stiffness = if @grip is some(:twisting(_)) { held_stiffness } else { free_stiffness }
  wanted = ((@goal_angle - @motion.angle) * turn_stiffness / 2.0).clamp(-fastest_spin, fastest_spin)
  @motion.spin += (wanted - @motion.spin) * 2.0 * turn_stiffness * seconds
  @motion.angle += @motion.spin * seconds
}

// The two directions have different rhythms, so that no shake is quite like the last.
fn Hand.shaking(self) -> Vector {
  strength = min(@shake_left / 0.3, 1.0)
  Vector { x: 52.0 * (@shake_phase * 17.0).sin(), y: 36.0 * (@shake_phase * 22.0).sin() } * strength
}

// The globe follows a short drag closely, and never goes beyond its reach.
fn softened(drag: Vector) -> Vector { drag * (reach / reach.hypot(drag.length())) }

fn nearest_multiple(angle: F64, step: F64) -> F64 { (angle / step).round() * step }
