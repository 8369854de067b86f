// The canvas, the hand on it, and the loop that keeps the globe moving.
import browser
import math { tau }
import ./census { Census }
import ./city { City }
import ./framing { Framing }
import ./globe { Globe }
import ./hand { Grip, Hand }
import ./paint/picture { Look, Picture }
import ./vector { Vector }

// These are in seconds. A hidden tab gets no frames, so a long gap counts as a short one.
const longest_frame = 0.1
const longest_step = 0.02
const growing_seconds = 0.7

// Figures that changed with every frame couldn't be read.
const counts_a_second = 5.0

var hand = Hand()

// The pointer that has hold of the globe. Any other finger is ignored until it lets go.
var holder: Int? = none
var pixels_dragged = 0.0
var is_over_rim = false

pub var snow_count = Census {}
pub live is_overturned = @hand.is_overturned()

pub fn shake() { @hand.shake() }
pub fn twist() { @hand.turn(tau) }
pub fn tilt(degrees: F64) { @hand.turn(degrees.to_radians()) }
pub fn turn_over() { @hand.turn_over() }

pub view Stage(name: Str, shows_currents: Bool) {
  live description = City(name).description()

  fn animate(canvas: HTMLCanvasElement) {
    pen = canvas.get_context("2d") else return
    var globe = Globe(name), age = 0.0
    var picture = Picture(globe.city, name, fit(canvas))
    var last_frame = await Window.next_frame()
    loop {
      // A change of capitals only changes the plaque.
      if name != picture.name and City(name) != globe.city { (globe, age) = (Globe(name), 0.0) }
      framing = fit(canvas)
      if name != picture.name or framing != picture.framing {
        picture = Picture(globe.city, name, framing)
      }

      picture.paint(pen, globe, @hand, Look {
        growth: min(age / growing_seconds, 1.0),
        shows_currents,
        handles: if @is_over_rim { :lit } else { :faint },
      })

      now = await Window.next_frame()
      seconds = min((now - last_frame) / 1000.0, longest_frame)
      advance(edit globe, seconds)
      if (age * counts_a_second).ceil() != ((age + seconds) * counts_a_second).ceil() {
        @snow_count = Census.of(globe.snow)
      }

      age += seconds
      last_frame = now
    }
  }

  <canvas
    id="globe"
    role="img"
    aria-label="A snow globe of {name}, with {@description}"
    class.held={@holder is not none}
    on.mount={await animate(element)}
    on.pointerdown={grab(event)}
    on.pointermove={follow(event)}
    on.pointerleave={@is_over_rim = false}
    on.pointerup={lift(event)}
    on.pointercancel={let_go(event)}
  ></canvas>
}

fn advance(edit globe: Globe, seconds: F64) {
  steps = (seconds / longest_step).ceil().to_int_clamped()
  for _ in 0..steps {
    @hand.advance(seconds / F64(steps))
    globe.advance(@hand.motion, seconds / F64(steps))
  }
}

// Gives the canvas a pixel for each of the screen's, up to two for each CSS pixel.
fn fit(canvas: HTMLCanvasElement) -> Framing {
  ratio = min(window.device_pixel_ratio, 2.0)
  width = (F64(canvas.client_width) * ratio).round().to_int_clamped(1)
  height = (F64(canvas.client_height) * ratio).round().to_int_clamped(1)
  if canvas.width != width { canvas.width = width }
  if canvas.height != height { canvas.height = height }
  Framing(F64(width), F64(height))
}

fn grab(event: PointerEvent) {
  if event.button != 0 or (@holder is some(id) and id != event.id) { return }
  @holder = event.id
  @pixels_dragged = 0.0
  @hand.grab(place_of(event))
}

fn follow(event: PointerEvent) {
  @is_over_rim = (@hand.grip else Grip.at(place_of(event))) is :twisting(_)
  if @holder != event.id { return }
  @pixels_dragged += event.dx.hypot(event.dy)
  @hand.drag(place_of(event))
}

// A tap on the glass gives it a shake.
fn lift(event: PointerEvent) {
  if @holder == event.id and @hand.grip is some(:carrying(_)) and @pixels_dragged < 6.0 { shake() }
  let_go(event)
}

fn let_go(event: PointerEvent) {
  if @holder != event.id { return }
  @holder = none
  @hand.let_go()
}

// This leaves out the hand's shift, so that a globe that's carried doesn't chase itself.
fn place_of(event: PointerEvent) -> Vector {
  framing = Framing(event.width, event.height)
  (Vector { x: event.x, y: event.y } - framing.center(Vector {}, @hand.motion.angle))
    / framing.scale
}
