// The canvas, the hand on it, and the loop that keeps the globe moving.
import browser
import math { tau }
import widgets/toasts
import ./census { Census }
import ./city { City }
import ./framing { Framing }
import ./hand { Grip, Hand }
import ./keeping
import ./keepsake
import ./kept_snow { Sound }
import ./messages
import ./paint/picture { Look }
import ./scene { Scene }
import ./vector { Vector }

// These are in milliseconds. A hidden tab gets no frames, so a long gap counts as a short one. The
// flakes are only counted now and then, since figures that changed with every frame couldn't be
// read.
const longest_frame = 100.0
const between_counts = 200.0

var hand = Hand()

// The pointer that has hold of the globe. Any other finger is ignored until it lets go.
var holder: Int? = none
var pixels_dragged = 0.0
var is_over_rim = false

// `is_new` is false if it's only the snow that's wanted, for a globe that's already kept.
data Request { name: Text, is_new: Bool }

// Only the loop has the globe, so it does these at its next frame.
var wants_postcard = false
var wants_kept: Request? = none
var wants_snow_back = false
var is_wiped = false

pub var snow_count = Census {}
pub live is_overturned = @hand.is_overturned()

pub fn shake() { @hand.shake() }
pub fn twist() { @hand.turn(tau) }
pub fn tilt(degrees: F64) { @hand.turn(degrees.to_radians()) }
pub fn turn_over() { @hand.turn_over() }
pub fn ask_for_postcard() { @wants_postcard = true }
pub fn ask_to_keep(name: Str) { @wants_kept = Request { name, is_new: true } }
pub fn ask_to_keep_snow(name: Str) { @wants_kept = Request { name, is_new: false } }
pub fn ask_for_kept_snow() { @wants_snow_back = true }

pub view Stage(name: Str, shows_currents: Bool) {
  live description = City(name).description()

  fn animate(canvas: HTMLCanvasElement) {
    pen = canvas.get_context("2d") else return
    canvas.on_contextrestored(_ => @is_wiped = true)
    var scene = await bring_on(name, fit(canvas))
    var last_frame = 0.0
    loop {
      now = await Window.next_frame()
      keep_if_asked(scene)

      // The name may change again while its snow is being fetched.
      while @wants_snow_back or not scene.is_of(name) { scene = await bring_on(name, fit(canvas)) }

      if @is_wiped { scene.paint_afresh() }
      @is_wiped = false
      scene.show(name, fit(canvas))
      scene.advance(edit @hand, min(now - last_frame, longest_frame) / 1000.0)
      scene.paint(pen, @hand, Look {
        shows_currents,
        handles: if @is_over_rim { :lit } else { :faint },
      })

      if (now / between_counts).ceil() != (last_frame / between_counts).ceil() {
        @snow_count = Census.of(scene.globe.snow)
      }

      if @wants_postcard { save_postcard(scene.paint_postcard(@hand), name) }

      @wants_postcard = false
      last_frame = now
    }
  }

  <canvas
    id="globe"
    role="img"
    aria-label="A snow globe of {name}, with {@description}"
    class.held={@holder is not none}
    on.mount={await animate(element)}
    on.pointerdown={grab(event)}
    on.pointermove={follow(event)}
    on.pointerleave={@is_over_rim = false}
    on.pointerup={lift(event)}
    on.pointercancel={let_go(event)}
  ></canvas>
}

// A kept name has its own snow and tilt, and any other gets a fresh snowfall.
fn bring_on(take name: Text, framing: Framing) -> Scene {
  @wants_snow_back = false
  match take await keeping.take_down(name) {
    :found(sound) => {
      Sound { globe, .. } = take sound
      @hand = Hand(globe.tilt)
      @snow_count = Census.of(globe.snow)
      return Scene.of(globe, name, framing)
    }
    :damaged => messages.snow_damaged([name])
    :unread => messages.snow_unread(name)
    :missing => {}
  }

  Scene(name, framing)
}

fn keep_if_asked(scene: Scene) {
  request = @wants_kept else return
  if not scene.is_of(request.name) { return }
  (name, snow) = (request.name, keepsake.write(scene.globe))
  if request.is_new { keeping.keep(name, snow) } else { keeping.keep_snow(name, snow) }
  @wants_kept = none
}

action save_postcard(card: HTMLCanvasElement, name: Text) {
  skip if running

  if await card.blob("image/png") is some(png) {
    Files.download(File([png], "Greetings from {name}.png", type: "image/png"))
  } else {
    toasts.show("This browser couldn't make the postcard.", kind: :error)
  }
}

// Gives the canvas a pixel for each of the screen's, up to two for each CSS pixel.
fn fit(canvas: HTMLCanvasElement) -> Framing {
  ratio = min(window.device_pixel_ratio, 2.0)
  width = (F64(canvas.client_width) * ratio).round().to_int_clamped(1)
  height = (F64(canvas.client_height) * ratio).round().to_int_clamped(1)
  if canvas.width != width { canvas.width = width }
  if canvas.height != height { canvas.height = height }
  Framing(F64(width), F64(height))
}

fn grab(event: PointerEvent) {
  if event.button != 0 or (@holder is some(id) and id != event.id) { return }
  @holder = event.id
  @pixels_dragged = 0.0
  @hand.grab(place_of(event))
}

fn follow(event: PointerEvent) {
  @is_over_rim = (@hand.grip else Grip.at(place_of(event))) is :twisting(_)
  if @holder != event.id { return }
  @pixels_dragged += event.dx.hypot(event.dy)
  @hand.drag(place_of(event))
}

// A tap on the glass gives it a shake.
fn lift(event: PointerEvent) {
  if @holder == event.id and @hand.grip is some(:carrying(_)) and @pixels_dragged < 6.0 { shake() }
  let_go(event)
}

fn let_go(event: PointerEvent) {
  if @holder != event.id { return }
  @holder = none
  @hand.let_go()
}

// This leaves out the hand's shift, so that a globe that's carried doesn't chase itself.
fn place_of(event: PointerEvent) -> Vector {
  framing = Framing(event.width, event.height)
  (Vector { x: event.x, y: event.y } - framing.center(Vector {}, @hand.motion.angle))
    / framing.scale
}
