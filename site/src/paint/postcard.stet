// Paints a postcard of the globe, just as it is.
import browser
import ../city { City }
import ../framing { Framing }
import ../globe { Globe }
import ../hand { Hand }
import ../vector { Vector }
import ./brush { with_colors }
import ./casing
import ./lines { wrap }
import ./picture { Look, Picture }

const width = 1800
const height = 1200
const placing = Framing { pivot: Vector { x: 1230.0, y: 600.0 }, scale: 1.75 }

const greeting_middle = 420.0
const greeting_width = 620.0
const wrapped_width = 630.0

pub fn paint(globe: Globe, name: Str, hand: Hand) -> HTMLCanvasElement {
  proved require globe.city == City(name)
  claim before paint_greeting(_, greeted, _) { greeted == name }

  card = document.create_element("canvas")
  card.width = width
  card.height = height
  pen = card.get_context("2d") else panic("a new canvas has a 2D context")
  Picture(name, placing).paint(pen, globe, hand, Look {})
  pen.reset_transform()
  paint_greeting(pen, name, room_beside_globe(hand))
  paint_paper(pen)
  card
}

// How wide each line of a long greeting can be. A tilt or a shake can bring the globe nearer to it.
fn room_beside_globe(hand: Hand) -> F64 {
  angle = hand.motion.angle
  left = placing.center(hand.shift, angle).x - casing.reach_to_left(angle) * placing.scale
  min(2.0 * (left - 16.0 - greeting_middle), wrapped_width)
}

// The letters shrink to keep the name on one line. Failing that, it takes up to four within `room`.
fn paint_greeting(pen: CanvasRenderingContext2D, name: Str, room: F64) {
  pen.text_align = :center
  pen.fill_style = "#eef3ff"
  pen.font = "56px Georgia, 'Times New Roman', serif"
  pen.fill_text("Greetings from", greeting_middle, 510)
  for size in reverse 48..=140 {
    pen.font = "italic {size}px Georgia, 'Times New Roman', serif"
    if pen.measure_text(name).width <= greeting_width { break }
  }

  widest = if pen.measure_text(name).width <= greeting_width { greeting_width } else { room }
  lines = wrap(name, 4, line => pen.measure_text(line).width <= widest)
  pen.fill_style = "#e9c273"
  pen.text_baseline = :top
  for row, line in lines { pen.fill_text(line, greeting_middle, 545 + 60 * row) }
}

// Painting the globe wipes the canvas, so the background goes in afterward, underneath.
fn paint_paper(pen: CanvasRenderingContext2D) {
  pen.global_composite_operation = :destination_over
  pen.stroke_style = "#f6efdf"
  pen.line_width = 64
  pen.stroke_rect(0, 0, width, height)
  pen.fill_style =
    with_colors(pen.create_radial_gradient(1230, 560, 0, 1230, 560, 1200), ["#2c3a6b", "#0a0e1d"])
  pen.fill_rect(0, 0, width, height)
}
