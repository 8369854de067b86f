// Paints a postcard of the globe, just as it is.
import browser
import ../city { City }
import ../framing { Framing }
import ../globe { Globe }
import ../hand { Hand }
import ../vector { Vector }
import ./brush { with_colors }
import ./picture { Look, Picture }

const width = 1800
const height = 1200

pub fn paint(globe: Globe, name: Str, hand: Hand) -> HTMLCanvasElement {
  proved require globe.city == City(name)
  claim before paint_greeting(_, greeted) { greeted == name }

  card = document.create_element("canvas")
  card.width = width
  card.height = height
  pen = card.get_context("2d") else panic("a new canvas has a 2D context")
  Picture(name, Framing { pivot: Vector { x: 1230.0, y: 600.0 }, scale: 1.75 })
    .paint(pen, globe, hand, Look {})
  pen.reset_transform()
  paint_greeting(pen, name)
  paint_paper(pen)
  card
}

fn paint_greeting(pen: CanvasRenderingContext2D, name: Str) {
  pen.text_align = :center
  pen.fill_style = "#eef3ff"
  pen.font = "56px Georgia, 'Times New Roman', serif"
  pen.fill_text("Greetings from", 420, 510)
  for size in reverse 48..=140 {
    pen.font = "italic {size}px Georgia, 'Times New Roman', serif"
    if pen.measure_text(name).width <= 620.0 { break }
  }

  pen.fill_style = "#e9c273"
  pen.text_baseline = :top
  pen.fill_text(name, 420, 545, max_width: 620)
}

// Painting the globe wipes the canvas, so the background goes in afterward, underneath.
fn paint_paper(pen: CanvasRenderingContext2D) {
  pen.global_composite_operation = :destination_over
  pen.stroke_style = "#f6efdf"
  pen.line_width = 64
  pen.stroke_rect(0, 0, width, height)
  pen.fill_style =
    with_colors(pen.create_radial_gradient(1230, 560, 0, 1230, 560, 1200), ["#2c3a6b", "#0a0e1d"])
  pen.fill_rect(0, 0, width, height)
}
