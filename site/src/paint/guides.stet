// Paints the lines that help someone to see what's going on.
import browser
import ../streamlines { trace_currents }
import ../water { Water }

pub fn paint_currents(pen: CanvasRenderingContext2D, water: Water) {
  (clockwise, counterclockwise) = (Path2D(), Path2D())
  for stroke in trace_currents(water) {
    path = if stroke.is_clockwise { clockwise } else { counterclockwise }
    path.move_to(stroke.from.x, stroke.from.y)
    path.line_to(stroke.to.x, stroke.to.y)
  }

  pen.line_cap = :butt
  pen.line_width = 1.1
  pen.stroke_style = "#ffcf70"
  pen.stroke(clockwise)
  pen.stroke_style = "#6fe0ff"
  pen.stroke(counterclockwise)
}
