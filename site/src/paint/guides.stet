// Paints the lines that help someone to see what's going on.
import browser
import ../grid { center, glass_radius }
import ../streamlines { trace_currents }
import ../vector { Vector }
import ../water { Water }

pub fn paint_currents(pen: CanvasRenderingContext2D, water: Water) {
  (clockwise, counterclockwise) = (Path2D(), Path2D())
  for stroke in trace_currents(water) {
    path = if stroke.is_clockwise { clockwise } else { counterclockwise }
    path.move_to(stroke.from.x, stroke.from.y)
    path.line_to(stroke.to.x, stroke.to.y)
  }

  pen.line_cap = :butt
  pen.line_width = 1.1
  pen.stroke_style = "#ffcf70"
  pen.stroke(clockwise)
  pen.stroke_style = "#6fe0ff"
  pen.stroke(counterclockwise)
}

// A curved arrow on each side of the glass shows where to take hold for a twist.
pub fn paint_handles(pen: CanvasRenderingContext2D, is_lit: Bool) {
  (radius, sweep) = (F64(glass_radius) + 17.0, 0.2)
  pen.begin_path()
  for middle in [205.0.to_radians(), 335.0.to_radians()] {
    for way in [-1.0, 1.0] {
      end = middle + way * sweep
      tip = center + Vector { x: radius }.turned(end)
      for barb in [-4.5, 4.5] {
        tail = tip + Vector { x: barb, y: -6.0 * way }.turned(end)
        pen.move_to(tail.x, tail.y)
        pen.line_to(tip.x, tip.y)
      }

      pen.arc(center.x, center.y, radius, end, middle, counterclockwise: way > 0.0)
    }
  }

  pen.line_cap = :round
  pen.line_width = if is_lit { 2.0 } else { 1.4 }
  pen.stroke_style = if is_lit { "#e9c273" } else { "#e9c27355" }
  pen.stroke()
}
