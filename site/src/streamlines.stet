// Traces the paths that the water is taking, which are the contours of its stream function.
import ./grid { ground_row }
import ./vector { Vector }
import ./water { Water, spacing }

// The contours are spaced by squares, so that a faint eddy shows beside a strong swirl.
const level_step = 2.0

pub data Stroke { from: Vector, to: Vector, is_clockwise: Bool }

data Corner { place: Vector, stream: F64 }

pub fn trace_currents(water: Water) -> List<Stroke> {
  var strokes = List<Stroke>()
  for y in 0..ground_row by spacing {
    for x in 0..grid.width - 1 by spacing {
      (north_east, south_west) = (corner(water, x + spacing, y), corner(water, x, y + spacing))
      cross_triangle(edit strokes, corner(water, x, y), north_east, south_west)
      cross_triangle(edit strokes, corner(water, x + spacing, y + spacing), north_east, south_west)
    }
  }

  strokes
}

fn corner(water: Water, x: Int, y: Int) -> Corner {
  place = Vector { x: F64(x), y: F64(y) }
  Corner { place, stream: water.stream_at(place) }
}

// Adds a stroke for each contour that crosses a triangle.
fn cross_triangle(edit strokes: List<Stroke>, low: Corner, middle: Corner, high: Corner) {
  if low.stream > middle.stream { return cross_triangle(edit strokes, middle, low, high) }
  if middle.stream > high.stream { return cross_triangle(edit strokes, low, high, middle) }

  for contour in contour_above(low.stream)..contour_above(high.stream) {
    root = (F64(contour) + 0.5) * level_step
    level = root * root.abs()
    to = if level < middle.stream {
      crossing(low, middle, level)
    } else {
      crossing(middle, high, level)
    }

    strokes.push(Stroke { from: crossing(low, high, level), to, is_clockwise: level > 0.0 })
  }
}

fn contour_above(stream: F64) -> Int {
  (stream.sign() * stream.abs().sqrt() / level_step - 0.5).ceil().to_int_clamped(-99, 99)
}

fn crossing(low: Corner, high: Corner, level: F64) -> Vector {
  low.place + (high.place - low.place) * ((level - low.stream) / (high.stream - low.stream))
}
