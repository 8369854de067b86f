// Paints the snow. A canvas is slow to change its pen, so the flakes go down in a few batches.
import browser
import ../snow { Snow }
import ../vector { Vector }

const flake_sizes = 4

// A moving flake is smeared over the distance that it goes in this many seconds.
const exposure = 0.012

pub fn paint(pen: CanvasRenderingContext2D, snow: Snow) {
  pen.line_cap = :round
  paint_drifts(pen, snow)
  for size in 0..flake_sizes { paint_drifting_flakes(pen, snow, size) }
}

// Settled flakes lie in unbroken stacks, so one line does for a whole stack.
fn paint_drifts(pen: CanvasRenderingContext2D, snow: Snow) {
  (stacks, crust) = (Path2D(), Path2D())
  for flake in snow.flakes {
    rest = flake.rest else continue
    if snow.bed_at(flake.cell.next(rest.bed.opposite())) == rest.bed { continue }
    top = flake.cell.position()
    depth = snow.terrain.first_wall(flake.cell, rest.bed).position() - top
    add_line(stacks, top, depth)
    add_line(crust, top, (depth * 0.4).limited_to(4.0))
  }

  stroke(pen, stacks, 2.6, "#cfdef5")
  stroke(pen, crust, 3.0, "#ffffff")
}

// A heavier flake is larger and brighter.
fn paint_drifting_flakes(pen: CanvasRenderingContext2D, snow: Snow, size: Int) {
  path = Path2D()
  for flake in snow.flakes {
    own_size = (flake.weight * flake.weight * F64(flake_sizes)).to_int_clamped(0, flake_sizes - 1)
    if flake.is_settled() or own_size != size { continue }

    // Some browsers leave out a line that has no length at all.
    smear = (flake.velocity * -exposure).limited_to(5.0) + Vector { x: 0.05 }
    add_line(path, flake.position(), smear)
  }

  // Round ends are slow to paint, and can't be seen on the small flakes.
  pen.line_cap = if size < 2 { :square } else { :round }
  stroke(pen, path, 0.95 + 0.5 * F64(size), "rgb(255 255 255 / {0.6 + 0.12 * F64(size)})")
}

fn add_line(path: Path2D, from: Vector, by: Vector) {
  path.move_to(from.x, from.y)
  path.line_to(from.x + by.x, from.y + by.y)
}

fn stroke(pen: CanvasRenderingContext2D, path: Path2D, width: F64, color: Str) {
  pen.line_width = width
  pen.stroke_style = color
  pen.stroke(path)
}
