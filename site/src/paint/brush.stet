// Whatever doesn't move within the globe is painted once, on a layer, and copied for each frame.
import browser
import math { tau }
import ../grid { glass_radius, middle }

pub type Brush = OffscreenCanvasRenderingContext2D

// A layer covers the grid, and the base below it.
pub const layer_width = 480.0
pub const layer_height = 536.0

// Starts a layer with `scale` pixels for each cell. It's painted on in cells.
pub fn new_layer(scale: F64) -> Brush {
  (width, height) = ((layer_width * scale).ceil(), (layer_height * scale).ceil())
  brush =
    OffscreenCanvas(width, height).get_context("2d") else panic("a new canvas has a 2D context")
  brush.scale(width / layer_width, height / layer_height)
  brush
}

pub fn trace_circle(brush: Brush, x: F64, y: F64, radius: F64) {
  brush.begin_path()
  brush.arc(x, y, radius, 0, tau)
}

pub fn trace_glass(brush: Brush) {
  trace_circle(brush, F64(middle), F64(middle), F64(glass_radius) + 2.5)
}

pub fn fill_circle(brush: Brush, x: F64, y: F64, radius: F64, color: Str) {
  brush.fill_style = color
  trace_circle(brush, x, y, radius)
  brush.fill()
}

pub fn fill_box(brush: Brush, left: F64, top: F64, width: F64, height: F64, color: Str) {
  brush.fill_style = color
  brush.fill_rect(left, top, width, height)
}

// A box with a rounded top.
pub fn fill_arch(brush: Brush, left: F64, top: F64, width: F64, height: F64, color: Str) {
  brush.fill_style = color
  brush.begin_path()
  brush.round_rect(left, top, width, height, [width / 2.0, width / 2.0, 0.0, 0.0])
  brush.fill()
}

// `rgb` is three numbers, such as "255 200 120".
pub fn glow(brush: Brush, x: F64, y: F64, radius: F64, rgb: Str, strength: F64) {
  colors = [1.0, 0.4, 0.12, 0.0].map(share => "rgb({rgb} / {strength * share})")
  brush.fill_style = with_colors(brush.create_radial_gradient(x, y, 0, x, y, radius), colors)
  brush.fill_rect(x - radius, y - radius, 2.0 * radius, 2.0 * radius)
}

pub fn fade_down(brush: Brush, top: F64, bottom: F64, colors: [Text]) -> CanvasGradient {
  with_colors(brush.create_linear_gradient(0, top, 0, bottom), colors)
}

pub fn fade_across(brush: Brush, left: F64, right: F64, colors: [Text]) -> CanvasGradient {
  with_colors(brush.create_linear_gradient(left, 0, right, 0), colors)
}

// Spaces the colors evenly along a gradient.
pub fn with_colors(gradient: CanvasGradient, colors: [Text]) -> CanvasGradient {
  for index, color in colors {
    gradient.add_color_stop(F64(index) / F64(colors.size - 1), color)
  }

  gradient
}
