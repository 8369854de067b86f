// Paints the glass, and the base with its brass plaque.
import browser
import ../city { City }
import ../grid { glass_radius, middle }
import ./brush {
  Brush, fade_across, fade_down, fill_circle, glow, trace_circle, trace_glass, with_colors,
}
import ./lines { wrap }
import ./theme { Theme }

const center = F64(middle)
const rim = F64(glass_radius)

const foot_half_width = 172.0
const foot_top = 513.0
const foot_height = 18.0

const brass: List<Text> = [
  "#5e4117", "#c99c48", "#f7e2a0", "#cfa04a", "#a67a2e", "#7d591f", "#4a3211",
]

const sheen: List<Text> = [
  "#00000099", "#00000018", "#ffffff26", "#00000000", "#00000033", "#00000066", "#000000b0",
]

pub fn paint_glass(brush: Brush) {
  edge = brush.create_radial_gradient(center, center, rim - 48.0, center, center, rim + 2.0)
  brush.fill_style =
    with_colors(edge, ["#bcd8ff00", "#bcd8ff04", "#bcd8ff0c", "#bcd8ff1a", "#cfe4ff44"])
  trace_glass(brush)
  brush.fill()
  brush.stroke_style = fade_down(brush, 0.0, 480.0, ["#eaf3ffcc", "#a9c4ee66", "#cfe0ff99"])
  brush.line_width = 2
  trace_circle(brush, center, center, rim + 1.8)
  brush.stroke()

  glow(brush, 140.0, 120.0, 80.0, "255 255 255", 0.1)
  paint_gleam(brush, 196.0, 254.0, 13.0, "#ffffff40")
  paint_gleam(brush, 338.0, 382.0, 6.0, "#ffffff26")
}

// A sliver of light just inside the rim, between two angles in degrees.
fn paint_gleam(brush: Brush, from: F64, to: F64, thickness: F64, color: Str) {
  brush.begin_path()
  brush.arc(center, center, rim - 11.0, from.to_radians(), to.to_radians())
  for step in 0..=30 {
    share = F64(step) / 30.0
    angle = (to + (from - to) * share).to_radians()
    radius = rim - 11.0 - thickness * 4.0 * share * (1.0 - share)
    brush.line_to(center + radius * angle.cos(), center + radius * angle.sin())
  }

  brush.fill_style = color
  brush.fill()
}

pub fn paint_base(brush: Brush, city: City, name: Str) {
  brush.begin_path()
  brush.move_to(center - 138.0, 440)
  brush.bezier_curve_to(center - 138.0, 470, center - 160.0, 480, center - 163.0, 514)
  brush.line_to(center + 163.0, 514)
  brush.bezier_curve_to(center + 160.0, 480, center + 138.0, 470, center + 138.0, 440)
  fill_lacquer(brush, city)
  trace_band(brush, foot_half_width, foot_top, foot_height)
  fill_lacquer(brush, city)

  brush.fill_style = fade_across(brush, center - 168.0, center + 168.0, brass)
  trace_band(brush, 148.0, 431.0, 12.0)
  brush.fill()
  trace_band(brush, 167.0, 509.0, 5.0)
  brush.fill()
  paint_plaque(brush, name)
}

// How many cells the globe reaches to the left of the glass's center, when it's turned by `angle`.
pub fn reach_to_left(angle: F64) -> F64 {
  foot = foot_half_width * angle.cos().abs() + (foot_top + foot_height - center) * angle.sin()
  max(rim + 3.0, foot)
}

fn fill_lacquer(brush: Brush, city: City) {
  brush.fill_style = Theme.of(city).lacquer
  brush.fill()
  brush.fill_style = fade_across(brush, center - 172.0, center + 172.0, sheen)
  brush.fill()
}

fn trace_band(brush: Brush, half_width: F64, top: F64, height: F64) {
  brush.begin_path()
  brush.round_rect(center - half_width, top, 2.0 * half_width, height, [5.0])
}

// The plaque grows to fit the name, and once it can grow no more, the letters shrink. When they're
// at their smallest, it takes a second line.
fn paint_plaque(brush: Brush, name: Str) {
  widest = 216.0
  for size in reverse 12..=26 {
    brush.font = "italic 600 {size}px Georgia, 'Times New Roman', serif"
    if brush.measure_text(name).width <= widest { break }
  }

  lines = wrap(name, 2, line => brush.measure_text(line).width <= widest)
  var width = 80.0
  for line in lines { width = max(width, brush.measure_text(line).width) }
  half_width = width / 2.0 + 22.0
  trace_band(brush, half_width, 456.0, 41.0)
  brush.fill_style = fade_down(brush, 456.0, 497.0, ["#f7e3a4", "#dcb25c", "#b58836"])
  brush.fill()
  trace_band(brush, half_width - 3.0, 459.0, 35.0)
  brush.stroke_style = "#6b4a1799"
  brush.line_width = 0.7
  brush.stroke()
  for side in [-1.0, 1.0] {
    fill_circle(brush, center + side * (half_width - 10.0), 476.5, 1.9, "#7a5720")
  }

  brush.fill_style = "#38230a"
  brush.text_align = :center
  brush.text_baseline = :middle
  top = if lines.size == 1 { 477.5 } else { 469.5 }
  for row, line in lines { brush.fill_text(line, center, top + 15.0 * F64(row)) }
}
