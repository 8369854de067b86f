// Below the streets there's an embankment, and a river that reflects the city.
import browser
import ../city { City }
import ../dice { Dice }
import ../grid { ground_row }
import ./brush {
  Brush, fade_down, fill_arch, fill_box, fill_circle, glow, layer_height, layer_width,
}
import ./theme { Theme }

const street = F64(ground_row) - 0.5
const waterline = street + 20.0
const river_depth = 70.0

// The reflection is copied from the layer, so the skyline has to be on it already.
pub fn paint(brush: Brush, city: City) {
  theme = Theme.of(city)
  paint_embankment(brush, theme)
  above = brush.canvas.transfer_to_image_bitmap()
  brush.draw_image(above, 0, 0, layer_width, layer_height)
  brush.fill_style =
    fade_down(brush, waterline, waterline + river_depth, [theme.haze, theme.sky[0]])
  brush.fill_rect(0, waterline, layer_width, layer_height)
  paint_reflection(brush, above, city.seed)
  above.close()
}

fn paint_embankment(brush: Brush, theme: Theme) {
  fill_box(brush, 0.0, street, layer_width, waterline - street + 1.0, "#443f5a")
  fill_box(brush, 0.0, street, layer_width, 3.0, "#7d7790")
  for bay in 0..16 {
    left = F64(bay) * 30.0
    fill_arch(brush, left + 4.5, street + 6.0, 21.0, 15.0, "#5d5773")
    fill_arch(brush, left + 6.0, street + 7.5, 18.0, 13.5, theme.sky[0])
    glow(brush, left, street + 9.0, 9.0, "255 190 100", 0.8)
    fill_circle(brush, left, street + 9.0, 1.3, "#ffe2a0")
  }
}

// Each ripple shows a slice of what's above, nudged to one side.
fn paint_reflection(brush: Brush, above: ImageBitmap, seed: u32) {
  var dice = Dice(seed)
  scale = F64(above.height) / layer_height
  for ripple in 0..60 {
    depth = F64(ripple)
    nudge = dice.amount(-1.0, 1.0) * (1.0 + depth / 16.0)
    top = (waterline - 2.0 - depth * 2.4) * scale
    brush.global_alpha = 0.62 * (1.0 - depth / river_depth)
    brush.draw_image(
      above,
      0,
      top,
      above.width,
      2.0 * scale,
      nudge,
      waterline + depth,
      layer_width,
      1.1,
    )
  }

  brush.global_alpha = 1
}
