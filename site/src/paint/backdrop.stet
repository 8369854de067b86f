// Like a real souvenir, the globe has a scene painted on its back wall. The snow passes in front.
import browser
import math { tau }
import ../city { City }
import ../dice { Dice }
import ../grid { ground_row }
import ./brush { Brush, fade_down, fill_box, fill_circle, glow, layer_height, layer_width }
import ./theme { Theme }

const horizon = F64(ground_row)

pub fn paint(brush: Brush, city: City) {
  theme = Theme.of(city)
  var dice = Dice(~city.seed)
  brush.fill_style = fade_down(brush, 20.0, horizon - 50.0, theme.sky)
  brush.fill_rect(0, 0, layer_width, layer_height)
  if theme.has_aurora { paint_aurora(brush, edit dice) } else { paint_moon(brush, edit dice) }
  paint_stars(brush, edit dice)
  paint_hills(brush, "{theme.haze}55", dice.amount(95.0, 135.0), edit dice)
  paint_hills(brush, "{theme.haze}66", dice.amount(65.0, 90.0), edit dice)
  paint_suburbs(brush, theme, edit dice)
}

// The stars are faint, gold and pointed, so that they aren't taken for flakes that have stuck.
fn paint_stars(brush: Brush, edit dice: Dice) {
  for _ in 0..46 {
    (x, y, ray) = (dice.amount(20.0, 460.0), dice.amount(10.0, 190.0), dice.amount(1.0, 2.8))
    brush.fill_style = "rgb(255 214 140 / {0.75 - y / 280.0})"
    brush.begin_path()
    brush.move_to(x, y - ray)
    for (across, down) in [(ray, 0.0), (0.0, ray), (-ray, 0.0), (0.0, -ray)] {
      brush.quadratic_curve_to(x, y, x + across, y + down)
    }

    brush.fill()
  }
}

fn paint_moon(brush: Brush, edit dice: Dice) {
  (x, y, radius) = (dice.amount(130.0, 355.0), dice.amount(85.0, 120.0), dice.amount(19.0, 25.0))
  glow(brush, x, y, 110.0, "255 230 190", 0.22)

  lean = dice.amount(0.2, 0.7)
  brush.begin_path()
  brush.ellipse(x, y, radius, radius, lean, -tau / 4.0, tau / 4.0)
  brush.ellipse(x, y, radius * 0.4, radius, lean, tau / 4.0, -tau / 4.0, counterclockwise: true)
  brush.fill_style = "#ffe9b8"
  brush.fill()
}

fn paint_aurora(brush: Brush, edit dice: Dice) {
  for (rgb, level) in [("150 110 255", 100.0), ("70 255 170", 150.0)] {
    phase = dice.amount(0.0, tau)
    for column in 0..480 {
      x = F64(column)
      hem = level + 30.0 * (x / 70.0 + phase).sin() + 9.0 * (x / 23.0 - phase).sin()
      strength = 0.11 + 0.05 * (x / 31.0 + phase).sin() + dice.amount(0.0, 0.03)
      colors = [0.0, 0.1, 0.25, 0.5, 1.0, 0.0].map(share => "rgb({rgb} / {share * strength})")
      brush.fill_style = fade_down(brush, hem - 105.0, hem, colors)
      brush.fill_rect(x, hem - 105.0, 3, 105)
    }
  }
}

fn paint_hills(brush: Brush, color: Str, height: F64, edit dice: Dice) {
  (phase, breadth) = (dice.amount(0.0, tau), dice.amount(38.0, 70.0))
  brush.begin_path()
  brush.move_to(0, horizon)
  for x in 0..=480 by 12 {
    peak = 1.15 - 0.4 * (F64(x) / breadth + phase).sin().abs()
    brush.line_to(x, horizon - height * peak + dice.amount(-4.0, 4.0))
  }

  brush.line_to(layer_width, horizon)
  brush.fill_style = color
  brush.fill()
}

fn paint_suburbs(brush: Brush, theme: Theme, edit dice: Dice) {
  var left = 0.0
  while left < layer_width {
    (width, height) = (dice.amount(8.0, 17.0), dice.amount(22.0, 62.0))
    fill_box(brush, left, horizon - height, width + 0.5, height, theme.haze)
    for _ in 0..4 {
      (x, y) = (left + dice.amount(2.0, width - 2.0), horizon - dice.amount(4.0, height - 3.0))
      fill_box(brush, x, y, 1.2, 1.6, "#ffcf8a70")
    }

    left += width
  }
}
