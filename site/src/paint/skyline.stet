// Paints the buildings, from the same outlines that the snow runs into.
import browser
import ../city { City }
import ../dice { Dice }
import ../part { Part }
import ./brush { Brush, fade_across, fill_arch, fill_box, fill_circle, glow }
import ./theme { Theme }

const lit_panes: List<Text> = ["#ffd47e", "#ffc25e", "#ffe5a8", "#f2a34e"]

pub fn paint(brush: Brush, city: City) {
  theme = Theme.of(city)
  var dice = Dice(city.seed)
  for part in city.parts {
    brush.save()
    trace_outline(brush, part)
    brush.fill_style = color_of(part, theme)
    brush.fill()
    shade(brush, part)
    brush.clip()
    paint_facade(brush, part, edit dice)
    brush.restore()
  }
}

fn color_of(part: Part, theme: Theme) -> Text {
  match part.material {
    :masonry => theme.masonry[part.tint % theme.masonry.size]
    :stone => "#8f8796"
    :tile => "#4a2a35"
    :copper => "#3a9484"
    :gold => "#dba43f"
    :needles => "#1d5a48"
  }
}

// A cell reaches half a cell each way from its own row and column. The foot goes a little further,
// so that no seam shows between one part and the next.
fn trace_outline(brush: Brush, part: Part) {
  steps = if part.outline == :block { 1 } else { 32 }
  brush.begin_path()
  for side in [1.0, -1.0] {
    for step in 0..=steps {
      depth = F64(if side > 0.0 { step } else { steps - step }) / F64(steps)
      x = F64(part.column) + side * (part.half_width_at(depth) + 0.4)
      brush.line_to(x, F64(part.top) - 0.5 + depth * (F64(part.height) + 0.5))
    }
  }
}

// Lights the outline that has just been traced, from the left.
fn shade(brush: Brush, part: Part) {
  colors: List<Text> = if part.outline == :block {
    ["#ffffff1c", "#00000000", "#0000102e", "#00001055"]
  } else {
    ["#ffffff08", "#ffffff40", "#00000010", "#00001050", "#00001080"]
  }

  (left, right) = (F64(part.column - part.half_width), F64(part.column + part.half_width))
  brush.fill_style = fade_across(brush, left, right, colors)
  brush.fill()
}

// The size of a window, and of the bay that it's in the middle of.
data Glazing { width: F64, height: F64, bay_width: Int, bay_height: Int }

fn paint_facade(brush: Brush, part: Part, edit dice: Dice) {
  glazing = match part.facade {
    :blank => return
    :clock => return paint_clock(brush, part, edit dice)
    :windows => Glazing { width: 3.2, height: 4.8, bay_width: 7, bay_height: 9 }
    :ribbons => Glazing { width: 2.2, height: 5.2, bay_width: 4, bay_height: 6 }
    :arches => Glazing { width: 3.8, height: 9.5, bay_width: 7, bay_height: 16 }
  }

  across = max((2 * part.half_width - 2) / glazing.bay_width, 1)
  down = max((part.height - 4) / glazing.bay_height, 1)
  for floor in 0..down {
    y = F64(part.top) + F64(part.height) / 2.0 + from_middle(floor, down) * F64(glazing.bay_height)
    for bay in 0..across {
      x = F64(part.column) + from_middle(bay, across) * F64(glazing.bay_width)
      is_lit = dice.chance(if part.facade == :ribbons { 42 } else { 62 })
      color = if is_lit { dice.pick(lit_panes) } else { "#0a102888" }
      if is_lit { glow(brush, x, y, 9.0, "255 180 90", 0.3) }
      (left, top) = (x - glazing.width / 2.0, y - glazing.height / 2.0)
      if part.facade == :arches {
        fill_arch(brush, left, top, glazing.width, glazing.height, color)
      } else {
        fill_box(brush, left, top, glazing.width, glazing.height, color)
      }
    }
  }
}

fn from_middle(index: Int, count: Int) -> F64 { F64(index) - F64(count - 1) / 2.0 }

fn paint_clock(brush: Brush, part: Part, edit dice: Dice) {
  (x, y) = (F64(part.column), F64(part.top) + F64(part.height) / 2.0)
  glow(brush, x, y, 26.0, "255 200 110", 0.8)
  fill_circle(brush, x, y, 10.5, "#b98a3a")
  fill_circle(brush, x, y, 9.0, "#ffe9b0")
  brush.begin_path()
  for length in [5.0, 7.5] {
    angle = dice.amount(0.0, 360.0).to_radians()
    brush.move_to(x, y)
    brush.line_to(x + length * angle.cos(), y + length * angle.sin())
  }

  brush.stroke_style = "#33232b"
  brush.line_width = 1.2
  brush.line_cap = :round
  brush.stroke()
}
