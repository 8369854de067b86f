// Puts the picture of a globe together.
import browser
import ../city { City }
import ../framing { Framing }
import ../globe { Globe }
import ../grid
import ../hand { Hand }
import ../vector { Vector }
import ./backdrop
import ./brush { Brush, layer_height, layer_width, new_layer, trace_glass }
import ./casing
import ./guides
import ./river
import ./skyline
import ./snowfall

pub type Handles = hidden | faint | lit

// `growth` goes from 0 to 1 as a new city rises.
pub data Look { growth: F64 = 1.0, shows_currents: Bool = false, handles: Handles = :hidden }

pub type Picture {
  pub readonly name: Text,
  pub readonly framing: Framing,
  sky: Brush,
  town: Brush,
  glass: Brush,
  base: Brush,
}

pub fn Picture.new(name: Str, framing: Framing) -> Picture {
  // Every layer is of this name's city, and the plaque has the name itself.
  claim result.name == name
  claim before backdrop.paint(_, painted) { painted == City(name) }
  claim before skyline.paint(_, painted) { painted == City(name) }
  claim before river.paint(_, painted) { painted == City(name) }
  claim before casing.paint_base(_, painted, engraved) {
    painted == City(name) and engraved == name
  }

  city = City(name)
  (sky, town) = (layer_in_glass(framing.scale), layer_in_glass(framing.scale))
  (glass, base) = (new_layer(framing.scale), new_layer(framing.scale))
  backdrop.paint(sky, city)
  skyline.paint(town, city)
  river.paint(town, city)
  casing.paint_glass(glass)
  casing.paint_base(base, city, name)
  Picture { name, framing, sky, town, glass, base }
}

pub fn Picture.paint(self, pen: CanvasRenderingContext2D, globe: Globe, hand: Hand, look: Look) {
  // One city's snow is never painted among another's buildings.
  proved require globe.city == City(@name)

  pen.reset_transform()
  pen.clear_rect(0, 0, pen.canvas.width, pen.canvas.height)
  angle = hand.motion.angle
  center = @framing.center(hand.shift, angle)

  @aim(pen, center, angle)
  pen.global_alpha = if look.shows_currents { 0.3 } else { 1.0 }
  copy_layer(pen, @sky)
  pen.global_alpha = look.growth.powi(4)
  if look.shows_currents { guides.paint_currents(pen, globe.water) }
  snowfall.paint(pen, globe.snow)
  pen.global_alpha = 1
  if look.growth < 1.0 {
    copy_rising(pen, @town, 1.0 - (1.0 - look.growth).powi(3))
  } else {
    copy_layer(pen, @town)
  }

  // The gleams on the glass come from the room, so they don't turn with it.
  @aim(pen, center, 0.0)
  copy_layer(pen, @glass)
  @aim(pen, center, angle)
  copy_layer(pen, @base)
  if look.handles != :hidden { guides.paint_handles(pen, look.handles == :lit) }
}

pub fn Picture.paint_without_snow(self, pen: CanvasRenderingContext2D) {
  @aim(pen, @framing.center(Vector {}, 0.0), 0.0)
  for layer in [@sky, @town, @glass, @base] { copy_layer(pen, layer) }
}

// Sets the pen to draw in the grid's cells.
fn Picture.aim(self, pen: CanvasRenderingContext2D, center: Vector, angle: F64) {
  pen.set_transform(@framing.scale, 0, 0, @framing.scale, center.x, center.y)
  pen.rotate(angle)
  pen.translate(-grid.center.x, -grid.center.y)
}

fn layer_in_glass(scale: F64) -> Brush {
  layer = new_layer(scale)
  trace_glass(layer)
  layer.clip()
  layer
}

fn copy_layer(pen: CanvasRenderingContext2D, layer: Brush) {
  pen.draw_image(layer.canvas, 0, 0, layer_width, layer_height)
}

// Copies a layer, with all that's above the ground squashed to a share of its height.
fn copy_rising(pen: CanvasRenderingContext2D, layer: Brush, share: F64) {
  (width, height) = (F64(layer.canvas.width), F64(layer.canvas.height))
  ground = F64(grid.ground_row)
  cut = height * ground / layer_height
  pen.draw_image(
    layer.canvas,
    0,
    0,
    width,
    cut,
    0,
    ground * (1.0 - share),
    layer_width,
    ground * share,
  )
  pen.draw_image(
    layer.canvas,
    0,
    cut,
    width,
    height - cut,
    0,
    ground,
    layer_width,
    layer_height - ground,
  )
}
