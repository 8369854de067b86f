// Puts the picture of a globe together.
import browser
import ../city { City }
import ../framing { Framing }
import ../globe { Globe }
import ../grid
import ../hand { Hand }
import ../vector { Vector }
import ./backdrop
import ./brush { Brush, layer_height, layer_width, new_layer, trace_glass }
import ./casing
import ./river
import ./skyline
import ./snowfall

pub type Picture {
  pub readonly framing: Framing,
  sky: Brush,
  town: Brush,
  glass: Brush,
  base: Brush,
}

pub fn Picture.new(city: City, name: Str, framing: Framing) -> Picture {
  (sky, town) = (layer_in_glass(framing.scale), layer_in_glass(framing.scale))
  (glass, base) = (new_layer(framing.scale), new_layer(framing.scale))
  backdrop.paint(sky, city)
  skyline.paint(town, city)
  river.paint(town, city)
  casing.paint_glass(glass)
  casing.paint_base(base, city, name)
  Picture { framing, sky, town, glass, base }
}

pub fn Picture.paint(self, pen: CanvasRenderingContext2D, globe: Globe, hand: Hand) {
  pen.reset_transform()
  pen.clear_rect(0, 0, pen.canvas.width, pen.canvas.height)
  angle = hand.motion.angle
  center = @framing.center(hand.shift, angle)

  @aim(pen, center, angle)
  copy_layer(pen, @sky)
  snowfall.paint(pen, globe.snow)
  copy_layer(pen, @town)

  // The gleams on the glass come from the room, so they don't turn with it.
  @aim(pen, center, 0.0)
  copy_layer(pen, @glass)
  @aim(pen, center, angle)
  copy_layer(pen, @base)
}

// Sets the pen to draw in the grid's cells.
fn Picture.aim(self, pen: CanvasRenderingContext2D, center: Vector, angle: F64) {
  pen.set_transform(@framing.scale, 0, 0, @framing.scale, center.x, center.y)
  pen.rotate(angle)
  pen.translate(-grid.center.x, -grid.center.y)
}

fn layer_in_glass(scale: F64) -> Brush {
  layer = new_layer(scale)
  trace_glass(layer)
  layer.clip()
  layer
}

fn copy_layer(pen: CanvasRenderingContext2D, layer: Brush) {
  pen.draw_image(layer.canvas, 0, 0, layer_width, layer_height)
}
