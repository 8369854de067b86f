// Puts the picture of a globe together.
import browser
import ../city { City }
import ../framing { Framing }
import ../globe { Globe }
import ../grid
import ../vector { Vector }
import ./backdrop
import ./brush { Brush, layer_height, layer_width, new_layer, trace_glass }
import ./casing
import ./river
import ./skyline
import ./snowfall

pub type Picture { framing: Framing, sky: Brush, town: Brush, glass: Brush, base: Brush }

pub fn Picture.new(city: City, name: Str, framing: Framing) -> Picture {
  (sky, town) = (layer_in_glass(framing.scale), layer_in_glass(framing.scale))
  (glass, base) = (new_layer(framing.scale), new_layer(framing.scale))
  backdrop.paint(sky, city)
  skyline.paint(town, city)
  river.paint(town, city)
  casing.paint_glass(glass)
  casing.paint_base(base, city, name)
  Picture { framing, sky, town, glass, base }
}

pub fn Picture.paint(self, pen: CanvasRenderingContext2D, globe: Globe) {
  pen.reset_transform()
  pen.clear_rect(0, 0, pen.canvas.width, pen.canvas.height)
  center = @framing.center(Vector {}, 0.0)
  pen.translate(center.x, center.y)
  pen.scale(@framing.scale, @framing.scale)
  pen.translate(-grid.center.x, -grid.center.y)
  copy_layer(pen, @sky)
  snowfall.paint(pen, globe.snow)
  for layer in [@town, @glass, @base] { copy_layer(pen, layer) }
}

fn layer_in_glass(scale: F64) -> Brush {
  layer = new_layer(scale)
  trace_glass(layer)
  layer.clip()
  layer
}

fn copy_layer(pen: CanvasRenderingContext2D, layer: Brush) {
  pen.draw_image(layer.canvas, 0, 0, layer_width, layer_height)
}
