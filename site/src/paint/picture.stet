// Puts the picture of a globe together.
import browser
import ../city { City }
import ../framing { Framing }
import ../globe { Globe }
import ../grid
import ../vector { Vector }
import ./brush { layer_height, layer_width, new_layer }
import ./skyline
import ./snowfall
import ./theme { Theme }

pub type Picture { framing: Framing, sky: OffscreenCanvas, town: OffscreenCanvas }

pub fn Picture.new(city: City, framing: Framing) -> Picture {
  (sky, town) = (new_layer(framing.scale), new_layer(framing.scale))
  brush.trace_glass(sky)
  sky.fill_style = brush.fade_down(sky, 0.0, F64(grid.ground_row), Theme.of(city).sky)
  sky.fill()
  skyline.paint(town, city)
  Picture { framing, sky: sky.canvas, town: town.canvas }
}

pub fn Picture.paint(self, pen: CanvasRenderingContext2D, globe: Globe) {
  pen.reset_transform()
  pen.clear_rect(0, 0, pen.canvas.width, pen.canvas.height)
  center = @framing.center(Vector {}, 0.0)
  pen.translate(center.x, center.y)
  pen.scale(@framing.scale, @framing.scale)
  pen.translate(-grid.center.x, -grid.center.y)
  pen.draw_image(@sky, 0, 0, layer_width, layer_height)
  snowfall.paint(pen, globe.snow)
  pen.draw_image(@town, 0, 0, layer_width, layer_height)
}
