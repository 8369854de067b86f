// Paints a small picture of a globe, which stands on the picture's lower edge however it's tilted.
import browser
import math { pi }
import ../city { City }
import ../framing { Framing }
import ../globe { Globe }
import ../hand { Hand }
import ../vector { Vector }
import ./casing { reach_to_left }
import ./picture { Look, Picture }

pub const pixels = 288

// At its widest, from a corner of its foot across the glass, a globe is a little less than this.
const cells = 580.0

pub fn paint(globe: Globe, name: Str) -> HTMLCanvasElement {
  require globe.city == City(name)

  pen = new_pen()
  Picture(name, standing(globe.tilt)).paint(pen, globe, Hand(globe.tilt), Look {})
  pen.canvas
}

pub fn paint_without_snow(name: Str) -> HTMLCanvasElement {
  pen = new_pen()
  Picture(name, standing(0.0)).paint_without_snow(pen)
  pen.canvas
}

fn new_pen() -> CanvasRenderingContext2D {
  canvas = document.create_element("canvas")
  canvas.width = pixels
  canvas.height = pixels
  canvas.get_context("2d") else panic("a new canvas has a 2D context")
}

fn standing(tilt: F64) -> Framing {
  scale = F64(pixels) / cells
  center = Vector {
    x: (cells + reach_to_left(tilt) - reach_to_left(-tilt)) / 2.0,
    y: cells - reach_to_left(pi / 2.0 - tilt),
  }

  from_pivot = Framing { pivot: Vector {}, scale }.center(Vector {}, tilt)
  Framing { pivot: center * scale - from_pivot, scale }
}
