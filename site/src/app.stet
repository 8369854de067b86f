import browser
import ./framing { Framing }
import ./globe { Globe, Motion }
import ./paint/picture { Picture }

fn animate(canvas: HTMLCanvasElement) {
  pen = canvas.get_context("2d") else return
  var globe = Globe("Winterhaven")
  picture = Picture(globe.city, "Winterhaven", Framing(800.0, 800.0))
  loop {
    _ = await Window.next_frame()
    globe.advance(Motion {}, 1.0 / 60.0)
    picture.paint(pen, globe)
  }
}

view Page() {
  <canvas
    width="800"
    height="800"
    role="img"
    aria-label="A snow globe"
    on.mount={await animate(element)}
  ></canvas>
}
