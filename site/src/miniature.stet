// A kept globe in miniature, for the shelf and the cabinet. There may be hundreds, so each is only
// painted when it's scrolled into view, and then remembered.
import browser
import fnv
import ./keeping
import ./paint/ornament

pub type Trouble = damaged | out_of_reach

// `edition` is that of the kept snow when this was last compared with it.
data Painting { canvas: HTMLCanvasElement, fingerprint: u32?, edition: Int, trouble: Trouble? }

var paintings = Map<Text, Painting>()

// A name is here twice if it can be seen both on the shelf and in the cabinet.
var in_view = List<Text>()
live next_to_paint = @in_view.first_where(name => @paintings.get(name)?.edition != keeping.edition)

pub fn trouble_with(name: Str) -> Trouble? { (try @paintings.get(name)).trouble }

fn paint_again(name: Str) { _ = @paintings.swap_remove(name) }

// When the browser restarts its graphics, it wipes these as well as the canvases on the page.
task notice_wiped_paintings {
  restart on @paintings.values().map(painting => painting.canvas)

  for name, painting in copy @paintings {
    painting.canvas.on_contextrestored(_ => paint_again(name))
  }

  await until false
}

pub view Miniature(name: Str, pixels: Int) {
  var target: HTMLCanvasElement? = none
  var is_in_view = false

  fn observe(canvas: HTMLCanvasElement) {
    @target = canvas
    canvas.on_contextrestored(_ => paint_again(name))
    IntersectionObserver(entries => {
      for entry in entries { @is_in_view = entry.is_intersecting }
    }).observe(canvas)
  }

  task ask_for_painting {
    run while @is_in_view

    // Snow that was out of reach gets another try each time that its globe comes into view.
    wanted = Text(name)
    if trouble_with(wanted) == :out_of_reach { paint_again(wanted) }
    @in_view.push(wanted)
    _listed =
      on_exit(() => _ = @in_view.remove(@in_view.find(wanted) else panic("it was added above")))
    await until false
  }

  task show_painting {
    run while @is_in_view
    restart on @paintings.get(name)?.edition

    canvas = @target else return
    if @paintings.get(name) is some(painting) { show(painting, canvas) }
  }

  <canvas width={pixels} height={pixels} aria-hidden="true" on.mount={observe(element)}></canvas>
}

fn show(painting: Painting, canvas: HTMLCanvasElement) {
  pen = canvas.get_context("2d") else return
  pen.clear_rect(0, 0, canvas.width, canvas.height)
  pen.draw_image(painting.canvas, 0, 0, canvas.width, canvas.height)
}

// They're painted one after another, so that a full cabinet doesn't hold up the page.
task paint_in_turn {
  loop {
    await until @next_to_paint is not none
    if @next_to_paint is some(name) { await bring_up_to_date(name) }
  }
}

fn bring_up_to_date(take name: Text) {
  edition = keeping.edition
  snow = await keeping.read_snow(name)
  fingerprint: u32? = match snow {
    :missing => none
    :not_text => 0
    :out_of_reach => 1
    :found(text) => fnv.hash_32(text)
  }

  if edit @paintings.get(name) is some(known) and known.fingerprint == fingerprint {
    known.edition = edition
    return
  }

  kept = snow.open(name)
  canvas = match kept {
    :sound(globe) => ornament.paint(globe, name)
    else => ornament.paint_without_snow(name)
  }

  trouble: Trouble? = match kept {
    :damaged => :damaged
    :out_of_reach => :out_of_reach
    :nothing | :sound(_) => none
  }

  @paintings.retain((painted, _) => keeping.spellings.has(painted))
  @paintings[name] = Painting { canvas, fingerprint, edition, trouble }
}
