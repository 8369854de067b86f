// A kept globe in miniature, for the shelf and the cabinet. There may be hundreds, so each is only
// painted when it's scrolled into view, and then remembered.
import browser
import fnv
import ./kept_names
import ./kept_snow { Kept, checked }
import ./paint/ornament
import ./snow_files

data Painting {
  canvas: HTMLCanvasElement,
  // The snow's file as it was read, with a hash for its text. While that stays the same, the snow
  // needn't be checked or painted again.
  fingerprint: Kept<u32>,
  // The edition of the snow files when that was last compared.
  edition: Int,
  // What the check found.
  state: Kept<()>,
}

var paintings = Map<Text, Painting>()

// A name is here twice if it can be seen both on the shelf and in the cabinet.
var in_view = List<Text>()

live next_to_paint =
  @in_view.first_where(name => @paintings.get(name)?.edition != snow_files.edition)

// This is none until the globe has been painted.
pub fn state_of(name: Str) -> Kept<()>? { @paintings.get(name)?.state }

fn paint_again(name: Str) { _ = @paintings.swap_remove(name) }

// When the browser restarts its graphics, it wipes these as well as the canvases on the page.
task notice_wiped_paintings {
  restart on @paintings.values().map(painting => painting.canvas)

  for name, painting in copy @paintings {
    painting.canvas.on_contextrestored(_ => paint_again(name))
  }

  await until false
}

pub view Miniature(name: Str, pixels: Int) {
  var target: HTMLCanvasElement? = none
  var is_in_view = false

  fn observe(canvas: HTMLCanvasElement) {
    @target = canvas
    canvas.on_contextrestored(_ => paint_again(name))
    IntersectionObserver(entries => {
      for entry in entries { @is_in_view = entry.is_intersecting }
    }).observe(canvas)
  }

  task ask_for_painting {
    run while @is_in_view

    // Unread snow gets another try each time that its globe comes into view.
    wanted = Text(name)
    if state_of(wanted) == :unread { paint_again(wanted) }
    @in_view.push(wanted)
    _listed =
      on_exit(() => _ = @in_view.remove(@in_view.find(wanted) else panic("it was added above")))
    await until false
  }

  task show_painting {
    run while @is_in_view
    restart on @paintings.get(name)?.edition

    canvas = @target else return
    if @paintings.get(name) is some(painting) { show(painting, canvas) }
  }

  <canvas width={pixels} height={pixels} aria-hidden="true" on.mount={observe(element)}></canvas>
}

fn show(painting: Painting, canvas: HTMLCanvasElement) {
  pen = canvas.get_context("2d") else return
  pen.clear_rect(0, 0, canvas.width, canvas.height)
  pen.draw_image(painting.canvas, 0, 0, canvas.width, canvas.height)
}

// They're painted one after another, so that a full cabinet doesn't hold up the page.
task paint_in_turn {
  loop {
    await until @next_to_paint is not none
    if @next_to_paint is some(name) { await bring_up_to_date(name) }
  }
}

fn bring_up_to_date(take name: Text) {
  edition = snow_files.edition
  file = await snow_files.read(snow_files.key_of(name))
  fingerprint = file.map(text => fnv.hash_32(text))
  if edit @paintings.get(name) is some(known) and known.fingerprint == fingerprint {
    known.edition = edition
    return
  }

  kept = checked(file, name)
  canvas = match kept {
    :found(sound) => ornament.paint(sound.globe, name)
    else => ornament.paint_without_snow(name)
  }

  @paintings.retain((painted, _) => kept_names.spellings.has(painted))
  @paintings[name] = Painting { canvas, fingerprint, edition, state: kept.map(_ => ()) }
}
