// The collector's shelf, which is kept in the browser.
import browser
import icons { Icon }
import storage
import ./collection { Collection, is_same_city }
import ./framing { Framing }
import ./names { engraved }
import ./paint/picture { Picture }
import ./vector { Vector }

const miniature = Framing { pivot: Vector { x: 70.0, y: 80.0 }, scale: 0.25 }

live saved = storage.slot("shelf", Collection {})

pub view Shelf(name: Str) {
  live souvenirs = @saved.value.on_show().map(kept => engraved(kept))
  live is_kept = @saved.value.has(name)

  fn keep_or_remove() {
    (city, was_kept) = (Text(name), @is_kept)
    @saved.change(it => if was_kept { it.remove(city) } else { it.keep(city) })
  }

  <section class="shelf">
    <div class="heading">
      <h2>"Your shelf"</h2>
      <button class="small" on.click={keep_or_remove()}>
        if @is_kept {
          <Icon name={icons.x}/>"Remove this globe"
        } else {
          <Icon name={icons.plus}/>"Keep this globe"
        }
      </button>
    </div>
    if @souvenirs.is_empty() {
      <p class="hint plank">"The globes that you keep will stand here."</p>
    } else {
      <ul class="plank">
        for position, kept in @souvenirs key kept {
          <Souvenir name={kept} position={position} is_shown={is_same_city(kept, name)}/>
        }
      </ul>
    }
  </section>
}

view Souvenir(name: Str, position: Int, is_shown: Bool) {
  // They're painted one after another, so that a long shelf doesn't hold up the page.
  fn paint(canvas: HTMLCanvasElement) {
    await sleep(40ms * position)
    pen = canvas.get_context("2d") else return
    Picture(name, miniature).paint_without_snow(pen)
  }

  <li>
    <a href="/?name={name}" aria-current={if is_shown { "page" }}>
      <canvas width="140" height="160" aria-hidden="true" on.mount={await paint(element)}></canvas>
      <span>{name}</span>
    </a>
  </li>
}
