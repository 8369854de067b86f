// The collector's shelf, and the buttons that keep a globe on it.
import icons { Icon }
import ./cabinet { Cabinet }
import ./kept_names
import ./miniature { Miniature }
import ./names { is_same_city }
import ./paint/ornament
import ./stage
import ./undo

// In milliseconds. It's longer than a slow double click, and shorter than a change of mind.
const double_press = 750.0

// `name` is the one on show, and `on.renamed` is only about that globe.
pub view Shelf(name: Str, on.choose: Text, on.renamed: Text) {
  var is_cabinet_open = false
  live is_kept = kept_names.has(name)

  // The globe that was last kept or removed here, and when that press was made.
  var last_press: (Text, F64)? = none

  // One button does both, so the second half of a double click would reverse the first.
  fn keep_or_remove(pressed_at: F64) {
    if @last_press is some((last, at)) and last == name and pressed_at - at < double_press {
      return
    }

    @last_press = (Text(name), pressed_at)
    if @is_kept { undo.remove(name) } else { stage.ask_to_keep(name) }
  }

  <section class="shelf">
    <div class="heading">
      <h2>"Your shelf"</h2>
      <button class="small" on.click={keep_or_remove(event.time_stamp)}>
        if @is_kept {
          <Icon name={icons.x}/>"Remove this globe"
        } else {
          <Icon name={icons.plus}/>"Keep this globe"
        }
      </button>
    </div>
    if kept_names.spellings.is_empty() {
      <p class="hint plank">"The globes that you keep will stand here."</p>
    } else {
      <ul class="plank">
        for kept in kept_names.spellings key kept {
          <Souvenir name={kept} is_shown={is_same_city(kept, name)} on.choose={on.choose(kept)}/>
        }
      </ul>
    }
    <div class="actions">
      <button class="small" disabled={not @is_kept} on.click={stage.ask_to_keep_snow(name)}>
        <Icon name={icons.snowflake}/>"Keep this snow"
      </button>
      <button class="small" on.click={@is_cabinet_open = true}>
        <Icon name={icons.layout_grid}/>"Open the cabinet"
      </button>
    </div>
    if @is_cabinet_open {
      <Cabinet
        name={name}
        on.close={@is_cabinet_open = false}
        on.choose={on.choose(value)}
        on.renamed={on.renamed(value)}
      />
    }
  </section>
}

view Souvenir(name: Str, is_shown: Bool, on.choose) {
  <li>
    <a
      href="/?name={name}"
      aria-current={if is_shown { "page" }}
      on.click={if not opens_elsewhere(event) { on.choose() }}
    >
      <Miniature name={name} pixels={ornament.pixels / 2}/>
      <span>{name}</span>
    </a>
  </li>
}

fn opens_elsewhere(click: PointerEvent) -> Bool {
  click.ctrl or click.meta or click.shift or click.alt
}
