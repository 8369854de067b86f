// The whole collection in rows, where it can be arranged.
import codec
import icons { Icon }
import router
import uploads
import extra/sortable { Sortable }
import widgets/dialog
import ./keeping
import ./kept_names
import ./miniature { Miniature }
import ./names { is_same_city }
import ./paint/ornament
import ./renaming { Renaming }
import ./transfer
import ./undo

// `name` is the one on show, and `on.renamed` is only about that globe.
pub view Cabinet(name: Str, on.close, on.choose: Text, on.renamed: Text) {
  var being_renamed: Text? = none

  fn choose(kept: Str) {
    on.choose(kept)
    router.push("/?name={kept}")
    on.close()
  }

  fn finish_renaming(kept: Str, new_name: Str) {
    if is_same_city(kept, name) { on.renamed(new_name) }
    @being_renamed = none

    // The globe has a new row by now, so the focus can't go back by itself.
    Window.focus(rename_button_id(new_name))
  }

  <dialog.Dialog class="cabinet dark" aria-labelledby="cabinet-title" on.close={on.close()}>
    <header>
      <hgroup>
        <h2 id="cabinet-title">"Your cabinet"</h2>
        <p class="hint">{kept_names.spellings.size.with_noun("globe", "globes")}</p>
      </hgroup>
      <div class="files">
        <button class="small" disabled={kept_names.spellings.is_empty()} on.click={transfer.save()}>
          <Icon name={icons.download}/>"Save the cabinet"
        </button>
        <uploads.FileButton
          class="small"
          multiple={false}
          aria-busy={transfer.add_from.running}
          on.files={for file in value { transfer.add_from(file) }}
        >
          <Icon name={icons.upload}/>"Add from a file"
        </uploads.FileButton>
      </div>
      <button class="close" aria-label="Close the cabinet" autofocus on.click={on.close()}>
        <Icon name={icons.x}/>
      </button>
    </header>
    <div class="case" tabindex="-1">
      if kept_names.spellings.is_empty() {
        <p class="hint bare">"The globes that you keep will stand here, each with its snow."</p>
      } else {
        <Sortable
          items={kept_names.spellings}
          id={kept => kept}
          name={kept => kept}
          label="Your globes"
          flow={:across}
          on.move={keeping.move(value.id, value.to.index - value.from.index)}
        >
          view row(kept) {
            <Exhibit
              name={kept}
              is_shown={is_same_city(kept, name)}
              on.choose={choose(kept)}
              on.rename={@being_renamed = kept}
            />
          }
        </Sortable>
      }
    </div>
  </dialog.Dialog>
  if @being_renamed is some(kept) {
    <Renaming
      name={kept}
      on.cancel={@being_renamed = none}
      on.renamed={finish_renaming(kept, value)}
    />
  }
}

fn rename_button_id(name: Str) -> HtmlName { "rename-{codec.hex(name)}" }

view Exhibit(name: Str, is_shown: Bool, on.choose, on.rename) {
  <div class="exhibit">
    <button class="choice" aria-current={if is_shown { "true" }} on.click={on.choose()}>
      <Miniature name={name} pixels={ornament.pixels}/>
      <span class="label" title={name}>{name}</span>
    </button>
    <button
      id={rename_button_id(name)}
      class="rename"
      aria-label="Rename {name}"
      title="Rename"
      on.click={on.rename()}
    >
      <Icon name={icons.pencil}/>
    </button>
    match miniature.state_of(name) {
      some(:damaged) => <small class="damaged">"Snow damaged"</small>
      some(:unread) => <small class="unread">"Couldn't read snow"</small>
      some(:missing | :found(_)) | none => {}
    }
    <div class="tools">
      <button
        aria-label="Move {name} earlier"
        aria-disabled={kept_names.spellings.first() == name}
        on.click={keeping.move(name, -1)}
      >
        <Icon name={icons.chevron_left}/>
      </button>
      <button aria-label="Remove {name}" on.click={undo.remove(name)}>
        <Icon name={icons.trash_2}/>
      </button>
      <button
        aria-label="Move {name} later"
        aria-disabled={kept_names.spellings.last() == name}
        on.click={keeping.move(name, 1)}
      >
        <Icon name={icons.chevron_right}/>
      </button>
    </div>
  </div>
}
