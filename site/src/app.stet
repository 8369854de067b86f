// A snow globe to shake and twist, with a city that's grown from any name.
import icons { Icon }
import widgets/toasts
import widgets/tooltips
import ./moves { Moves }
import ./names { is_same_city }
import ./sharing { Sharing }
import ./shelf { Shelf }
import ./stage { Stage }
import ./tally { Tally }

// The address follows what's typed, so a link to it gives the same city.
view Page(edit name: Text = names.first_name) at "/" {
  var shown = names.engraved(@name)

  // A city grows when the typing pauses.
  task follow_typing {
    restart on @name

    await sleep(250ms)
    @shown = names.engraved(@name)
  }

  // There's no typing to wait for when a kept globe is chosen.
  fn choose(kept: Str) {
    if is_same_city(kept, @shown) { stage.ask_for_kept_snow() }
    @shown = kept
  }

  // The stage fetches the kept snow, unless this is only a new spelling.
  fn follow_rename(new_name: Str) {
    @name = new_name
    @shown = new_name
  }

  <title>"{@shown} in a Snow Globe"</title>
  <main class="dark" on.keydown={moves.press(event)}>
    <header>
      <h1>"City in a " <em>"Snow Globe"</em></h1>
      <NameField name={edit @name}/>
    </header>
    <Stage name={@shown} shows_currents={moves.shows_currents}/>
    <Moves/>
    <Tally census={stage.snow_count}/>
    <Shelf name={@shown} on.choose={choose(value)} on.renamed={follow_rename(value)}/>
    <Sharing/>
    <tooltips.Tooltips/>
    <toasts.ToastList/>
  </main>
}

view NameField(edit name: Text) {
  fn surprise() {
    choices = names.other_than(@name)
    @name = choices[Random.below(choices.size)]
  }

  <div class="naming">
    <label>
      "Type any name, and a city grows from it"
      <input value={edit @name} placeholder="Nowhere" autocomplete="off" spellcheck="false"/>
    </label>
    <button aria-label="Surprise me" data-tip="Surprise me" on.click={surprise()}>
      <Icon name={icons.dices}/>
    </button>
  </div>
}
