// A snow globe to shake and twist, with a city that's grown from any name.
import icons { Icon }
import widgets/tooltips
import ./names
import ./stage { Stage }
import ./tally { Tally }

// The address follows what's typed, so a link to it gives the same city.
view Page(edit name: Text = names.first_name) at "/" {
  var shown = names.engraved(@name)
  var shows_currents = false

  // A city grows when the typing pauses.
  task follow_typing {
    restart on @name

    await sleep(250ms)
    @shown = names.engraved(@name)
  }

  <title>"{@shown} in a Snow Globe"</title>
  <main class="dark">
    <header>
      <h1>"City in a " <em>"Snow Globe"</em></h1>
      <NameField name={edit @name}/>
    </header>
    <Stage name={@shown} shows_currents={@shows_currents}/>
    <Moves shows_currents={edit @shows_currents}/>
    <Tally census={stage.snow_count}/>
    <tooltips.Tooltips/>
  </main>
}

view NameField(edit name: Text) {
  fn surprise() {
    choices = names.other_than(@name)
    @name = choices[Random.below(choices.size)]
  }

  <div class="naming">
    <label>
      "Type any name, and a city grows from it"
      <input
        value={edit @name}
        maxlength="40"
        placeholder="Nowhere"
        autocomplete="off"
        spellcheck="false"
      />
    </label>
    <button aria-label="Surprise me" data-tip="Surprise me" on.click={surprise()}>
      <Icon name={icons.dices}/>
    </button>
  </div>
}

view Moves(edit shows_currents: Bool) {
  <section class="moves" aria-label="Move the globe">
    <div>
      <button on.click={stage.shake()}><Icon name={icons.vibrate}/>"Shake"</button>
      <button on.click={stage.twist()}><Icon name={icons.rotate_cw}/>"Twist"</button>
      <button on.click={stage.turn_over()}>
        <Icon name={icons.arrow_down_up}/>
        if stage.is_overturned { "Set upright" } else { "Turn over" }
      </button>
    </div>
    <p class="hint">"Drag the glass to shake it, or its rim to twist it."</p>
    <p class="currents">
      <label>
        <input type="checkbox" role="switch" checked={edit @shows_currents}/>
        "Show the currents"
      </label>
      if @shows_currents {
        <span class="clockwise" role="img" aria-label="Gold lines turn clockwise">
          <Icon name={icons.rotate_cw}/>
        </span>
        <span class="counterclockwise" role="img" aria-label="Blue lines turn counterclockwise">
          <Icon name={icons.rotate_ccw}/>
        </span>
      }
    </p>
  </section>
}
