// A snow globe to shake and twist, with a city that's grown from any name.
import icons { Icon }
import ./stage { Stage }

view Page() {
  <main class="dark">
    <header>
      <h1>"City in a " <em>"Snow Globe"</em></h1>
    </header>
    <Stage name="Winterhaven"/>
    <Moves/>
  </main>
}

view Moves() {
  <section class="moves" aria-label="Move the globe">
    <div>
      <button on.click={stage.shake()}><Icon name={icons.vibrate}/>"Shake"</button>
      <button on.click={stage.twist()}><Icon name={icons.rotate_cw}/>"Twist"</button>
      <button on.click={stage.turn_over()}>
        <Icon name={icons.arrow_down_up}/>
        if stage.is_overturned { "Set upright" } else { "Turn over" }
      </button>
    </div>
    <p class="hint">"Drag the glass to shake it, or drag around its rim to twist."</p>
  </section>
}
