// The buttons and keys that move the globe.
import icons { Icon }
import widgets/shortcuts { Command, Listener }
import ./stage

type Move = shake | twist | turn_over | tilt_left | tilt_right | show_currents

const tilt_degrees = 15.0

live commands = [
  Command { id: Move.shake, label: "Shake", keys: "s" },
  Command { id: Move.twist, label: "Twist", keys: "t" },
  Command { id: Move.turn_over, label: "Turn over", keys: "u" },
  Command { id: Move.tilt_left, label: "Tilt left", keys: "left" },
  Command { id: Move.tilt_right, label: "Tilt right", keys: "right" },
  Command { id: Move.show_currents, label: "Show the currents", keys: "c" },
]

var listener = Listener()
pub var shows_currents = false

pub fn press(key: KeyEvent) {
  move = @listener.press(key, @commands) else return
  if key.repeat and move is :turn_over | :show_currents { return }
  match move {
    :shake => stage.shake()
    :twist => stage.twist()
    :turn_over => stage.turn_over()
    :tilt_left => stage.tilt(-tilt_degrees)
    :tilt_right => stage.tilt(tilt_degrees)
    :show_currents => @shows_currents = not @shows_currents
  }
}

pub view Moves() {
  <section class="moves" aria-label="Move the globe">
    <div>
      <button data-tip="Stir up the snow" data-tip-keys="S" on.click={stage.shake()}>
        <Icon name={icons.vibrate}/>"Shake"
      </button>
      <button data-tip="Set the water swirling" data-tip-keys="T" on.click={stage.twist()}>
        <Icon name={icons.rotate_cw}/>"Twist"
      </button>
      <button
        data-tip="Gather the snow in the crown, then right it for a blizzard"
        data-tip-keys="U"
        on.click={stage.turn_over()}
      >
        <Icon name={icons.arrow_down_up}/>
        if stage.is_overturned { "Set upright" } else { "Turn over" }
      </button>
    </div>
    <p class="hint">
      "Drag the glass to and fro to shake it, or drag around its rim to twist it."
      <span class="keys">" The ← and → keys tilt it."</span>
    </p>
    <p class="currents">
      <label>
        <input type="checkbox" role="switch" checked={edit @shows_currents}/>
        "Show the currents"
      </label>
      if @shows_currents {
        <span class="clockwise" role="img" aria-label="Gold lines turn clockwise">
          <Icon name={icons.rotate_cw}/>
        </span>
        <span class="counterclockwise" role="img" aria-label="Blue lines turn counterclockwise">
          <Icon name={icons.rotate_ccw}/>
        </span>
      }
    </p>
  </section>
}
