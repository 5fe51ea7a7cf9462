import icons { Icon }
import ../game
import ../keys
import ../presses
import ../rules/aim { Aim, highest_angle, lowest_angle, most_power }

// A slider keeps the arrow keys.
fn press_in_slider(event: KeyEvent) {
  if event.key.starts_with("Arrow") { event.stop_propagation() }

  // This scrolls to the throw, and takes the keyboard off a slider that's about to be disabled.
  if event.key == " " { keys.show_stage() }
}

pub view Controls() {
  live is_flying = game.phase == :flying

  <div class="controls" class.held-off={presses.is_held_off}>
    <label on.keydown={press_in_slider(event)}>
      <span>"Angle " <b>"{game.aim.angle}°"</b></span>
      <input
        type="range"
        aria-label="Angle"
        min={lowest_angle}
        max={highest_angle}
        disabled={@is_flying}
        value={game.aim.angle}
        on.input={game.set_aim(Aim { ..game.aim, angle: value })}
      />
    </label>
    <label on.keydown={press_in_slider(event)}>
      <span>"Power " <b>"{game.aim.power}"</b></span>
      <input
        type="range"
        aria-label="Power"
        min="1"
        max={most_power}
        disabled={@is_flying}
        value={game.aim.power}
        on.input={game.set_aim(Aim { ..game.aim, power: value })}
      />
    </label>
    // These aren't truly disabled, since a disabled button would lose the keyboard's focus.
    <button
      class="primary"
      aria-disabled={@is_flying}
      on.click={game.spring()}
      on.keydown={keys.keep_space(event)}
    >
      <Icon name={icons.rabbit}/>"Spring!"
    </button>
    <button
      aria-disabled={not @is_flying}
      on.click={game.finish()}
      on.keydown={keys.keep_space(event)}
    >
      <Icon name={icons.fast_forward}/>"Skip"
    </button>
  </div>
}
