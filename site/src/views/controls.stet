import icons { Icon }
import ../game
import ../rules/aim { Aim, highest_angle, lowest_angle, most_power }

pub view Controls() {
  live is_flying = game.phase == :flying

  <div class="controls">
    <label>
      <span>"Angle " <b>"{game.aim.angle}°"</b></span>
      <input
        type="range"
        aria-label="Angle"
        min={lowest_angle}
        max={highest_angle}
        disabled={@is_flying}
        value={game.aim.angle}
        on.input={game.set_aim(Aim { ..game.aim, angle: value })}
      />
    </label>
    <label>
      <span>"Power " <b>"{game.aim.power}"</b></span>
      <input
        type="range"
        aria-label="Power"
        min="1"
        max={most_power}
        disabled={@is_flying}
        value={game.aim.power}
        on.input={game.set_aim(Aim { ..game.aim, power: value })}
      />
    </label>
    // These aren't truly disabled, since a disabled button would lose the keyboard's focus.
    <button class="primary" aria-disabled={@is_flying} on.click={game.spring()}>
      <Icon name={icons.rabbit}/>"Spring!"
    </button>
    <button aria-disabled={not @is_flying} on.click={game.finish()}>
      <Icon name={icons.fast_forward}/>"Skip"
    </button>
  </div>
}
