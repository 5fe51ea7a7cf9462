import ../rules/hall { Hat, reach }
import ../rules/hats { Rule }
import ../rules/scene { HatState }
import ./rabbit { RabbitFace }

// A hat in the hall, with the halo that shows its reach and a pip for each of its uses.
pub view HangingHat(hat: Hat, state: HatState) {
  <g
    class="hat rule-{hat.rule.name}"
    class.busy={state.is_busy}
    class.spent={state.uses_left == 0 and not state.is_busy}
    transform="translate({hat.center.x} {hat.center.y})"
  >
    <circle class="halo" r={reach}/>
    <TopHat rule={hat.rule} tilt={hat.tilt}/>
    if state.is_holding {
      <g class="waiting" transform="rotate({hat.tilt}) translate(0 -30)"><RabbitFace/></g>
    }
    for pip in 0..hat.uses {
      <circle
        class="pip"
        class.lit={pip < state.uses_left}
        cx={15 * pip - 15 * (hat.uses - 1) / 2}
        cy="56"
        r="5"
      />
    }
  </g>
}

// A hat's letter is on a disc, or on a star if the hat is under a spell.
pub view HatLabel(hat: Hat, letter: Str, is_under_spell: Bool) {
  <g class="hat-label" transform="translate({hat.center.x} {hat.center.y})">
    <g transform="translate(-46 38)">
      <g class="plaque">
        if is_under_spell {
          <path
            class="spell"
            d="M 0 -20 L 5 -12 L 14 -14 L 12 -5 L 20 0 L 12 5 L 14 14 L 5 12 L 0 20 L -5 12 L -14 14 L -12 5 L -20 0 L -12 -5 L -14 -14 L -5 -12 Z"
          />
        } else {
          <circle r="13"/>
        }
        <text class="letter" dy="0.35em">{letter}</text>
      </g>
    </g>
  </g>
}

// The hat is upside down, as a magician holds it. Its sign stays level, to be easy to read.
pub view TopHat(rule: Rule, tilt: F64) {
  <g class="top-hat rule-{rule.name}" transform="rotate({tilt})">
    <g class="body">
      <path class="crown" d="M -23 -20 Q -22 8 -27 29 Q 0 39 27 29 Q 22 8 23 -20 Z"/>
      <path class="sheen" d="M -18 -14 Q -17 8 -21 29 L -14 31 Q -12 8 -13 -14 Z"/>
      <path class="band" d="M -23 -18 V -9 Q 0 -2 23 -9 V -18 Z"/>
      <ellipse class="brim" cy="-22" rx="36" ry="9.5"/>
      <ellipse class="opening" cy="-23" rx="23" ry="5.5"/>
      if rule == :swallow {
        <path
          class="teeth"
          d="M -18 -20 l 4 -8 l 5 9 l 4 -9 l 5 10 l 5 -10 l 4 9 l 5 -9 l 4 8 Q 0 -15 -18 -20"
        />
      }
    </g>
    <text class="sign" transform="translate(0 13) rotate({-tilt})" dy="0.34em">{rule.sign}</text>
  </g>
}
