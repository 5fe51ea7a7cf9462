// What stands on the floor of the stage.
import ../rules/aim { Aim }
import ../rules/scene { basket }
import ../rules/stage { spring }
import ./rabbit { Rabbit, RabbitFace }

pub view Spring(aim: Aim, is_loaded: Bool) {
  // More power squeezes the coil shorter.
  live coil = if is_loaded { 0.7 - 0.03 * F64(aim.power) } else { 0.7 }
  live foot = spring - aim.arc().heading * (20.0 + 48.0 * @coil)

  <path class="trestle" d="M 90 630 H 130 M 110 630 Q 110 606 {@foot.x} {@foot.y}"/>
  <g transform="translate({spring.x} {spring.y}) rotate({90 - aim.angle})">
    <g class.twanging={not is_loaded}>
      <path
        class="coil"
        transform="translate(0 20) scale(1 {@coil})"
        d="M 0 0 l 12 4 l -24 8 l 24 8 l -24 8 l 24 8 l -24 8 l 12 4"
      />
      <rect class="plate" x="-22" y="16" width="44" height="6" rx="3"/>
    </g>
    if is_loaded { <g transform="scale(1.15)"><Rabbit/></g> }
  </g>
  <circle class="plate" cx={@foot.x} cy={@foot.y} r="5"/>
}

pub view Student(is_casting: Bool) {
  <g transform="translate(56 632)">
    <path class="trousers" d="M -6 -26 V -2 h -4 M 6 -26 V -2 h 6"/>
    <path fill="#c2334d" d="M -8 -62 Q -24 -44 -25 -14 L 8 -22 Z"/>
    <path fill="#3f8fa3" d="M -10 -62 H 10 L 14 -22 H -14 Z"/>
    <g class="arm" class.raised={is_casting}>
      <path class="sleeve" d="M 6 -55 l 16 6"/>
      <path class="wand" d="M 24 -48 l 10 -26"/>
      <circle fill="#e7b08a" cx="24" cy="-48" r="4"/>
    </g>
    <circle fill="#e7b08a" cy="-75" r="14"/>
    <path
      fill="#8a4a2b"
      d="M -13 -68 Q -21 -92 0 -92 l 3 -6 l 3 6 Q 16 -90 15 -80 Q 2 -86 -6 -80 Z"
    />
    <path class="features" d="M 2 -77 v 1 M 10 -77 v 1 M 3 -69 q 3 2 6 0"/>
    <path class="plate" d="M -5 -64 l 14 8 v -8 l -14 8 Z"/>
  </g>
}

// Every rabbit that's counted is drawn, in rows of seven that pile up behind each other.
pub view Basket(count: Int, target: Int) {
  <g class="basket" transform="translate({basket.x} {basket.y})">
    <ellipse fill="#4a2c14" cy="14" rx="88" ry="11"/>
    for place in reverse 0..count {
      row = place / 7
      side = if place % 7 % 2 == 0 { -1 } else { 1 }
      <g transform="translate({side * ((place % 7 + 1) / 2) * (23 - row) + row % 2 * 7} {6 - row * 14}) rotate({place * 13 % 25 - 12})">
        <RabbitFace/>
      </g>
    }
    <path fill="#c48d46" d="M -88 14 Q 0 26 88 14 L 76 70 Q 0 82 -76 70 Z"/>
    <path class="weave" d="M -84 30 Q 0 42 84 30 M -72 45 Q 0 55 81 44 M -78 58 Q 0 70 78 58"/>
    <path class="rim" d="M -88 14 Q 0 26 88 14"/>
    <rect class="tag" x="-56" y="32" width="112" height="36" rx="6"/>
    <text class="count" y="60">"{count}"<tspan class="asked">" of {target}"</tspan></text>
  </g>
}
