// A rabbit about 32 units long, drawn at the origin and facing right.
pub view Rabbit() {
  <g class="rabbit">
    <circle cx="-14" cy="3" r="4.5"/>
    <ellipse cx="9" cy="-16" rx="3" ry="9" transform="rotate(4 9 -8)"/>
    <ellipse cx="-2" cy="4" rx="12" ry="9"/>
    <ellipse cx="-4" cy="12" rx="7" ry="2.8"/>
    <ellipse cx="8" cy="11" rx="4" ry="2.5"/>
    <g transform="rotate(-28 8 -7)">
      <ellipse cx="8" cy="-17" rx="3.6" ry="10"/>
      <ellipse class="pink" cx="8" cy="-17" rx="1.6" ry="7"/>
    </g>
    <ellipse cx="10" cy="-3" rx="8" ry="7"/>
    <circle class="eye" cx="12" cy="-4.5" r="1.4"/>
    <circle class="pink" cx="17.5" cy="-2" r="1.5"/>
  </g>
}

// A rabbit's head, seen from the front.
pub view RabbitFace() {
  <g class="rabbit face">
    for lean in [-12, 12] {
      <g transform="rotate({lean})">
        <ellipse cy="-18" rx="3.8" ry="11"/>
        <ellipse class="pink" cy="-18" rx="1.7" ry="8"/>
      </g>
    }
    <ellipse rx="11.5" ry="10.5"/>
    <circle class="eye" cx="-4.5" cy="-2" r="1.5"/>
    <circle class="eye" cx="4.5" cy="-2" r="1.5"/>
    <path class="pink" d="M -2.5 1.5 h 5 l -2.5 3 Z"/>
  </g>
}
