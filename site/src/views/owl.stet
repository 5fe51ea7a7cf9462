pub type Mood = waiting | watching | stern | pleased

// The examiner's portrait.
pub view Owl(mood: Mood) {
  <svg class="owl mood-{mood.name}" viewBox="-56 -66 112 140" aria-hidden="true">
    <rect fill="#8a5632" x="-54" y="64" width="108" height="7" rx="3.5"/>
    <ellipse fill="#8d6a4b" cy="26" rx="38" ry="40"/>
    <ellipse fill="#e8d3ae" cy="34" rx="23" ry="29"/>
    <path
      class="feathers"
      d="M -14 34 q 4 6 9 0 q 5 6 10 0 q 5 6 9 0 M -10 46 q 5 6 10 0 q 5 6 10 0"
    />
    for side in [-1, 1] {
      <g transform="scale({side} 1)">
        <path class="wing" d="M 22 2 Q 54 12 44 60 Q 20 48 22 2 Z"/>
        <path class="claws" d="M 8 63 v 6 m 6 -6 v 6 m 6 -7 v 6"/>
      </g>
    }
    <g class="head">
      <path
        fill="#8d6a4b"
        d="M -44 -42 L -24 -34 H 24 L 44 -42 L 39 -20 Q 44 20 0 20 Q -44 20 -39 -20 Z"
      />
      for x in [-17, 17] { <Eye x={x} mood={mood}/> }
      <path fill="#f0a030" d="M 0 -5 L 6 2 L 0 14 L -6 2 Z"/>
      <circle class="gilt" cx="17" cy="-9" r="14"/>
      <path class="gilt" d="M 29 -1 Q 38 20 24 26" stroke-dasharray="1 4"/>
      <path fill="#352a5c" d="M -23 -48 V -33 Q 0 -26 23 -33 V -48 Z"/>
      <path fill="#52428c" d="M 0 -63 L 46 -51 L 0 -39 L -46 -51 Z"/>
      <path class="gilt" d="M 0 -52 L -42 -48 V -30 m 0 0 l -2 9 h 4 Z"/>
    </g>
  </svg>
}

view Eye(x: Int, mood: Mood) {
  <g transform="translate({x} -9)">
    <circle fill="#f3e4c6" r="18"/>
    if mood == :pleased {
      <path class="smile" d="M -8 3 Q 0 -9 8 3"/>
    } else {
      <circle fill="#f6b93b" r="10.5"/>
      <g class="pupil">
        <circle fill="#22141c" r="6"/><circle fill="#fff" cx="2" cy="-2" r="1.8"/>
      </g>
      <path class="lid" d="M -12 0 A 12 12 0 0 1 12 0 Z"/>
    }
  </g>
}
