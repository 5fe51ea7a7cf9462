// The parts of the theater that never move.
import ../rules/stage { floor, height, width }

pub view Backdrop() {
  <defs>
    <radialGradient id="limelight" cx="50%" cy="55%" r="70%">
      <stop offset="0" stop-color="#33295e"/>
      <stop offset="1" stop-color="#130e29"/>
    </radialGradient>
    <linearGradient id="boards" x2="0" y2="1">
      <stop offset="0" stop-color="#4a2b22"/>
      <stop offset="1" stop-color="#8a5632"/>
    </linearGradient>
  </defs>
  <rect width={width} height={height} fill="url(#limelight)"/>
  for star in 1..48 {
    <path
      class="star"
      d="M 0 -5 Q 0 0 5 0 Q 0 0 0 5 Q 0 0 -5 0 Q 0 0 0 -5"
      transform="translate({star * star * 73 % 811} {50 + star * 197 % 499}) scale({0.6 + F64(star % 4) * 0.3})"
    />
  }
  <rect y={floor - 14.0} width={width} height={height - floor + 14.0} fill="url(#boards)"/>
  for seam in -8..=8 {
    <line class="seam" x1={420 + seam * 50} y1={floor - 14.0} x2={420 + seam * 64} y2={height}/>
  }
}

// The side curtains are the walls that rabbits bounce off.
pub view Curtains() {
  <defs>
    <linearGradient id="velvet" x2="9" gradientUnits="userSpaceOnUse" spreadMethod="reflect">
      <stop offset="0" stop-color="#5e0f22"/>
      <stop offset="1" stop-color="#a8233c"/>
    </linearGradient>
  </defs>
  <rect width="27" height={height} fill="url(#velvet)"/>
  <rect x={width - 27.0} width="27" height={height} fill="url(#velvet)"/>
  for swag in 0..6 {
    <g transform="translate({swag * 140} 0)">
      <path class="swag" d="M 0 0 V 14 Q 70 66 140 14 V 0 Z"/>
      <path class="fold" d="M 6 6 Q 70 48 134 6 M 18 1 Q 70 28 122 1"/>
      <path class="braid" d="M 0 14 Q 70 66 140 14 V 34"/>
      <path class="tassel" d="M 140 30 l 5 16 h -10 Z"/>
    </g>
  }
}
