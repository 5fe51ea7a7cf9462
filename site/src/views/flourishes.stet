// Effects that play once, by their style sheet, when they're first drawn.
import ../rules/cascade { Cascade }
import ../rules/hall { Hat }
import ../rules/hats { Rule }
import ../rules/scene { basket }
import ../rules/words { spelled }

const caption_ticks = 70

// Over each hat, for a moment, is how many rabbits last went in and how many came out.
pub view Captions(hall: [Hat], cascade: Cascade, now: Int) {
  for index, hat in hall key index {
    latest = cascade.flights.last_where(it => it.enters(index) and it.end() <= now) else continue
    trick = latest.visit?.trick else continue
    if now < latest.end() + caption_ticks {
      <g
        key={latest.end()}
        class="rule-{hat.rule.name}"
        transform="translate({hat.center.x} {hat.center.y})"
      >
        <circle class="sparks" r="46"/>
        <text class="caption" y="-52">"{trick.entered} → {trick.released()}"</text>
      </g>
    }
  }
}

pub view Ovation(total: Int) {
  <g transform="translate({basket.x} {basket.y})">
    for piece in 0..60 {
      <g
        class="rule-{Rule.all[piece % 4].name}"
        transform="rotate({piece * 37 % 150 - 75}) scale({0.5 + F64(piece % 7) * 0.12})"
      >
        <path
          class="confetti"
          style.animation-delay="{piece * 7}ms"
          d="M 0 -14 Q 1 -1 14 0 Q 1 1 0 14 Q -1 1 -14 0 Q -1 -1 0 -14"
        />
      </g>
    }
  </g>
  <g class="banner">
    <path d="M 200 22 H 640 L 620 52 L 640 82 H 200 L 220 52 Z"/>
    <text x="420" y="64">"Exactly {spelled(total)}!"</text>
  </g>
}
