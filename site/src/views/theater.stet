import ../rules/hall { Hat }
import ../rules/stage
import ./scenery { Backdrop, Curtains }
import ./top_hat { HangingHat }

pub view Theater(hall: [Hat]) {
  <div class="proscenium">
    <svg
      id="stage"
      viewBox="0 0 {stage.width} {stage.height}"
      role="img"
      aria-label="A hall of {hall.size} hats"
    >
      <Backdrop/>
      for index, hat in hall key index { <HangingHat hat={hat} uses_left={hat.uses}/> }
      <Curtains/>
    </svg>
  </div>
}
