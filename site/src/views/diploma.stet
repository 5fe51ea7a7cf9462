import widgets/dialog { Dialog }
import ../game
import ../rules/papers { course }
import ../rules/words { spelled }
import ./rabbit { RabbitFace }

pub view Diploma(on.close, on.proceed) {
  live rabbits = game.exam.target

  <Dialog class="diploma light" aria-label="Diploma" on.close={on.close()}>
    <p class="college">"The Royal College of Conjurors"</p>
    <h2>"Doctor of Rabbits"</h2>
    <svg viewBox="0 -34 {26 * @rabbits} 50" aria-hidden="true">
      for place in 0..@rabbits {
        <g transform="translate({13 + 26 * place} {place % 2 * 3}) rotate({place * 13 % 19 - 9})">
          <RabbitFace/>
        </g>
      }
    </svg>
    <p class="citation">
      "Be it known that the bearer, given one rabbit, did produce exactly {spelled(@rabbits)}, "
      "and may henceforth be trusted with a hat."
    </p>
    <p class="seal"><b>"{game.transcript.course_stars()}"</b> " of {3 * course.size} stars"</p>
    <div class="choices">
      <button on.click={on.close()}>"Close"</button>
      <button class="primary" autofocus on.click={on.proceed()}>"Sit for honors"</button>
    </div>
  </Dialog>
}
