// The examiner's desk, with the question, the verdict and the mark.
import icons { Icon }
import ../game
import ../keys
import ../rules/words { verdict }
import ./owl { Mood, Owl }
import ./stars { StarRow }

live mood: Mood = match game.phase {
  :aiming => :waiting
  :flying => :watching
  :review => if game.is_triumph { :pleased } else { :stern }
}

live speech: Text = match game.phase {
  :flying => "Silence, please. I am counting."
  :review => verdict(game.scene.in_basket, game.exam.target)
  :aiming => match game.sitting.hint {
    :unasked => game.paper.remark
    :power => "Between ourselves, I should use power {game.exam.answer.power}."
    :whole_aim => "Oh, very well: {game.exam.answer.angle}° at power {game.exam.answer.power}."
  }
}

// The focus goes to the stage, or Space would buy a second hint when it was meant to spring.
fn ask_hint() {
  game.ask_hint()
  Window.focus("stage")
}

pub view Desk() {
  <section class="desk" aria-label="The examiner" on.keydown={keys.keep_space(event)}>
    <Owl mood={@mood}/>
    <div class="question">
      <p class="paper">{game.paper.title}</p>
      <h2>"Exactly " <strong>"{game.exam.target}"</strong> " rabbits, please."</h2>
      <p class="speech" role="status">"“{@speech}”"</p>
      <Mark/>
    </div>
  </section>
}

view Mark() {
  <div class="mark">
    if game.sitting.is_passed() {
      <p>"Passed " <StarRow count={game.sitting.stars}/></p>
    } else {
      <p>
        "Throw {game.sitting.throws.size + 1}, for "
        <StarRow count={game.sitting.stars_on_offer()}/>
      </p>
      <button class="small" aria-disabled={not game.can_ask_hint} on.click={ask_hint()}>
        <Icon name={icons.lightbulb}/>
        if game.sitting.stars_on_offer() > 1 { "Hint, for a star" } else { "Hint" }
      </button>
    }
  </div>
}
