// The examiner's desk, with the question, the verdict and the mark.
import icons { Icon }
import ../game
import ../keys
import ../presses
import ../rules/aim { Aim }
import ../rules/papers { course }
import ../rules/words { verdict }
import ./diploma { Diploma }
import ./owl { Mood, Owl }
import ./stars { StarRow }
import ./syllabus { sit, sit_for_honors }

live mood: Mood = match game.phase {
  :aiming => :waiting
  :flying => :watching
  :review => if game.is_triumph { :pleased } else { :stern }
}

live speech: Text = match game.phase {
  :flying => "Silence, please. I am counting."
  :review => verdict(game.scene.in_basket, game.target)
  :aiming if game.encores.has_begun() => "An encore? Then the same hall, and one rabbit more."
  :aiming => advice(game.exam.answer)
}

fn advice(answer: Aim) -> Text {
  caveat = "but that is for the hall with no spells"
  match (game.sitting.hint, game.spells.is_empty()) {
    (:unasked, _) => game.paper.remark
    (:power, true) => "Between ourselves, I should use power {answer.power}."
    (:power, false) => "Power {answer.power}, {caveat}."
    (:whole_aim, true) => "Oh, very well: {answer.angle}° at power {answer.power}."
    (:whole_aim, false) => "{answer.angle}° at power {answer.power}, {caveat}."
  }
}

fn ask_hint() {
  game.ask_hint()

  // This scrolls to the new aim. For the keyboard, it also has Space spring, and buy no second
  // hint.
  keys.show_stage()
}

fn take_encore() {
  game.take_encore()

  // This is for the keyboard. It doesn't scroll, so the new number stays in view.
  keys.return_to_stage()
}

pub view Desk() {
  <section class="desk" aria-label="The examiner" on.keydown={keys.keep_space(event)}>
    <Owl mood={@mood}/>
    if game.encores.has_begun() { <p class="placard">"Encore {game.encores.taken}"</p> }
    <div class="question">
      <p class="paper">{game.paper.title}</p>
      <h2>"Exactly " <strong>"{game.target}"</strong> " rabbits, please."</h2>
      <p class="speech" role="status">"“{@speech}”"</p>
      <Mark/>
    </div>
  </section>
}

view Mark() {
  <div class="mark">
    if game.sitting.is_passed() {
      <p>"Passed " <StarRow count={game.sitting.stars}/></p>
      <EncoreOffer/>
      <Onward/>
    } else {
      <p>
        "Throw {game.sitting.throws.size + 1}, for "
        <StarRow count={game.sitting.stars_on_offer()}/>
      </p>
      <presses.Button
        class="small"
        is_costly
        aria-disabled={not game.can_ask_hint}
        on.press={ask_hint()}
      >
        <Icon name={icons.lightbulb}/>
        if game.sitting.stars_on_offer() > 1 { "Hint, for a star" } else { "Hint" }
      </presses.Button>
    }
  </div>
}

view EncoreOffer() {
  match game.encore_offer {
    :open => <button aria-disabled={game.phase == :flying} on.click={take_encore()}>
      "Encore"
    </button>
    :unfound => <small>"No encore: no trial made {game.target + 1}."</small>
    :unearned => {}
  }
}

view Onward() {
  var shows_diploma = false

  if game.paper_number == course.size {
    <button class="primary" on.click={@shows_diploma = true}>
      "Your diploma"<Icon name={icons.scroll}/>
    </button>
  } else {
    <presses.Button class="primary" on.press={sit(game.paper_number + 1)}>
      "Next paper"<Icon name={icons.arrow_right}/>
    </presses.Button>
  }
  if @shows_diploma {
    <Diploma
      on.close={@shows_diploma = false}
      on.proceed={
        @shows_diploma = false
        sit_for_honors()
      }
    />
  }
}
