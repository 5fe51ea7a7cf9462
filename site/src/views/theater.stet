import ../aiming
import ../game
import ../rules/stage
import ./flourishes { Captions, Ovation }
import ./performers { RunningRabbit, Troupe }
import ./props { Basket, Spring, Student }
import ./scenery { Backdrop, Curtains }
import ./top_hat { HangingHat, HatLabel }
import ./trails { Foresight, Handle, Spotlight, Wake }

live prompt: Text? = match aiming.drag {
  some(drag) if not drag.is_armed => "Let go here to call it off."
  some(drag) if drag.has_moved => "Let go to spring!"
  some(_) => "Drag to spring, or let go just to aim."
  none if game.phase == :flying => none
  none => "Press and drag to aim, then let go."
}

pub view Theater() {
  <div class="proscenium">
    <svg
      id="stage"
      viewBox="0 0 {stage.width} {stage.height}"
      role="img"
      tabindex="0"
      aria-label="A hall of {game.hall.size} hats"
      on.pointerdown={aiming.press(event)}
      on.pointermove={aiming.move(event)}
      on.pointerup={aiming.release(event)}
      on.pointercancel={aiming.cancel()}
    >
      <Backdrop/>
      if game.phase != :aiming and game.cascade is some(cascade) {
        <Wake cascade={cascade} now={game.tick}/>
      }
      if game.cascade is some(cascade) {
        <Spotlight cascade={cascade} flights={game.lit_flights}/>
      }
      <Cast/>
      if game.phase == :aiming and aiming.drag?.is_armed != false {
        <Foresight hall={game.hall} aim={game.aim}/>
      }
      <Letters/>
      if aiming.drag?.is_armed == true { <Handle aim={game.aim}/> }
      <Curtains/>
      if game.is_triumph { <Ovation total={game.scene.in_basket}/> }
    </svg>
    if @prompt is some(prompt) { <p class="prompt">{prompt}</p> }
  </div>
}

view Cast() {
  <Student is_casting={game.phase == :flying}/>
  <Spring aim={game.aim} is_loaded={game.phase != :flying}/>
  for index, hat in game.hall key index {
    <HangingHat hat={hat} state={game.scene.hats[index]}/>
  }
  for runner in game.scene.runners { <RunningRabbit runner={runner}/> }
  for flyer in game.scene.flyers { <Troupe flyer={flyer}/> }
  <Basket count={game.scene.in_basket} target={game.target}/>
  if game.phase == :flying and game.cascade is some(cascade) {
    <Captions hall={game.hall} cascade={cascade} now={game.tick}/>
  }
}

// These are in front of the forecast, and of a full basket, which piles up as high as the hats.
view Letters() {
  for index, hat in game.hall key index {
    <HatLabel
      hat={hat}
      letter={game.letters[index]}
      is_under_spell={game.spells.rule_for(index) is not none}
    />
  }
}
