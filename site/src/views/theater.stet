import ../game
import ../rules/stage
import ./performers { RunningRabbit, Troupe }
import ./props { Basket, Spring, Student }
import ./scenery { Backdrop, Curtains }
import ./top_hat { HangingHat }

pub view Theater() {
  <div class="proscenium">
    <svg
      id="stage"
      viewBox="0 0 {stage.width} {stage.height}"
      role="img"
      aria-label="A hall of {game.exam.hall.size} hats"
    >
      <Backdrop/>
      <Cast/>
      <Curtains/>
    </svg>
  </div>
}

view Cast() {
  <Student is_casting={game.phase == :flying}/>
  <Spring aim={game.aim} is_loaded={game.phase != :flying}/>
  for index, hat in game.exam.hall key index {
    <HangingHat hat={hat} state={game.scene.hats[index]}/>
  }
  for runner in game.scene.runners { <RunningRabbit runner={runner}/> }
  for flyer in game.scene.flyers { <Troupe flyer={flyer}/> }
  <Basket count={game.scene.in_basket} target={game.exam.target}/>
}
