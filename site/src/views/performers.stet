// The rabbits that are on the move.
import ../rules/scene { Flyer, Runner, basket }
import ./rabbit { Rabbit }

// A troupe tumbles as a wheel, with its size at the hub.
pub view Troupe(flyer: Flyer) {
  live radius = if flyer.rabbits == 1 { 0 } else { 17 + 2 * flyer.rabbits }

  <g class="troupe" transform="translate({flyer.at.x} {flyer.at.y}) scale({flyer.scale})">
    <g transform="rotate({flyer.age * 4.0})">
      for place in 0..flyer.rabbits {
        <g transform="rotate({360 * place / flyer.rabbits}) translate(0 {-@radius})"><Rabbit/></g>
      }
    </g>
    if flyer.rabbits > 1 {
      <circle class="hub" r="11"/>
      <text dy="0.35em">"{flyer.rabbits}"</text>
    }
  </g>
}

pub view RunningRabbit(runner: Runner) {
  live place = runner.position()
  live facing = if runner.from.x < basket.x { 1 } else { -1 }

  <g transform="translate({@place.x} {@place.y}) scale({@facing} 1)"><Rabbit/></g>
}
