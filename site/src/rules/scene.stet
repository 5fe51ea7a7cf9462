// What the stage shows at one moment of a cascade. Nothing here affects the outcome, so the frame
// rate can't either.
import math { pi }
import ./cascade { Cascade, Flight, Visit, end_of, flies_past, throw, ticks_in_hat, waiting_in }
import ./hall { Hat, Touch }
import ./stage { Arc, Point }

pub const basket = Point { x: 500.0, y: 590.0 }

const running_speed = 7.0
const ticks_to_vanish = 12
const ticks_to_set_off = 16

// Each rabbit of a troupe is a little slower than the last, so that they can be counted in.
const ticks_apart = 7

// `flight` is a position in the cascade. A troupe's `scale` is below 1 near the mouth of a hat.
pub data Flyer { key flight: Int, rabbits: Int, at: Point, scale: F64, age: F64 }

// `progress` goes from 0 where the rabbit landed to 1 at the basket.
pub data Runner { key id: Text, from: Point, progress: F64 }

pub data HatState { uses_left: Int, is_holding: Bool = false, is_busy: Bool = false }

pub data Scene {
  hats: List<HatState>,
  flyers: List<Flyer> = [],
  runners: List<Runner> = [],
  in_basket: Int = 0,
}

pub fn before_throw(hall: [Hat]) -> Scene {
  claim result.in_basket == 0 and result.flyers.is_empty() and result.runners.is_empty()
  claim result.hats.size == hall.size
  claim every at, hat in hall { result.hats[at] == HatState { uses_left: hat.uses } }

  Scene { hats: hall.map(hat => HatState { uses_left: hat.uses }) }
}

spec fn visits_by(tick: Int, hat: Int, flights: [Flight]) -> Int {
  flights.count(it => it.enters(hat) and end_of(it) <= tick)
}

spec fn landed_by(tick: Int, flights: [Flight]) -> Int {
  flights.sum(it => if end_of(it) <= tick { it.landed() } else { 0 })
}

// All that's counted goes by whole ticks, so that no rounding can lose a rabbit. `fraction` is how
// much of the next tick has gone by, and only smooths the motion.
pub fn scene_at(hall: [Hat], cascade: Cascade, tick: Int, fraction: F64 = 0.0) -> Scene {
  // At every moment, a hat's dots are the uses that it has left.
  claim result.hats.size == hall.size
  claim every at, hat in hall {
    result.hats[at].uses_left == hat.uses - visits_by(tick, at, cascade.flights)
  }

  // Each rabbit that has landed is running or in the basket, which never has more than the total.
  claim result.in_basket + result.runners.size == landed_by(tick, cascade.flights)
  claim 0 <= result.in_basket <= cascade.total

  // When the show is over, the basket has the total that's marked, and nothing moves.
  claim if is_over(cascade, tick) {
    result.in_basket == cascade.total and is_at_rest(result, cascade.flights)
  }

  var scene = before_throw(hall)
  for index, flight in cascade.flights {
    spec done = cascade.flights[..index]

    invariant scene.in_basket + scene.runners.size == landed_by(tick, done)
    invariant if is_over(cascade, tick) { is_at_rest(scene, done) }

    if flyer(hall, flight, index, tick, fraction) is some(found) { scene.flyers.push(found) }

    if tick < flight.end() { continue }
    since_end = tick - flight.end()
    if flight.visit is some(visit) {
      scene.show_visit(visit, since_end)
    } else {
      scene.show_landing(flight, index, since_end, fraction)
    }
  }

  scene
}

// Nothing moves, and a hat shows a rabbit just if one was left waiting in it.
spec fn is_at_rest(scene: Scene, flights: [Flight]) -> Bool {
  scene.flyers.is_empty() and scene.runners.is_empty() and every at, hat in scene.hats {
    not hat.is_busy and hat.is_holding == (waiting_in(at, flights) > 0)
  }
}

spec fn is_over(cascade: Cascade, tick: Int) -> Bool {
  every flight in cascade.flights { settled_at(flight) <= tick }
}

spec fn settled_at(flight: Flight) -> Int {
  end_of(flight)
    + if flight.visit is none {
      ticks_to_set_off + run_ticks(flight) + ticks_apart * (flight.landed() - 1)
    } else {
      ticks_in_hat
    }
}

// The time at which the last rabbit is in the basket and the last hat is still.
pub fn final_tick(cascade: Cascade) -> Int {
  claim is_over(cascade, result) and not is_over(cascade, result - 1)

  ends = cascade.flights.map(flight => {
    flight.end()
      + if flight.visit is none {
        ticks_to_basket(flight, flight.landed() - 1)
      } else {
        ticks_in_hat
      }
  })

  ends.max() else 0
}

fn flyer(hall: [Hat], flight: Flight, index: Int, tick: Int, fraction: F64) -> Flyer? {
  claim if result is not none { tick < end_of(flight) + ticks_to_vanish }

  troupe = flight.troupe
  if tick < troupe.start or tick >= flight.end() + ticks_to_vanish { return none }
  age = F64(tick - troupe.start) + fraction
  drawn_in = (age - F64(flight.ticks)) / F64(ticks_to_vanish)

  (at, scale) = if drawn_in < 0.0 {
    (troupe.arc.position(age), if troupe.parent is none { 1.0 } else { min(0.3 + age / 10.0, 1.0) })
  } else {
    mouth = hall[(try flight.visit).hat].mouth()
    (
      flight.last_place() + (mouth - flight.last_place()) * drawn_in.sqrt(),
      1.0 - drawn_in * drawn_in,
    )
  }

  Flyer { flight: index, rabbits: troupe.rabbits, at, scale, age }
}

fn Scene.show_visit(edit self, visit: Visit, since: Int) {
  edit hat = @hats[visit.hat]
  hat.uses_left -= 1
  hat.is_busy = since < ticks_in_hat
  if not hat.is_busy { hat.is_holding = visit.trick.held_after > 0 }
}

fn Scene.show_landing(edit self, flight: Flight, index: Int, since: Int, fraction: F64) {
  claim @in_basket + @runners.size == old (@in_basket + @runners.size) + flight.landed()
  claim @in_basket >= old @in_basket and @hats == old @hats and @flyers.size == old @flyers.size
  claim if end_of(flight) + since >= settled_at(flight) { @runners.size == old @runners.size }

  for rabbit in 0..flight.landed() {
    needed = ticks_to_basket(flight, rabbit)
    if since >= needed {
      @in_basket += 1
    } else {
      progress = (F64(since) + fraction) / F64(needed)
      @runners.push(Runner { id: "{index}.{rabbit}", from: flight.last_place(), progress })
    }
  }
}

fn ticks_to_basket(flight: Flight, rabbit: Int) -> Int {
  ticks_to_set_off + run_ticks(flight) + ticks_apart * rabbit
}

fn run_ticks(flight: Flight) -> Int {
  (flight.last_place().distance_to(basket) / running_speed).to_int_clamped(0)
}

pub fn Runner.position(self) -> Point {
  hops = (@from.distance_to(basket) / 110.0).ceil()
  lift = 30.0 * (@progress * hops * pi).sin().abs()
  @from + (basket - @from) * @progress - Point { x: 0.0, y: lift }
}

// The player is never shown one count and marked on another.
pub proof fn the_basket_ends_with_the_total(hall: [Hat], cascade: Cascade, fraction: F64) {
  claim if final_tick(cascade) returns last
      and scene_at(hall, cascade, last, fraction) returns scene {
    scene.in_basket == cascade.total
  }
}

// No hat is seen to take more troupes than it had dots, or to let one by while a dot is lit.
pub proof fn the_dots_are_honest(hall: [Hat], arc: Arc, tick: Int, fraction: F64, touch: Touch) {
  claim if throw(hall, arc) returns cascade
      and scene_at(hall, cascade, tick, fraction) returns scene {
    (every hat in scene.hats { hat.uses_left >= 0 }) and every flight in cascade.flights {
      if flies_past(flight, touch, hall) and tick >= flight.troupe.start + touch.tick {
        scene.hats[touch.hat].uses_left == 0
      }
    }
  }
}
