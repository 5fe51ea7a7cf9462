// What the stage shows at one moment of a cascade. Nothing here affects the outcome, so the frame
// rate can't either.
import math { pi }
import ./cascade { Cascade, Flight, Visit, ticks_in_hat }
import ./hall { Hat }
import ./stage { Point }

pub const basket = Point { x: 500.0, y: 590.0 }

const running_speed = 7.0
const ticks_to_vanish = 12.0

// `flight` is a position in the cascade. A troupe's `scale` is below 1 near the mouth of a hat.
pub data Flyer { key flight: Int, rabbits: Int, at: Point, scale: F64, age: F64 }

// `progress` goes from 0 where the rabbit landed to 1 at the basket.
pub data Runner { key id: Text, from: Point, progress: F64 }

pub data HatState { uses_left: Int, is_holding: Bool = false, is_busy: Bool = false }

pub data Scene {
  hats: List<HatState>,
  flyers: List<Flyer> = [],
  runners: List<Runner> = [],
  in_basket: Int = 0,
}

pub fn before_throw(hall: [Hat]) -> Scene {
  Scene { hats: hall.map(hat => HatState { uses_left: hat.uses }) }
}

pub fn scene_at(hall: [Hat], cascade: Cascade, now: F64) -> Scene {
  var scene = before_throw(hall)
  for index, flight in cascade.flights {
    if flyer(hall, flight, index, now) is some(found) { scene.flyers.push(found) }

    since_end = now - F64(flight.end())
    if since_end < 0.0 { continue }
    if flight.visit is some(visit) {
      scene.show_visit(visit, since_end)
    } else {
      scene.show_landing(flight, index, since_end)
    }
  }

  scene
}

// The time at which the last rabbit is in the basket and the last hat is still.
pub fn final_tick(cascade: Cascade) -> F64 {
  ends = cascade.flights.map(flight => {
    flight.end()
      + if flight.visit is none { run_ticks(flight, flight.landed() - 1) } else { ticks_in_hat }
  })

  F64(ends.max() else 0)
}

fn flyer(hall: [Hat], flight: Flight, index: Int, now: F64) -> Flyer? {
  troupe = flight.troupe
  age = now - F64(troupe.start)
  drawn_in = (age - F64(flight.ticks)) / ticks_to_vanish
  if age < 0.0 or drawn_in >= 1.0 { return none }

  (at, scale) = if drawn_in < 0.0 {
    (troupe.arc.position(age), if troupe.parent is none { 1.0 } else { min(0.3 + age / 10.0, 1.0) })
  } else {
    mouth = hall[(try flight.visit).hat].mouth()
    (
      flight.last_place() + (mouth - flight.last_place()) * drawn_in.sqrt(),
      1.0 - drawn_in * drawn_in,
    )
  }

  Flyer { flight: index, rabbits: troupe.rabbits, at, scale, age }
}

fn Scene.show_visit(edit self, visit: Visit, since: F64) {
  edit hat = @hats[visit.hat]
  hat.uses_left -= 1
  hat.is_busy = since < F64(ticks_in_hat)
  if not hat.is_busy { hat.is_holding = visit.trick.held_after > 0 }
}

fn Scene.show_landing(edit self, flight: Flight, index: Int, since: F64) {
  for rabbit in 0..flight.landed() {
    progress = since / F64(run_ticks(flight, rabbit))
    if progress >= 1.0 {
      @in_basket += 1
    } else {
      @runners.push(Runner { id: "{index}.{rabbit}", from: flight.last_place(), progress })
    }
  }
}

// Each rabbit of a troupe is a little slower than the last, so that they can be counted in.
fn run_ticks(flight: Flight, rabbit: Int) -> Int {
  16 + 7 * rabbit + (flight.last_place().distance_to(basket) / running_speed).to_int_clamped()
}

pub fn Runner.position(self) -> Point {
  hops = (@from.distance_to(basket) / 110.0).ceil()
  lift = 30.0 * (@progress * hops * pi).sin().abs()
  @from + (basket - @from) * @progress - Point { x: 0.0, y: lift }
}
