// Hangs hats in a hall. Hats that are scattered at random seldom feed each other, so each one is
// hung in the path of a troupe that the earlier hats send out.
import random { Rng }
import ./aim { Aim }
import ./cascade { throw }
import ./hall { Hat }
import ./hats { Rule }
import ./stage { Arc, Point }

// This leaves room for two halos, and for the pips that show a hat's uses.
const spacing = 122.0

pub fn hang_hats(hats: [(Rule, Size)], seed: Int) -> List<Hat> {
  var rng = random.new(seed), hall = List<Hat>()
  rehearsal = Aim { angle: rng.between(50, 72), power: rng.between(7, 11) }
  for (rule, uses) in hats {
    loose = throw(hall, rehearsal.arc()).flights.filter(flight => flight.visit is none)
    center = free_place(hall, loose.map(flight => flight.troupe.arc), edit rng) else break
    hall.push(Hat { rule, uses, center, tilt: tilt_at(center, edit rng) })
  }

  hall
}

// Tries along the arcs first, and then anywhere. It's none if the hall seems to be full.
fn free_place(hall: [Hat], arcs: [Arc], edit rng: Rng) -> Point? {
  for attempt in 0..400 {
    place = if attempt < 60 and rng.choice(arcs) is some(arc) {
      arc.position(rng.float() * F64(arc.ticks_to_floor()))
    } else {
      Point { x: rng.float() * stage.width, y: rng.float() * stage.height }
    }

    if is_free(place, hall) { return place }
  }

  none
}

fn is_free(place: Point, hall: [Hat]) -> Bool {
  150.0 <= place.x <= 735.0
    and 135.0 <= place.y <= 445.0
    and place.distance_to(stage.spring) >= 220.0
    and hall.all(hat => hat.center.distance_to(place) >= spacing)
}

// The nearer a hat is to a wall, the likelier it is to lean away from it.
fn tilt_at(center: Point, edit rng: Rng) -> F64 {
  lean = F64(rng.between(18, 58))
  if rng.chance(((center.x - 300.0) / 400.0).clamp(0.0, 1.0)) { -lean } else { lean }
}
