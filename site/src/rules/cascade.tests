import ./aim { Aim }
import ./hats { Rule }
import ./stage { Point, heading }

// An upright hat under this drop gets back every single troupe that it sends up.
const drop = Arc {
  from: Point { x: 400.0, y: 0.0 },
  heading: Point { x: 0.0, y: -1.0 },
  speed: 0.0,
}

fn upright(rule: Rule, uses: Size, y: F64) -> Hat {
  Hat { rule, uses, center: Point { x: 400.0, y }, tilt: 0.0 }
}

fn sizes(cascade: Cascade) -> List<Int> { cascade.flights.map(flight => flight.troupe.rabbits) }

test "a rabbit that meets no hat lands in the basket" { expect throw([], drop).total == 1 }

test "a rabbit that keeps falling back into a hat gets away when it's used up" {
  cascade = throw([upright(:companion, 3, 300.0)], drop)
  expect sizes(cascade) == [1, 2, 3, 4] and cascade.total == 4
  expect cascade.flights.map(flight => flight.troupe.parent) == [none, 0, 1, 2]
}

test "the order of the hats matters" {
  cascade = throw([upright(:companion, 2, 200.0), upright(:double, 1, 400.0)], drop)
  expect sizes(cascade) == [1, 2, 3, 3, 3] and cascade.total == 6
  expect throw([upright(:companion, 1, 200.0), upright(:swallow, 1, 400.0)], drop).total == 1
  expect throw([upright(:swallow, 1, 200.0), upright(:companion, 1, 400.0)], drop).total == 0
}

test "a rabbit that's left waiting for a partner isn't counted" {
  expect throw([upright(:companion, 2, 200.0), upright(:pair, 1, 400.0)], drop).total == 2
}

test "twins leave at the speed at which their parent came in" {
  // The rabbit comes within reach at tick 49, having gained 0.22 of speed at each tick.
  flights = throw([upright(:double, 1, 300.0)], drop).flights
  expect flights.size == 3 and flights[0].end() == 49
  for twin in flights[1..] { expect twin.troupe.arc.speed_at(0.0).is_near(10.78, 1e-9) }
}

type Uses = Int where 0 <= it <= 4
type Tilt = Int where -80 <= it <= 80

// The hats are packed closely and may overlap, so that troupes compete for their last uses.
fn crowded_hall(hats: [(Rule, Uses, Tilt)]) -> List<Hat> {
  List.filled_by(hats.size, index => {
    (rule, uses, tilt) = hats[index]
    center = Point { x: 180.0 + F64(index * 97 % 500), y: 480.0 - F64(index * 53 % 300) }
    Hat { rule, uses, center, tilt: F64(tilt) }
  })
}

test "hats serve troupes in order of arrival, and only let one by when they're used up" (
  hats: List<(Rule, Uses, Tilt)>,
  aim: Aim,
) {
  hall = crowded_hall(hats)
  flights = throw(hall, aim.arc()).flights
  ends = flights.map(flight => flight.end())
  expect ends == ends.sorted()

  for flight in flights {
    for passed in touches(hall, flight.troupe.arc).filter(touch => touch.tick < flight.ticks) {
      time = flight.troupe.start + passed.tick
      expect flights.count(it => it.enters(passed.hat) and it.end() <= time)
        == hall[passed.hat].uses
    }
  }
}

test "a pairing hat lets out all who came, but for an odd one" (
  hats: List<(Rule, Uses, Tilt)>,
  aim: Aim,
) {
  hall = crowded_hall(hats)
  flights = throw(hall, aim.arc()).flights
  for index, hat in hall {
    if hat.rule != :pair { continue }
    came = flights.filter(it => it.enters(index)).sum(it => it.troupe.rabbits)
    left = flights.filter(it => it.troupe.parent is some(parent) and flights[parent].enters(index))
    expect left.sum(it => it.troupe.rabbits) == came / 2 * 2
  }
}
