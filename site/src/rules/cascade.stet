// All that follows from one throw. It's worked out in full at the start, and the stage, the family
// tree and the examiner all read this one record.
import ./hall { Hat, Touch, are_in_order, are_the_touches, is_touch, touches }
import ./hats { Charm, Trick }
import ./stage { Arc, Point }

part proofs/cascade

// How long a hat takes over its trick.
pub const ticks_in_hat = 24

// Rabbits that fly together. `parent` is the position of the flight that went into the hat which
// they came out of, and the rabbit from the spring has none.
pub data Troupe { rabbits: Int, arc: Arc, start: Int, parent: Size? } where rabbits > 0

pub data Visit { hat: Size, trick: Trick }

// A flight that visits no hat ends on the floor, and its rabbits run to the basket.
pub data Flight { troupe: Troupe, ticks: Int, visit: Visit? }

pub fn Flight.end(self) -> Int { @troupe.start + @ticks }
pub fn Flight.last_place(self) -> Point { @troupe.arc.position(F64(@ticks)) }
pub fn Flight.last_speed(self) -> F64 { @troupe.arc.speed_at(F64(@ticks)) }
pub fn Flight.enters(self, hat: Int) -> Bool { @visit is some(visit) and visit.hat == hat }

pub fn Flight.landed(self) -> Int {
  if @visit is none { @troupe.rabbits } else { 0 }
}

// The flights are in the order in which they end, and `total` is the count in the basket.
pub type Cascade { pub readonly flights: List<Flight>, pub readonly total: Int }
  claim @total == @flights.sum(flight => flight.landed())
  // No rabbit appears or vanishes, except in a hat.
  claim @total == 1 + @flights.sum(gain)
  // Every flight descends from the first, and a hat's troupes all fly, with no others beside them.
  claim @flights.size > 0
  claim every id, flight in @flights { follows_its_parent(flight.troupe, id, @flights) }
  claim every id, flight in @flights {
    @flights.count(it => it.troupe.parent == id) == troupes_let_out(flight)
  }
  claim end_in_order(@flights)
  claim partners_wait(@flights)

pub spec fn end_of(flight: Flight) -> Int { flight.troupe.start + flight.ticks }

spec fn end_in_order(flights: [Flight]) -> Bool {
  every later in 0..flights.size {
    every earlier in 0..later { end_of(flights[earlier]) <= end_of(flights[later]) }
  }
}

spec fn troupes_let_out(flight: Flight) -> Int { flight.visit?.trick.troupes else 0 }

// A troupe that has `earlier` flights before it came of one of those, and is the size that its
// parent's hat let out.
spec fn follows_its_parent(troupe: Troupe, earlier: Int, flights: [Flight]) -> Bool {
  parent = troupe.parent else return earlier == 0
  parent < earlier <= flights.size
    and flights[parent].visit is some(visit)
    and troupe.rabbits == visit.trick.each
    and troupe.start == end_of(flights[parent]) + ticks_in_hat
}

pub spec fn gain(flight: Flight) -> Int {
  visit = flight.visit else return 0
  visit.trick.troupes * visit.trick.each - visit.trick.entered
}

spec fn obeys_its_hat(flight: Flight, hall: [Hat]) -> Bool {
  visit = flight.visit else return true
  visit.hat < hall.size
    and visit.trick.rule == hall[visit.hat].rule
    and visit.trick.entered == flight.troupe.rabbits
}

spec fn keeps_its_speed(troupe: Troupe, flights: [Flight]) -> Bool {
  parent = troupe.parent else return true
  parent < flights.size and identical(troupe.arc.speed, flights[parent].last_speed())
}

// The troupe leaves the hat that `parent` went into, by way number `way`.
spec fn takes_exit(troupe: Troupe, parent: Flight, way: Int, hall: [Hat]) -> Bool {
  visit = parent.visit else return false
  0 <= way < visit.trick.troupes
    and visit.hat < hall.size
    and identical(troupe.arc, hall[visit.hat].exit(parent.last_speed(), way, visit.trick.troupes))
}

spec fn starts_at_its_hat(troupe: Troupe, flights: [Flight], hall: [Hat]) -> Bool {
  parent = troupe.parent else return true
  parent < flights.size
    and (takes_exit(troupe, flights[parent], 0, hall)
      or takes_exit(troupe, flights[parent], 1, hall))
}

spec fn every_exit_is_taken(flights: [Flight], hall: [Hat]) -> Bool {
  every id, flight in flights {
    every way in 0..troupes_let_out(flight) {
      any child in flights {
        child.troupe.parent == id and takes_exit(child.troupe, flight, way, hall)
      }
    }
  }
}

// A flight ends where it touches the hat that takes it, or else on the floor.
spec fn ends_on_its_arc(flight: Flight, hall: [Hat]) -> Bool {
  visit = flight.visit else return flight.ticks == flight.troupe.arc.ticks_to_floor()
  is_touch(Touch { hat: visit.hat, tick: flight.ticks }, hall, flight.troupe.arc)
}

pub spec fn flies_past(flight: Flight, touch: Touch, hall: [Hat]) -> Bool {
  touch.tick < flight.ticks and is_touch(touch, hall, flight.troupe.arc)
}

// Nobody who came later got into a hat that this flight went past.
spec fn keeps_its_turn(flight: Flight, flights: [Flight], hall: [Hat]) -> Bool {
  every touch: Touch {
    if flies_past(flight, touch, hall) { none_enters_after(flight.troupe, touch, flights) }
  }
}

spec fn none_enters_after(troupe: Troupe, touch: Touch, flights: [Flight]) -> Bool {
  every other in flights {
    if other.enters(touch.hat) { end_of(other) <= troupe.start + touch.tick }
  }
}

// How many rabbits these flights have left waiting in a hat.
pub spec fn waiting_in(hat: Int, flights: [Flight]) -> Int {
  flights.sum(flight => match flight.visit {
    some(visit) if visit.hat == hat => visit.trick.held_after - visit.trick.held_before
    else => 0
  })
}

// A troupe finds a partner in a hat if and only if earlier ones left it in that very hat.
spec fn partners_wait(flights: [Flight]) -> Bool {
  every id, flight in flights {
    if flight.visit is some(visit) {
      visit.trick.held_before == waiting_in(visit.hat, flights[..id])
    }
  }
}

pub fn throw(hall: [Hat], arc: Arc) -> Cascade {
  claim terminates
  claim identical(result.flights[0].troupe, Troupe { rabbits: 1, arc, start: 0, parent: none })
  claim every flight in result.flights { obeys_its_hat(flight, hall) }
  claim every flight in result.flights { keeps_its_speed(flight.troupe, result.flights) }
  claim every at in 0..hall.size { result.flights.count(it => it.enters(at)) <= hall[at].uses }

  // Each troupe comes out of the hat that its parent went into, and twins go one each way.
  claim every flight in result.flights { starts_at_its_hat(flight.troupe, result.flights, hall) }
  claim every_exit_is_taken(result.flights, hall)

  // A hat only takes a troupe that touches it, and only lets one by if it's used up.
  claim every flight in result.flights { ends_on_its_arc(flight, hall) }
  claim every flight in result.flights {
    every touch: Touch {
      if flies_past(flight, touch, hall) {
        result.flights.count(it => it.enters(touch.hat)) == hall[touch.hat].uses
      }
    }
  }

  claim every flight in result.flights { keeps_its_turn(flight, result.flights, hall) }

  first = Troupe { rabbits: 1, arc, start: 0, parent: none }
  var act = Act {
    hall,
    charms: hall.map(hat => Charm(hat.rule, hat.uses)),
    flights: [],
    air: [take_off(hall, first)],
  }

  while not act.air.is_empty() {
    invariant identical(founder(act.flights, act.air), some(first))
    decreases steps_left(act)

    act.step()
  }

  proof no_exit_is_left(act.flights, act.air, hall)

  Cascade { total: act.flights.sum(flight => flight.landed()), flights: act.flights }
}

type Airborne { troupe: Troupe, touches: List<Touch> }
  claim are_in_order(@touches)
  claim every touch in @touches { 0 < touch.tick < @troupe.arc.ticks_to_floor() }

fn take_off(hall: [Hat], troupe: Troupe) -> Airborne {
  Airborne { troupe, touches: touches(hall, troupe.arc) }
}

// A troupe flies past any hat that's used up.
fn Airborne.next_touch(self, charms: [Charm]) -> Touch? {
  @touches.first_where(touch => charms[touch.hat].uses_left > 0)
}

fn Airborne.next_stop(self, charms: [Charm]) -> Int {
  claim result == due(self, charms)

  @troupe.start + (@next_touch(charms)?.tick else @troupe.arc.ticks_to_floor())
}

// The troupe flies on to the next hat that will take it, or else to the floor.
fn Airborne.come_down(self, edit charms: List<Charm>) -> Flight {
  claim comes_down_as(self, old charms, result) and is_charged_for(result, old charms, charms)
  claim uses_left(charms) == uses_left(old charms) - Int(result.visit is not none)

  touch = @next_touch(charms)
    else return Flight { troupe: @troupe, ticks: @troupe.arc.ticks_to_floor(), visit: none }

  trick = charms[touch.hat].perform(@troupe.rabbits)
  Flight { troupe: @troupe, ticks: touch.tick, visit: Visit { hat: touch.hat, trick } }
}

// A cascade that's under way.
type Act { hall: List<Hat>, charms: List<Charm>, flights: List<Flight>, air: List<Airborne> }
  claim @charms.size == @hall.size
  claim every at in 0..@hall.size { @charms[at].rule == @hall[at].rule }
  claim every at in 0..@hall.size {
    @flights.count(it => it.enters(at)) + @charms[at].uses_left == @hall[at].uses
  }
  claim every flight in @flights { obeys_its_hat(flight, @hall) }
  claim every flight in @flights { keeps_its_speed(flight.troupe, @flights) }
  claim every airborne in @air { keeps_its_speed(airborne.troupe, @flights) }
  claim @flights.sum(it => it.landed()) + @air.sum(it => it.troupe.rabbits)
    == 1 + @flights.sum(gain)
  claim every airborne in @air {
    are_the_touches(airborne.touches, @hall, airborne.troupe.arc)
  }
  claim branches_are_whole(@flights, @air)
  claim exits_are_taken(@flights, @air, @hall)
  claim only_spent_hats_are_passed(@flights, @charms, @hall)
  claim hats_keep_their_guests(@flights, @charms)
  claim nobody_is_overdue(@flights, @air, @charms)
  claim turns_are_kept(@flights, @air, @hall)

spec fn uses_left(charms: [Charm]) -> Int { charms.sum(charm => charm.uses_left) }

// Each step takes one troupe out of the air, and puts back at most two, at the cost of a use.
spec fn steps_left(act: Act) -> Int { 2 * uses_left(act.charms) + act.air.size }

// Ends the flight that's due to end first.
fn Act.step(edit self) {
  require not @air.is_empty()
  claim steps_left(self) < steps_left(old self) and identical(@hall, old @hall)
  claim identical(founder(@flights, @air), founder(old @flights, old @air))

  at = first_to_stop(@air, @charms)
  flight = @air.remove(at).come_down(edit @charms)
  born = offspring(@hall, flight, @flights.size)

  proof branches_stay_whole(@flights, old @air, at, flight, born, @hall)
  proof exits_stay_taken(@flights, old @air, at, flight, born, @hall)
  proof passed_hats_stay_spent(@flights, (old @air)[at], flight, old @charms, @charms, @hall)
  proof guests_stay(@flights, flight, old @charms, @charms)
  proof first_due_leaves_none_overdue(old @air, at, old @charms)
  proof time_moves_on(@flights, old @air, at, flight, born, old @charms, @charms, @hall)
  proof turns_stay_kept(@flights, old @air, at, flight, born, old @charms, @charms, @hall)

  @air.append(born)
  @flights.push(flight)
}

// The troupes that come out of the hat which this flight went into.
fn offspring(hall: [Hat], flight: Flight, parent: Size) -> List<Airborne> {
  claim result.size <= 2 and are_offspring(result, flight, parent, hall)
  claim if flight.visit is some(visit) {
    result.sum(it => it.troupe.rabbits) == visit.trick.troupes * visit.trick.each
  }

  claim every it in result {
    it.troupe.parent == parent and identical(it.troupe.arc.speed, flight.last_speed())
  }

  claim every it in result { are_the_touches(it.touches, hall, it.troupe.arc) }

  Visit { hat, trick } = flight.visit else return []
  start = flight.end() + ticks_in_hat
  var born = List<Airborne>()
  for index in 0..trick.troupes {
    arc = hall[hat].exit(flight.last_speed(), index, trick.troupes)
    born.push(take_off(hall, Troupe { rabbits: trick.each, arc, start, parent }))
  }

  born
}

// In a tie, it's the troupe that has been in the air for longer.
fn first_to_stop(air: [Airborne], charms: [Charm]) -> Int {
  proved require air.size > 0
  claim 0 <= result < air.size
  claim every other in air { due(air[result], charms) <= due(other, charms) }

  var first = 0
  for index, other in air {
    if other.next_stop(charms) < air[first].next_stop(charms) { first = index }
  }

  first
}
