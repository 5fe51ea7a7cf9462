// What's true of a cascade that's under way, and why each step keeps it true. A step takes the
// troupe at `at` out of `air`, records its `flight`, and puts the troupes `born` of it in the air.
part of cascade

spec fn comes_down_as(airborne: Airborne, charms: [Charm], flight: Flight) -> Bool {
  identical(flight.troupe, airborne.troupe)
    and end_of(flight) == due(airborne, charms)
    and (every touch in airborne.touches {
      touch.tick >= flight.ticks or is_spent(touch.hat, charms)
    })
    and if flight.visit is some(visit) {
      airborne.touches.has(Touch { hat: visit.hat, tick: flight.ticks })
    } else {
      flight.ticks == airborne.troupe.arc.ticks_to_floor()
    }
}

spec fn is_spent(hat: Size, charms: [Charm]) -> Bool {
  hat < charms.size and charms[hat].uses_left == 0
}

// The hat that this flight entered did its trick and lost a use, and no other hat changed.
spec fn is_charged_for(flight: Flight, before: [Charm], after: [Charm]) -> Bool {
  Visit { hat, trick } = flight.visit else return after == before
  hat < before.size
    and after.size == before.size
    and (every other in 0..before.size { other == hat or after[other] == before[other] })
    and after[hat].rule == before[hat].rule
    and after[hat].uses_left == before[hat].uses_left - 1
    and trick.rule == before[hat].rule
    and trick.entered == flight.troupe.rabbits
    and trick.held_before == before[hat].held
    and trick.held_after == after[hat].held
}

spec fn are_offspring(born: [Airborne], flight: Flight, id: Int, hall: [Hat]) -> Bool {
  born.size == troupes_let_out(flight) and every way, it in born {
    it.troupe.parent is some(parent)
      and parent == id
      and it.troupe.rabbits == flight.visit?.trick.each
      and it.troupe.start == end_of(flight) + ticks_in_hat
      and takes_exit(it.troupe, flight, way, hall)
  }
}

// The troupe that it all began with.
spec fn founder(flights: [Flight], air: [Airborne]) -> Troupe? {
  if flights.is_empty() { air.first()?.troupe } else { flights[0].troupe }
}

spec fn child_count(id: Size, flights: [Flight], air: [Airborne]) -> Int {
  flights.count(it => it.troupe.parent == id) + air.count(it => it.troupe.parent == id)
}

// Each troupe that a hat let out has either flown or is in the air, and there are no others.
spec fn branches_are_whole(flights: [Flight], air: [Airborne]) -> Bool {
  opaque

  (flights.size > 0 or air.size == 1)
    and (every id, flight in flights { follows_its_parent(flight.troupe, id, flights) })
    and (every airborne in air { follows_its_parent(airborne.troupe, flights.size, flights) })
    and every id: Size {
      if id < flights.size {
        child_count(id, flights, air) == troupes_let_out(flights[id])
      }
    }
}

proof fn branches_stay_whole(
  flights: [Flight],
  air: [Airborne],
  at: Int,
  flight: Flight,
  born: [Airborne],
  hall: [Hat],
) {
  require 0 <= at < air.size and identical(flight.troupe, air[at].troupe)
  require are_offspring(born, flight, flights.size, hall) and branches_are_whole(flights, air)
  claim branches_are_whole(flights + [flight], air.without(at) + born)
  claim identical(founder(flights + [flight], air.without(at) + born), founder(flights, air))

  // The flight that has just ended had no children, and is the only one to gain any.
  prove every id: Size {
    if id == flights.size { child_count(id, flights, air) == 0 }
  }

  prove every id: Size {
    child_count(id, flights + [flight], air.without(at) + born)
      == child_count(id, flights, air) + if id == flights.size { born.size } else { 0 }
  }
}

spec fn exit_count(
  id: Size,
  parent: Flight,
  way: Int,
  flights: [Flight],
  air: [Airborne],
  hall: [Hat],
) -> Int {
  flights.count(it => it.troupe.parent == id and takes_exit(it.troupe, parent, way, hall))
    + air.count(it => it.troupe.parent == id and takes_exit(it.troupe, parent, way, hall))
}

// Each troupe took a way out of its parent's hat, and each such way was taken.
spec fn exits_are_taken(flights: [Flight], air: [Airborne], hall: [Hat]) -> Bool {
  opaque

  (every flight in flights { starts_at_its_hat(flight.troupe, flights, hall) })
    and (every airborne in air { starts_at_its_hat(airborne.troupe, flights, hall) })
    and every id: Size {
      if id < flights.size {
        every way in 0..troupes_let_out(flights[id]) {
          exit_count(id, flights[id], way, flights, air, hall) > 0
        }
      }
    }
}

proof fn exits_stay_taken(
  flights: [Flight],
  air: [Airborne],
  at: Int,
  flight: Flight,
  born: [Airborne],
  hall: [Hat],
) {
  require 0 <= at < air.size and identical(flight.troupe, air[at].troupe)
  require are_offspring(born, flight, flights.size, hall) and exits_are_taken(flights, air, hall)
  claim exits_are_taken(flights + [flight], air.without(at) + born, hall)
}

proof fn no_exit_is_left(flights: [Flight], air: [Airborne], hall: [Hat]) {
  require flights.size <= Size.largest()
  require air.is_empty() and exits_are_taken(flights, air, hall)
  claim every_exit_is_taken(flights, hall)
}

spec fn only_spent_hats_are_passed(flights: [Flight], charms: [Charm], hall: [Hat]) -> Bool {
  opaque

  every flight in flights {
    ends_on_its_arc(flight, hall) and every touch: Touch {
      if flies_past(flight, touch, hall) { is_spent(touch.hat, charms) }
    }
  }
}

proof fn passed_hats_stay_spent(
  flights: [Flight],
  airborne: Airborne,
  flight: Flight,
  before: [Charm],
  after: [Charm],
  hall: [Hat],
) {
  require are_the_touches(airborne.touches, hall, airborne.troupe.arc)
  require comes_down_as(airborne, before, flight) and is_charged_for(flight, before, after)
  require only_spent_hats_are_passed(flights, before, hall)
  claim only_spent_hats_are_passed(flights + [flight], after, hall)
}

spec fn hats_keep_their_guests(flights: [Flight], charms: [Charm]) -> Bool {
  opaque

  partners_wait(flights) and every hat, charm in charms { charm.held == waiting_in(hat, flights) }
}

proof fn guests_stay(flights: [Flight], flight: Flight, before: [Charm], after: [Charm]) {
  require is_charged_for(flight, before, after) and hats_keep_their_guests(flights, before)
  claim hats_keep_their_guests(flights + [flight], after)
}

// When this troupe's flight would end, if no other used up a hat first.
spec fn due(airborne: Airborne, charms: [Charm]) -> Int {
  open = airborne.touches.first_where(touch => not is_spent(touch.hat, charms))
  airborne.troupe.start + (open?.tick else airborne.troupe.arc.ticks_to_floor())
}

// Before `time`, this troupe reaches neither the floor nor a hat that has a use left.
spec fn is_aloft_until(time: Int, airborne: Airborne, charms: [Charm]) -> Bool {
  time <= airborne.troupe.start + airborne.troupe.arc.ticks_to_floor()
    and every touch in airborne.touches {
      time <= airborne.troupe.start + touch.tick or is_spent(touch.hat, charms)
    }
}

proof fn first_due_leaves_none_overdue(air: [Airborne], at: Int, charms: [Charm]) {
  require 0 <= at < air.size and every other in air { due(air[at], charms) <= due(other, charms) }
  claim every other in air { is_aloft_until(due(air[at], charms), other, charms) }
}

spec fn nobody_is_overdue(flights: [Flight], air: [Airborne], charms: [Charm]) -> Bool {
  opaque

  latest = flights.last() else return true
  end_in_order(flights)
    and every airborne in air { is_aloft_until(end_of(latest), airborne, charms) }
}

proof fn time_moves_on(
  flights: [Flight],
  air: [Airborne],
  at: Int,
  flight: Flight,
  born: [Airborne],
  before: [Charm],
  after: [Charm],
  hall: [Hat],
) {
  require 0 <= at < air.size and comes_down_as(air[at], before, flight)
  require is_charged_for(flight, before, after) and are_offspring(born, flight, flights.size, hall)
  require every other in air { is_aloft_until(end_of(flight), other, before) }
  require nobody_is_overdue(flights, air, before)
  claim every other in flights { end_of(other) <= end_of(flight) }
  claim nobody_is_overdue(flights + [flight], air.without(at) + born, after)
}

spec fn turns_are_kept(flights: [Flight], air: [Airborne], hall: [Hat]) -> Bool {
  opaque

  (every flight in flights { keeps_its_turn(flight, flights, hall) }) and every airborne in air {
    every touch in airborne.touches { none_enters_after(airborne.troupe, touch, flights) }
  }
}

proof fn turns_stay_kept(
  flights: [Flight],
  air: [Airborne],
  at: Int,
  flight: Flight,
  born: [Airborne],
  before: [Charm],
  after: [Charm],
  hall: [Hat],
) {
  require 0 <= at < air.size and comes_down_as(air[at], before, flight)
  require is_charged_for(flight, before, after) and are_offspring(born, flight, flights.size, hall)
  require are_the_touches(air[at].touches, hall, air[at].troupe.arc)
  require every other in air { is_aloft_until(end_of(flight), other, before) }
  require every other in flights { end_of(other) <= end_of(flight) }
  require only_spent_hats_are_passed(flights, before, hall) and turns_are_kept(flights, air, hall)
  claim turns_are_kept(flights + [flight], air.without(at) + born, hall)
}
