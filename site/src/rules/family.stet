// A cascade laid out as a family tree, with a member for each flight.
import ./cascade { Cascade, Flight }

part proofs/family

// `id` is the flight's position in the cascade. If this troupe left a rabbit in a pairing hat,
// `fetched_by` is the flight that brought its partner.
pub data Member { key id: Size, flight: Flight, column: F64, generation: Int, fetched_by: Size? }

// The members are in the order of their ids.
pub data Family { members: List<Member> = [], columns: Int = 0, generations: Int = 0 }

pub fn family_of(cascade: Cascade) -> Family {
  // The tree has every flight once, and each is in the row below its parent.
  claim result.members.size == cascade.flights.size
  claim every id, member in result.members {
    member.id == id and identical(member.flight, cascade.flights[id])
  }

  claim every member in result.members {
    member.generation
      == if member.flight.troupe.parent is some(parent) {
        result.members[parent].generation + 1
      } else {
        0
      }
  }

  var family = Family {}
  _ = family.place(cascade.flights, 0, 0)
  family.members.sort_by(member => member.id)

  prove every id: Size {
    descends(cascade.flights, id, 0) == (id < cascade.flights.size)
  } by {
    all_descend_from_the_first(cascade, id)
  }

  proof sorted_ids_are_positions(family.members, cascade.flights.size)

  family
}

spec fn is_child(flights: [Flight], id: Size, parent: Size) -> Bool {
  id < flights.size and flights[id].troupe.parent == parent
}

// Twins are listed as they left the hat, from left to right.
pub fn children(flights: [Flight], parent: Size) -> List<Size> {
  claim every id: Size { result.count_of(id) == Int(is_child(flights, id, parent)) }

  var found = List<Size>()
  for id, flight in flights {
    if flight.troupe.parent == parent { found.push(id) }
  }

  found.sorted_by(id => flights[id].troupe.arc.heading.x)
}

// A flight and all of its forebears.
pub fn lineage(flights: [Flight], id: Size) -> List<Size> {
  claim result.size > 0 and result[result.size - 1] == id
  claim result[0] < flights.size and flights[result[0]].troupe.parent is none
  claim every at in 1..result.size { is_child(flights, result[at], result[at - 1]) }

  parent = flights[id].troupe.parent else return [id]
  lineage(flights, parent) + [id]
}

// A member with no children takes the next free column, and a parent goes midway above its own.
fn Family.place(edit self, flights: [Flight], id: Size, generation: Int) -> F64 {
  proved require parents_come_first(flights) and id < flights.size
  proved require generation == depth(flights, id) and are_true_to(@members, flights)
  claim are_true_to(@members, flights)
  claim every other: Size {
    places(@members, other) == places(old @members, other) + Int(descends(flights, other, id))
  }

  var below = List<F64>()
  heirs = children(flights, id)
  for at, child in heirs {
    invariant every other: Size {
      places(@members, other)
        == places(old @members, other) + lines_through(heirs[..at], flights, other, id)
    }

    prove heirs.count_of(child) > 0
    prove every other: Size {
      descends(flights, other, child) == (branch(flights, other, id) == child)
    } by {
      descent_is_by_one_child(flights, other, child, id)
    }

    below.push(@place(flights, child, generation + 1))
  }

  column = if below.is_empty() { F64(@columns) } else { below.sum() / F64(below.size) }
  if below.is_empty() { @columns += 1 }
  @generations = max(@generations, generation + 1)
  @members.push(Member {
    id,
    flight: flights[id],
    column,
    generation,
    fetched_by: fetcher(flights, id),
  })

  column
}

fn fetcher(flights: [Flight], id: Size) -> Size? {
  visit = try flights[id].visit
  if not visit.trick.leaves_one_waiting() { return none }
  for later in id + 1..flights.size {
    if flights[later].enters(visit.hat) and flights[later].visit?.trick.held_after == 0 {
      return later
    }
  }

  none
}
