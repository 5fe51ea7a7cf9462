// A cascade laid out as a family tree, with a member for each flight.
import ./cascade { Cascade, Flight }

// `id` is the flight's position in the cascade. If this troupe left a rabbit in a pairing hat,
// `fetched_by` is the flight that brought its partner.
pub data Member { key id: Size, flight: Flight, column: F64, generation: Int, fetched_by: Size? }

// The members are in the order of their ids.
pub data Family { members: List<Member> = [], columns: Int = 0, generations: Int = 0 }

pub fn family_of(cascade: Cascade) -> Family {
  var family = Family {}
  _ = family.place(cascade.flights, 0, 0)
  family.members.sort_by(member => member.id)
  family
}

// Twins are listed as they left the hat, from left to right.
pub fn children(flights: [Flight], parent: Size) -> List<Size> {
  var found = List<Size>()
  for id, flight in flights {
    if flight.troupe.parent == parent { found.push(id) }
  }

  found.sorted_by(id => flights[id].troupe.arc.heading.x)
}

// A flight and all of its forebears.
pub fn lineage(flights: [Flight], id: Size) -> List<Size> {
  parent = flights[id].troupe.parent else return [id]
  lineage(flights, parent) + [id]
}

// A member with no children takes the next free column, and a parent goes midway above its own.
fn Family.place(edit self, flights: [Flight], id: Size, generation: Int) -> F64 {
  var below = List<F64>()
  for child in children(flights, id) { below.push(@place(flights, child, generation + 1)) }

  column = if below.is_empty() { F64(@columns) } else { below.sum() / F64(below.size) }
  if below.is_empty() { @columns += 1 }
  @generations = max(@generations, generation + 1)
  @members.push(Member {
    id,
    flight: flights[id],
    column,
    generation,
    fetched_by: fetcher(flights, id),
  })

  column
}

fn fetcher(flights: [Flight], id: Size) -> Size? {
  visit = try flights[id].visit
  if not visit.trick.leaves_one_waiting() { return none }
  for later in id + 1..flights.size {
    if flights[later].enters(visit.hat) and flights[later].visit?.trick.held_after == 0 {
      return later
    }
  }

  none
}
