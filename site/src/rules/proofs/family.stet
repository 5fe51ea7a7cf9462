// Why a walk down from the first flight meets every flight once: each descends from the first, and
// by just one child of each of its forebears.
part of family

spec fn parents_come_first(flights: [Flight]) -> Bool {
  every id, flight in flights {
    if flight.troupe.parent is some(parent) { parent < id }
  }
}

spec fn parent_of(flights: [Flight], id: Size) -> Size? {
  parent = try flights.get(id)?.troupe.parent
  if parent < id { parent } else { none }
}

spec fn depth(flights: [Flight], id: Size) -> Int {
  decreases id

  parent = parent_of(flights, id) else return 0
  depth(flights, parent) + 1
}

// A flight counts as descending from itself.
spec fn descends(flights: [Flight], id: Size, forebear: Size) -> Bool {
  claim if result { forebear <= id }
  decreases id

  id == forebear or (parent_of(flights, id) is some(parent) and descends(flights, parent, forebear))
}

// The child of `forebear` that this flight descends from.
spec fn branch(flights: [Flight], id: Size, forebear: Size) -> Size? {
  claim (result is not none) == (id != forebear and descends(flights, id, forebear))
  claim if result is some(child) { is_child(flights, child, forebear) }
  decreases id

  parent = try parent_of(flights, id)
  if parent == forebear { id } else { branch(flights, parent, forebear) }
}

spec fn lines_through(heirs: [Size], flights: [Flight], id: Size, forebear: Size) -> Int {
  child = branch(flights, id, forebear) else return 0
  heirs.count_of(child)
}

spec fn places(members: [Member], id: Size) -> Int { members.count(member => member.id == id) }

spec fn are_true_to(members: [Member], flights: [Flight]) -> Bool {
  every member in members {
    member.id < flights.size
      and identical(member.flight, flights[member.id])
      and member.generation == depth(flights, member.id)
  }
}

proof fn descent_is_by_one_child(flights: [Flight], id: Size, child: Size, forebear: Size) {
  require parent_of(flights, child) == forebear
  claim descends(flights, id, child) == (branch(flights, id, forebear) == child)
  decreases id

  if parent_of(flights, id) is some(parent) {
    descent_is_by_one_child(flights, parent, child, forebear)
  }
}

proof fn all_descend_from_the_first(cascade: Cascade, id: Size) {
  claim descends(cascade.flights, id, 0) == (id < cascade.flights.size)
  decreases id

  if parent_of(cascade.flights, id) is some(parent) { all_descend_from_the_first(cascade, parent) }
}

proof fn sorted_ids_are_positions(members: [Member], size: Size) {
  require every id: Size { places(members, id) == Int(id < size) }
  require every later in 0..members.size {
    every earlier in 0..later { members[earlier].id <= members[later].id }
  }

  claim members.size == size and every at, member in members { member.id == at }
  decreases size

  if size > 0 { prove places(members, size - 1) == 1 }
  if members.last() is some(last) {
    prove places(members, last.id) > 0

    // The greatest id comes last, and the others are a smaller case of the same.
    prove last.id == size - 1
    rest = members[..members.size - 1]
    sorted_ids_are_positions(rest, size - 1)
  }
}
