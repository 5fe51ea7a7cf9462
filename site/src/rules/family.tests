import ./aim { Aim }
import ./cascade { throw }
import ./halls { hall_of }
import ./ledger { Ledger, ledger_of }

fn thrown(number: Int, aim: Aim) -> Cascade { throw(hall_of(number), aim.arc()) }

test "a parent sits midway above its twins" {
  cascade = thrown(1, Aim { angle: 45, power: 7 })
  family = family_of(cascade)
  expect family.columns == 2 and family.generations == 4
  places = family.members.map(it => (it.generation, it.column)).sorted()
  expect places == [(0, 0.5), (1, 0.5), (2, 0.0), (2, 1.0), (3, 0.0), (3, 1.0)]
  expect ledger_of(cascade) == Ledger { doubled: 2, companions: 3 }
}

test "a waiting rabbit is joined to the troupe that fetches it, and not to even ones that pass" {
  // Flights 3 and 4 meet in one pairing hat. Flight 2 waits in the other while two pairs go by.
  cascade = thrown(3, Aim { angle: 54, power: 9 })
  expect family_of(cascade).members[2..5].map(it => it.fetched_by) == [none, 4, none]
  expect ledger_of(cascade) == Ledger { doubled: 8, waiting: 1 }
}

test "every flight has its own place, and a clear drop if it lands" (seed: Int, aim: Aim) {
  cascade = throw(hall_of(6, seed: seed), aim.arc())
  members = family_of(cascade).members
  expect members.map(it => it.flight) == cascade.flights
  for member in members {
    for other in members.filter(
      it => it.id != member.id and (it.column - member.column).abs() < 1.0
    ) {
      expect other.generation != member.generation
      if member.flight.visit is none { expect other.generation < member.generation }
    }
  }
}

test "each rabbit that waits is fetched by one troupe, or else is in the ledger as waiting" (
  seed: Int,
  aim: Aim,
) {
  cascade = throw(hall_of(3, seed: seed), aim.arc())
  members = family_of(cascade).members
  waiters = members.filter(it => it.flight.visit?.trick.leaves_one_waiting() == true)
  expect waiters.count(it => it.fetched_by is none) == ledger_of(cascade).waiting
  for member in members {
    visit = member.flight.visit else continue
    fetched = members.filter(it => it.fetched_by == member.id)
    expect fetched.size == Int(visit.trick.held_after < visit.trick.held_before)
    expect fetched.all(it => it.id < member.id and it.flight.enters(visit.hat))
  }
}
