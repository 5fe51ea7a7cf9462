import ./aim { Aim }
import ./cascade { Troupe, Visit }
import ./hats { Charm, Rule }

// What's said of each troupe, as they go into one hat in turn.
fn fates(rule: Rule, arrivals: [Int]) -> List<Text> {
  var charm = Charm(rule, arrivals.size), told = List<Text>()
  for rabbits in arrivals {
    troupe = Troupe { rabbits, arc: Aim { angle: 45, power: 1 }.arc(), start: 0, parent: none }
    trick = charm.perform(rabbits)
    told.push(fate(Flight { troupe, ticks: 1, visit: Visit { hat: 1, trick } }, ["A", "G"]))
  }

  told
}

test "each thing that a pairing hat can do has its own words" {
  expect fates(:pair, [1, 2, 3, 3]) == [
    "1 rabbit waited for a partner in G",
    "2 rabbits went through G in pairs",
    "3 rabbits fetched a waiting partner from G",
    "3 rabbits left one waiting in G",
  ]
}

test "only a lone rabbit is said to be swallowed" {
  expect fates(:swallow, [1, 2])
    == ["1 rabbit was swallowed by G", "2 rabbits lost one to hungry hat G"]
}
