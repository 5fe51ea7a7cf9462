// Sends troupes into one hat, and gives the sizes of the troupes that each of them brought out.
fn releases(rule: Rule, arrivals: [Int]) -> List<List<Int>> {
  var charm = Charm(rule, arrivals.size), released = List<List<Int>>()
  for rabbits in arrivals {
    trick = charm.perform(rabbits)
    released.push(List.filled(trick.troupes, trick.each))
  }

  released
}

test "a doubling hat sends out the troupe and its twin" {
  expect releases(:double, [1, 3]) == [[1, 1], [3, 3]]
}

test "a companion hat adds one rabbit, however many came" {
  expect releases(:companion, [1, 4]) == [[2], [5]]
}

test "a hungry hat swallows one, which may leave nobody to come out" {
  expect releases(:swallow, [4, 1]) == [[3], []]
}

test "a pairing hat keeps the odd rabbit until it has a partner" {
  expect releases(:pair, [1, 1, 3, 2, 5]) == [[], [2], [2], [2], [6]]
}

test "each troupe costs one use, even one that only waits" {
  var charm = Charm(:pair, 3)
  _ = charm.perform(1)
  expect charm.uses_left == 2 and charm.held == 1
}
