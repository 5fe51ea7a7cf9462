import ./aim { Aim }
import ./cascade { Flight, throw }
import ./halls { hall_of }

type Place = Size where it < 5

// The model is just the list of the hats' signs.
test "a spell is cast unless it would leave three hats with another's sign" (
  casts: List<(Place, Rule)>,
) {
  hall = hall_of(1)
  var spells = Spells(), signs = hall.map(hat => hat.rule)
  for (hat, rule) in casts {
    var wanted = copy signs
    wanted[hat] = rule
    is_allowed = List.filled_by(5, at => Int(wanted[at] != hall[at].rule)).sum() <= 2
    expect spells.cast(hall, hat, rule) == is_allowed
    if is_allowed { signs = wanted }

    expect spells.over(hall) == List.filled_by(5, at => Hat { ..hall[at], rule: signs[at] })
    for at, own in hall {
      expect (spells.rule_for(at) is none) == (signs[at] == own.rule)
    }
  }
}

test "saved text with three spells, or two on one hat, isn't read" {
  (first, second) = (`{"hat":0,"rule":"pair"}`, `{"hat":1,"rule":"double"}`)
  expect json.try_decode<Spells>("\{\"on\":[{first},{second}]}")?.rule_for(1) == Rule.double
  for more in [first, "{second},\{\"hat\":2,\"rule\":\"pair\"}"] {
    expect json.try_decode<Spells>("\{\"on\":[{first},{more}]}") is none
  }
}

fn troupes_out(flight: Flight) -> Int { flight.visit?.trick.troupes else 0 }

// A ×2 lets out two troupes, and any other hat one or none. This is what the help says of paths.
test "a spell keeps a throw's paths until a hat lets out another number of troupes" {
  hall = hall_of(each(1..=6))
  rule = each(Rule.double, Rule.companion, Rule.swallow, Rule.pair)
  for hat in 0..hall.size {
    var spells = Spells()
    expect spells.cast(hall, hat, rule)
    for angle in 20..=84 by 4 {
      arc = Aim { angle, power: 6 + angle % 5 }.arc()
      (plain, charmed) = (throw(hall, arc).flights, throw(spells.over(hall), arc).flights)
      for at, flight in plain {
        expect (charmed[at].troupe.arc, charmed[at].end()) == (flight.troupe.arc, flight.end())
        changes_twins = flight.enters(hat) and (rule == :double) != (hall[hat].rule == :double)
        (before, after) = (troupes_out(flight), troupes_out(charmed[at]))
        if changes_twins {
          expect before != after
        } else {
          expect before == after or before + after == 1
        }

        if before != after { break }
      }
    }
  }
}
