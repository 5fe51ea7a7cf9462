// Spells, each of which gives one hat another sign.
import json { Json }
import ./hall { Hat }
import ./hats { Rule }

const most_spells = 2

// `hat` is a position in the hall.
data Spell { hat: Size, rule: Rule }
Spell is Json

pub type Spells { on: List<Spell> = [] }
  claim @on.size <= 2
  claim @on.size < 2 or @on[0].hat != @on[1].hat

pub Spells is Json

pub fn Spells.new() -> Spells {
  claim result.is_empty()

  Spells {}
}

pub fn Spells.is_empty(self) -> Bool {
  claim result == every hat: Size { @rule_for(hat) is none }

  @on.is_empty()
}

// The rule that a spell has given this hat, if it's under one.
pub fn Spells.rule_for(self, hat: Size) -> Rule? { @on.first_where(it => it.hat == hat)?.rule }

spec fn has_two_besides(spells: Spells, hat: Size) -> Bool {
  any first: Size {
    any second: Size {
      first != second
        and first != hat
        and second != hat
        and spells.rule_for(first) is not none
        and spells.rule_for(second) is not none
    }
  }
}

// `hall` is the one with no spells. Returns false if this would put a third hat under a spell.
pub fn Spells.cast(edit self, hall: [Hat], hat: Size, rule: Rule) -> Bool {
  require hat < hall.size
  claim result == (rule == hall[hat].rule or not has_two_besides(old self, hat))
  claim if not result { identical(self, old self) }

  // A hat's own sign lifts its spell, and no other hat is touched.
  claim if result {
    @rule_for(hat) == if rule == hall[hat].rule { none } else { some(rule) }
  }

  claim every other: Size {
    other == hat or @rule_for(other) == (old self).rule_for(other)
  }

  var on = @on.filter(it => it.hat != hat)
  if rule != hall[hat].rule {
    if on.size == most_spells { return false }
    on.push(Spell { hat, rule })
  }

  @on = on
  true
}

// The hall as it is under these spells.
pub fn Spells.over(self, hall: [Hat]) -> List<Hat> {
  claim result.size == hall.size
  claim every at, hat in hall {
    identical(result[at], Hat { ..hat, rule: @rule_for(at) else hat.rule })
  }

  claim if @is_empty() { identical(result[..], hall) }

  // Of any three hats, at least one is just as it was.
  claim every third in 0..hall.size {
    every second in 0..third {
      every first in 0..second {
        identical(result[first], hall[first])
          or identical(result[second], hall[second])
          or identical(result[third], hall[third])
      }
    }
  }

  List.filled_by(hall.size, at => Hat { ..hall[at], rule: @rule_for(at) else hall[at].rule })
}
