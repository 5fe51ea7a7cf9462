// The arithmetic of the hats. Rabbits travel in troupes, and a hat acts on a whole troupe at once.
import json { Json }

pub table Rule | sign: Str | title: Str {
  double       | "×2"      | "doubling hat"
  companion    | "+1"      | "companion hat"
  swallow      | "−1"      | "hungry hat"
  pair         | "pair"    | "pairing hat"
}

pub Rule is Json

// What a hat did with one troupe. It sent out `troupes` troupes, with `each` rabbits in each.
pub type Trick {
  pub readonly rule: Rule,
  pub readonly entered: Int,
  pub readonly troupes: Int,
  pub readonly each: Int,
  pub readonly held_before: Int,
  pub readonly held_after: Int,
}
  claim 0 <= @troupes <= 2 and @each >= 0 and (@troupes == 0) == (@each == 0)
  claim 0 <= @held_before <= 1 and 0 <= @held_after <= 1
  claim @rule == :pair or @held_before + @held_after == 0
  claim (@troupes == 2) == (@rule == :double)
  // The printed rule is applied exactly.
  claim match @rule {
    :double => @troupes * @each == 2 * @entered
    :companion => @troupes * @each == @entered + 1
    :swallow => @troupes * @each == @entered - 1
    :pair => @troupes * @each % 2 == 0 and @troupes * @each + @held_after == @entered + @held_before
  }

pub fn Trick.released(self) -> Int { @troupes * @each }
pub fn Trick.leaves_one_waiting(self) -> Bool { @held_after > @held_before }

// The magic that's left in a hat, and the rabbit that may be waiting inside for a partner.
pub type Charm { pub readonly rule: Rule, pub readonly uses_left: Size, pub readonly held: Int }
  claim @held == 0 or (@held == 1 and @rule == :pair)

pub fn Charm.new(rule: Rule, uses: Size) -> Charm { Charm { rule, uses_left: uses, held: 0 } }

pub fn Charm.perform(edit self, entered: Int) -> Trick {
  require @uses_left > 0 and entered > 0
  claim @rule == old @rule and @uses_left == old @uses_left - 1
  claim result.rule == @rule and result.entered == entered
  claim result.held_before == old @held and result.held_after == @held

  held_before = @held
  if @rule == :pair { @held = (held_before + entered) % 2 }
  @uses_left -= 1

  each = match @rule {
    :double => entered
    :companion => entered + 1
    :swallow => entered - 1
    :pair => held_before + entered - @held
  }

  troupes = if each == 0 { 0 } else if @rule == :double { 2 } else { 1 }
  Trick { rule: @rule, entered, troupes, each, held_before, held_after: @held }
}
