// The controls for spells: a menu of signs for each hat, in the order of their letters.
import icons { Icon }
import widgets/menus
import ../game
import ../keys
import ../rules/hats { Rule }
import ../rules/letters { in_letter_order }

pub view Wand() {
  <section class="spells" aria-label="Spells" on.keydown={keys.keep_all_but_escape(event)}>
    <p class="advice" class.refusal={game.refused_hat is not none} role="status">
      if game.refused_hat is some(hat) {
        "Only two hats can be under a spell. Lift one to change {game.letters[hat]}."
      } else {
        <b>"Spells"</b>
        " give up to two hats another sign. Pick a hat."
      }
    </p>
    <div class="hats" key={game.paper_number}>
      for hat in in_letter_order(game.exam.hall) { <SignMenu hat={hat}/> }
    </div>
    <button
      class="small lift"
      aria-label="Lift all spells"
      aria-disabled={game.phase == :flying or game.spells.is_empty()}
      on.click={game.lift_spells()}
    >
      "Lift all"
    </button>
  </section>
}

view SignMenu(hat: Size) {
  live letter = game.letters[hat]
  live shown = game.hall[hat].rule
  live is_under_spell = game.spells.rule_for(hat) is not none

  <menus.Menu
    class="plain hat-button rule-{@shown.name}"
    aria-label="Hat {@letter}"
    aria-description={if @is_under_spell { "{@shown.sign}, under a spell" } else { @shown.sign }}
    disabled={game.phase == :flying}
    popup_label="A sign for hat {@letter}"
    popup_class="sign-list"
  >
    view label() {
      <b>{@letter}</b>
      <span>{@shown.sign}</span>
      if @is_under_spell { <i class="spell-mark"><Icon name={icons.sparkle}/></i> }
    }
    for rule in Rule.all {
      <menus.RadioItem checked={rule == @shown} on.click={game.cast(hat, rule)}>
        <b class="chip-sign rule-{rule.name}">{rule.sign}</b>
        " {rule.title}"
        if rule == game.exam.hall[hat].rule { <small>" (its own)"</small> }
      </menus.RadioItem>
    }
  </menus.Menu>
}
