// The parchment beside the stage.
import widgets/tabs
import ../game
import ../keys
import ../rules/cascade { Cascade }
import ../rules/hats { Rule }
import ../rules/ledger { ledger_of }
import ./family_tree { FamilyTree }
import ./legend { Legend }
import ./notebook { Notebook }
import ./story { Story }

table Sheet | title: Str {
  tree      | "Family tree"
  story     | "In words"
  notebook  | "Notebook"
}

live rules_in_hall = Rule.all.filter(rule => game.hall.any(hat => hat.rule == rule))

pub view Records() {
  var sheet = Sheet.tree

  <section class="records light" aria-label="Records" on.keydown={keys.keep_all_but_escape(event)}>
    // The records keep the keys after a pointer's press, so the tabs hand them back themselves. A
    // click or a tap ends in a mouseup, and a key doesn't, so a keyboard stays in the tabs.
    <tabs.Tabs
      id="sheets"
      class="tabs"
      aria-label="Records"
      items={Sheet.all}
      selected={@sheet}
      on.select={@sheet = value}
      on.mouseup={keys.return_to_stage()}
    >
      view label(tab) { {tab.title} }
    </tabs.Tabs>
    <tabs.Panel id="sheets" class="leaf">
      match @sheet {
        :tree => <TreeSheet/>
        :story => <StorySheet/>
        :notebook => <Notebook/>
      }
    </tabs.Panel>
  </section>
}

view TreeSheet() {
  if game.cascade is some(cascade) {
    <div class="frame"><FamilyTree cascade={cascade} key={game.number_when_sprung}/></div>
    <p class="sum">
      if game.phase == :flying { "Counting…" } else { <Sum cascade={cascade}/> }
    </p>
  } else {
    <div class="blank">
      <h3>"The hats in this hall"</h3>
      <Legend rules={@rules_in_hall}/>
      <p>
        "Rabbits that fly together are a troupe. Spring one, and its family tree will grow here."
      </p>
    </div>
  }
}

view StorySheet() {
  if game.phase != :flying and game.cascade is some(cascade) {
    <Story cascade={cascade}/>
    <p class="sum"><Sum cascade={cascade}/></p>
  } else {
    <div class="blank"><p>"When a throw has been counted, its story is told here."</p></div>
  }
}

view Sum(cascade: Cascade) {
  live ledger = ledger_of(cascade)

  <span><b>"1"</b> " sprung "</span>
  <Term
    rule={:double}
    sign="+"
    count={@ledger.doubled}
    words={if @ledger.doubled == 1 { "twin" } else { "twins" }}
  />
  <Term rule={:companion} sign="+" count={@ledger.companions} words="added"/>
  <Term rule={:swallow} sign="−" count={@ledger.swallowed} words="swallowed"/>
  <Term rule={:pair} sign="−" count={@ledger.waiting} words="waiting"/>
  <span><b>"= {cascade.total}"</b> " in the basket"</span>
}

view Term(rule: Rule, sign: Str, count: Int, words: Str) {
  if count > 0 {
    <span class="rule-{rule.name}"><b>"{sign} {count}"</b> " {words} "</span>
  }
}
