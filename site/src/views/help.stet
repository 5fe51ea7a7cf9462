import icons { Icon }
import widgets/dialog { Dialog }
import widgets/shortcuts
import ../keys
import ../rules/hats { Rule }
import ./legend { Legend }

pub view HelpButton() {
  var is_open = false

  <button
    class="icon ghost"
    aria-label="How to play"
    data-tip="How to play"
    on.click={@is_open = true}
  >
    <Icon name={icons.circle_question_mark}/>
  </button>
  if @is_open { <Help on.close={@is_open = false}/> }
}

view Help(on.close) {
  <Dialog class="help light" aria-label="The rules" on.close={on.close()}>
    <h2 tabindex="-1" autofocus>"How to play"</h2>
    <p>
      "Spring one rabbit, and finish with exactly the number that the examiner asks for. Drag on "
      "the stage to aim, farther from the spring for more power, and let go. A click or a tap "
      "only aims. The dotted lines look three flights ahead."
    </p>
    <p>
      "Rabbits that fly together are a troupe. A hat draws in any troupe whose middle comes into "
      "its halo, and they fly out the way it leans, as fast as they came in. All who land run to "
      "the basket. A hat doesn't take back a troupe that never left its halo, and a rabbit that "
      "has waited leaves at its partner's speed."
    </p>
    <Legend rules={Rule.all}/>
    <p>
      "Missed by a little? Find a hat's letter in the family tree, pick it in the row of spells, "
      "and give it another sign. Two hats at most can be under a spell, each with its letter on a "
      "gold star. Give a hat its own sign to lift its spell, or lift all at once."
    </p>
    <p>
      "Changing among +1, −1 and pair keeps a throw's paths, unless it changes whether a troupe "
      "comes out. Making or unmaking a ×2 changes them."
    </p>
    <p>
      "Spells cost no throw and no star, and can't change while a throw is in the air. They stay on "
      "until you take a hint, open another paper or reload. The notebook keeps each throw's spells, "
      "and aiming as for a throw puts them on again. The number asked for and the hints are for the "
      "hall with no spells, so no paper needs one."
    </p>
    <p>
      "A pass earns three stars within three throws, two within eight, and one after that. Each "
      "hint costs a star, but never your last."
    </p>
    <p>
      "Each paper remembers its throws and hints for good, and a throw counts once it's sprung, "
      "even if you leave. Your first pass fixes the mark. Pass paper 6 for the diploma, and the cap "
      "beside it will list the honors problems."
    </p>
    <p>
      "Once you've passed a paper, take an encore, and the examiner asks for one rabbit more. Make "
      "that number, with spells or without, and another is offered, until the next is one that none "
      "of his trial throws made. An encore has no stars and no hints, and changes no mark. Opening "
      "another paper or reloading ends it."
    </p>
    <shortcuts.Sheet class="keys" commands={keys.commands}/>
    <button class="primary" on.click={on.close()}>"Back to the hall"</button>
  </Dialog>
}
