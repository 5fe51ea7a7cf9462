// The keyboard's shortcuts.
import browser
import widgets/shortcuts { Command }
import ./aiming
import ./game

pub type Action = steeper | flatter | stronger | weaker | spring | escape

pub const commands: List<Command<Action>> = [
  Command { id: :steeper, label: "Aim higher", keys: "up" },
  Command { id: :flatter, label: "Aim lower", keys: "down" },
  Command { id: :stronger, label: "More power", keys: "right" },
  Command { id: :weaker, label: "Less power", keys: "left" },
  Command { id: :spring, label: "Spring the rabbit", keys: "space" },
  Command { id: :escape, label: "Call off a drag, or skip to the count", keys: "escape" },
]

var listener = shortcuts.Listener()

pub fn press(event: KeyEvent) {
  chosen = @listener.press(event, commands) else return
  match chosen {
    :steeper => game.set_aim(game.aim.nudged(1, 0))
    :flatter => game.set_aim(game.aim.nudged(-1, 0))
    :stronger => game.set_aim(game.aim.nudged(0, 1))
    :weaker => game.set_aim(game.aim.nudged(0, -1))
    :spring => if not event.repeat { game.spring() }
    :escape => if game.phase == :flying { game.finish() } else { aiming.cancel() }
  }
}

// Makes the keys play again. Window.focus would scroll a phone away from what was pressed.
pub fn return_to_stage() { document.element("#stage").focus(prevent_scroll: true) }

// This is for an element that holds buttons, which Space has to press as usual.
pub fn keep_space(event: KeyEvent) {
  if event.key == " " { event.stop_propagation() }
}

// This is for an element that holds tabs, menus, trees or tables, which have their own uses for the
// arrows and Space.
pub fn keep_all_but_escape(event: KeyEvent) {
  if event.key != "Escape" { event.stop_propagation() }
}
