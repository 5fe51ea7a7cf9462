// The keyboard's shortcuts, and when they play.
import browser
import page
import widgets/shortcuts { Command }
import ./aiming
import ./game
import ./presses { popup }

pub type Action = steeper | flatter | stronger | weaker | spring | escape

pub const commands: List<Command<Action>> = [
  Command { id: :steeper, label: "Aim higher", keys: "up" },
  Command { id: :flatter, label: "Aim lower", keys: "down" },
  Command { id: :stronger, label: "More power", keys: "right" },
  Command { id: :weaker, label: "Less power", keys: "left" },
  Command { id: :spring, label: "Spring the rabbit", keys: "space" },
  Command { id: :escape, label: "Call off a drag, or skip to the count", keys: "escape" },
]

var listener = shortcuts.Listener()

pub fn press(event: KeyEvent) {
  chosen = @listener.press(event, commands) else return
  match chosen {
    :steeper => game.set_aim(game.aim.nudged(1, 0))
    :flatter => game.set_aim(game.aim.nudged(-1, 0))
    :stronger => game.set_aim(game.aim.nudged(0, 1))
    :weaker => game.set_aim(game.aim.nudged(0, -1))
    :spring => if not event.repeat { game.spring() }
    :escape => if game.phase == :flying { game.finish() } else { aiming.cancel() }
  }
}

// This is for an element that holds buttons, which Space has to press as usual.
pub fn keep_space(event: KeyEvent) {
  if event.key == " " { event.stop_propagation() }
}

// This is for an element that holds tabs, menus, trees or tables, which have their own uses for the
// arrows and Space.
pub fn keep_all_but_escape(event: KeyEvent) {
  if event.key != "Escape" { event.stop_propagation() }
}

// Handing the keys back
//
// The keys play while the stage has the focus, and only these two functions give it that. After a
// pointer's press on a button outside the records, `play_after_press` does it for every view. So a
// view makes a call of its own only for the keyboard, for the records, or to scroll, and says
// which.

// This leaves the page where it is.
pub fn return_to_stage() { document.element("#stage").focus(prevent_scroll: true) }

// This brings the whole stage into view. Focusing doesn't scroll to what has the focus already.
pub fn show_stage() {
  Window.focus("stage")
  Window.scroll_into_view("stage")
}

// A browser leaves the focus on a button that a pointer has pressed, and a dialog or a menu gives
// it back to the one that opened it. Space would then press that button.
action play_after_press() {
  restart if running

  await next_draw()
  while page.exists(popup) { await Window.wait_for_match(popup) }
  if page.exists("button:focus") and not page.exists(".records :focus") { return_to_stage() }
}

pub fn listen() {
  // A press needn't end in a click. One that a screen reader makes has a count of 0.
  window.on_mouseup(event => if event.detail > 0 { play_after_press() }, capture: true)
  window.on_contextmenu(_ => play_after_press(), capture: true)
}
