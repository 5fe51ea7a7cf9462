// Aiming with a pointer, which throws when it's let go after a drag.
import browser
import ./game
import ./presses { on_screen }
import ./rules/aim { Aim, aim_toward }
import ./rules/stage { Point }

// A press that never moves this many screen pixels from its start only aims.
const shortest_drag = 8.0

// `start` is in screen pixels, and `is_armed` is false while the pointer is back at the spring.
pub data Drag {
  pointer: Int,
  aim_before: Aim,
  start: Point,
  has_moved: Bool = false,
  is_armed: Bool = false,
}

// The browser's own event says more than the one that a handler gets.
fn in_full(event: PointerEvent) -> browser.PointerEvent {
  browser.event_of(event.handle)?.as<browser.PointerEvent>()
    else panic("no pointer made this event")
}

fn Drag.has_moved_by(self, event: PointerEvent) -> Bool {
  @has_moved or @start.distance_to(on_screen(in_full(event))) >= shortest_drag
}

pub var drag: Drag? = none

pub fn press(event: PointerEvent) {
  if event.button != 0 or game.phase == :flying or presses.is_held_off { return }

  // Only a pointer that's alone can aim.
  if joins_other_fingers(event) or (@drag is some(drag) and drag.pointer != event.id) { return }
  @drag = Drag { pointer: event.id, aim_before: game.aim, start: on_screen(in_full(event)) }
  move(event)
}

fn joins_other_fingers(event: PointerEvent) -> Bool {
  event.touch and not in_full(event).is_primary
}

// This hears every press on the page, since a pinch can have a finger beside the stage.
pub fn cancel_for_second_pointer(event: PointerEvent) {
  if @drag?.pointer != event.id { cancel() }
}

pub fn move(event: PointerEvent) {
  held = @drag else return
  if held.pointer != event.id { return }
  pointed = aim_toward(Point { x: event.x, y: event.y } * (stage.width / event.width))
  @drag = Drag { ..held, has_moved: held.has_moved_by(event), is_armed: pointed is not none }
  game.set_aim(pointed else held.aim_before)
}

pub fn release(event: PointerEvent) {
  held = @drag else return
  if held.pointer != event.id { return }
  @drag = none
  if held.is_armed and held.has_moved_by(event) { game.spring() }
}

pub fn cancel() {
  held = @drag else return
  @drag = none
  game.set_aim(held.aim_before)
}

// A key can spring the rabbit in the middle of a drag, and letting go mustn't then throw another.
task end_drag_at_throw {
  run while game.phase == :flying

  @drag = none
}

// Nor may it throw on a paper that a key has opened since.
task end_drag_at_new_paper {
  restart on game.paper_number

  @drag = none
}
