// Aiming with a pointer, which throws when it's let go after a drag.
import browser
import ./game
import ./rules/aim { Aim, aim_toward }
import ./rules/stage { Point }

// A press that never moves this many screen pixels from its start only aims.
const shortest_drag = 8.0

// `start` is in screen pixels, and `is_armed` is false while the pointer is back at the spring.
pub data Drag {
  pointer: Int,
  aim_before: Aim,
  start: Point,
  has_moved: Bool = false,
  is_armed: Bool = false,
}

fn on_screen(event: PointerEvent) -> Point { Point { x: event.client_x, y: event.client_y } }

fn Drag.has_moved_by(self, event: PointerEvent) -> Bool {
  @has_moved or @start.distance_to(on_screen(event)) >= shortest_drag
}

pub var drag: Drag? = none

pub fn press(event: PointerEvent) {
  if event.button != 0 or game.phase == :flying or @is_held_off { return }

  // Only a pointer that's alone can aim.
  if joins_other_fingers(event) or (@drag is some(drag) and drag.pointer != event.id) { return }
  @drag = Drag { pointer: event.id, aim_before: game.aim, start: on_screen(event) }
  move(event)
}

fn joins_other_fingers(event: PointerEvent) -> Bool {
  event.touch and browser.event_of(event.handle)?.as<browser.PointerEvent>()?.is_primary == false
}

// This hears every press on the page, since a pinch can have a finger beside the stage.
pub fn cancel_for_second_pointer(event: PointerEvent) {
  if @drag?.pointer != event.id { cancel() }
}

pub fn move(event: PointerEvent) {
  held = @drag else return
  if held.pointer != event.id { return }
  pointed = aim_toward(Point { x: event.x, y: event.y } * (stage.width / event.width))
  @drag = Drag { ..held, has_moved: held.has_moved_by(event), is_armed: pointed is not none }
  game.set_aim(pointed else held.aim_before)
}

pub fn release(event: PointerEvent) {
  held = @drag else return
  if held.pointer != event.id { return }
  @drag = none
  if held.is_armed and held.has_moved_by(event) { game.spring() }
}

pub fn cancel() {
  held = @drag else return
  @drag = none
  game.set_aim(held.aim_before)
}

// A key can spring the rabbit in the middle of a drag, and letting go mustn't then throw another.
task end_drag_at_throw {
  run while game.phase == :flying

  @drag = none
}

// Nor may it throw on a paper that a key has opened since.
task end_drag_at_new_paper {
  restart on game.paper_number

  @drag = none
}

// The first half of a double click or tap can close a dialog or a menu, and leave the stage or a
// slider under the second.
pub live is_held_off = hold_off.running

task hold_off_after_popup {
  loop {
    // Every press is outside this while one is open, and none is at other times.
    await Window.wait_for_press_outside("html:not(:has(dialog, [role=menu]))")
    hold_off()
  }
}

action hold_off() {
  restart if running

  await sleep(500ms)
}
