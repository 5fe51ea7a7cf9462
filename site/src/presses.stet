// A double press does just what one press does. Stet itself drops the second half where another
// control has taken the first one's place. Three guards here cover the rest, and each stops a press
// that the others let through.
//
// 1. `listen` drops a press that comes soon after another and near it, if that one has scrolled the
//    page or changed what's under the pointer. It covers every control, the stage too.
// 2. `Button` is for a button that would stay in its place and act again, where guard 1 would see
//    no change. Those are Hint and Next paper.
// 3. `is_held_off` keeps presses off the stage and the sliders just after one in a dialog or a
//    menu, even those that are too far away for guard 1.
import browser { Element, Event, MouseEvent }
import ./rules/stage { Point }

const double_press_time = 500ms

// How many screen pixels apart the halves of a double press can be.
const finger_drift = 32.0
const mouse_drift = 8.0

// The selector for an open dialog or menu.
pub const popup = "dialog, [role=menu]"

pub fn on_screen(event: MouseEvent) -> Point { Point { x: event.client_x, y: event.client_y } }

// Guard 1: a press near one that has changed the page

// `control` and `scroll` are as they were when the pointer came down.
data Press { event: browser.PointerEvent, control: Element?, scroll: F64 }

var under_way: Press? = none
var just_ended: Press? = none
var is_dropping = false

fn control_at(element: Element?) -> Element? { element?.closest("button, label, #stage, dialog") }

fn Press.has_changed_page(self, next: Event) -> Bool {
  if window.scroll_y != @scroll { return true }
  control_at(next.target_element) != @control
    and control_at(document.element_from_point(@event.client_x, @event.client_y)) != @control
}

fn begin(event: browser.PointerEvent) {
  control = control_at(event.target_element)
  is_mouse = event.pointer_type == "mouse"

  // The browser counts a mouse's clicks, but not until the mousedown. A button can wait for that.
  @is_dropping = not (is_mouse and control?.matches("button") == true)
    and @just_ended is some(first)
    and on_screen(first.event).distance_to(on_screen(event))
      <= (if is_mouse { mouse_drift } else { finger_drift })
    and first.has_changed_page(event)

  @under_way = Press { event, control, scroll: window.scroll_y }
  if @is_dropping { event.stop_propagation() }
}

fn count_click(event: MouseEvent) {
  if event.detail > 1 and @just_ended is some(first) and first.has_changed_page(event) {
    @is_dropping = true
  }
}

// A click that a key makes has a count of 0.
fn drop_if_stray(event: MouseEvent) {
  if not @is_dropping or event.detail == 0 { return }
  event.stop_propagation()
  event.prevent_default()
}

action await_second_half() {
  restart if running

  @just_ended = @under_way
  await sleep(double_press_time)
  @just_ended = none
}

pub fn listen() {
  window.on_pointerdown(event => begin(event), capture: true)
  window.on_pointerup(_ => if not @is_dropping { await_second_half() }, capture: true)
  window.on_mousedown(event => count_click(event), capture: true)
  window.on_mousedown(event => drop_if_stray(event), capture: true)
  window.on_click(event => drop_if_stray(event), capture: true)
  window.on_dblclick(event => drop_if_stray(event), capture: true)

  // A finger would still move a slider.
  window.on_touchstart(event => if @is_dropping { event.prevent_default() }, passive: false)
}

// Guard 2: a button that would act twice

// Each click replaces this button with a new one, which guard 1 takes for a change of the page.
// That guard's time runs out, though, and a mouse's double click can be slower, or go on to a
// third. So a button that `is_costly` also ignores all but the first click that the browser counts.
pub view Button(children: view(), on.press, is_costly: Bool = false, ...button) {
  var clicks = 0

  <button
    key={@clicks}
    on.click={
      if not (is_costly and event.click_count > 1) { on.press() }
      @clicks += 1
    }
    ...
  >
    children()
  </button>
}

// Guard 3: any press on the stage or a slider, after one that may have closed a dialog or a menu

// While this is true, `aiming.press` begins no drag, and `Controls` keeps the pointer off its
// sliders.
pub live is_held_off = hold_off.running

task hold_off_after_popup {
  loop {
    // Every press is outside this while one is open, and none is at other times.
    await Window.wait_for_press_outside("html:not(:has({popup}))")
    hold_off()
  }
}

action hold_off() {
  restart if running

  await sleep(double_press_time)
}
