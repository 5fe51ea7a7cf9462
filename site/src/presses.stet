// Where a press moves the page or changes what's under the pointer, this drops the second half of a
// double press, before any control hears of it.
import browser { Element, Event, MouseEvent }
import ./rules/stage { Point }

const double_press_time = 500ms

// How many screen pixels apart the halves of a double press can be.
const finger_drift = 32.0
const mouse_drift = 8.0

// `control` and `scroll` are as they were when the pointer came down.
data Press { event: browser.PointerEvent, control: Element?, scroll: F64 }

var under_way: Press? = none
var just_ended: Press? = none
var is_dropping = false

fn control_at(element: Element?) -> Element? { element?.closest("button, label, #stage, dialog") }

fn place_of(event: MouseEvent) -> Point { Point { x: event.client_x, y: event.client_y } }

fn Press.has_changed_page(self, next: Event) -> Bool {
  if window.scroll_y != @scroll { return true }
  control_at(next.target_element) != @control
    and control_at(document.element_from_point(@event.client_x, @event.client_y)) != @control
}

fn begin(event: browser.PointerEvent) {
  control = control_at(event.target_element)
  is_mouse = event.pointer_type == "mouse"

  // The browser counts a mouse's clicks, but not until the mousedown. A button can wait for that.
  @is_dropping = not (is_mouse and control?.matches("button") == true)
    and @just_ended is some(first)
    and place_of(first.event).distance_to(place_of(event))
      <= (if is_mouse { mouse_drift } else { finger_drift })
    and first.has_changed_page(event)

  @under_way = Press { event, control, scroll: window.scroll_y }
  if @is_dropping { event.stop_propagation() }
}

fn count_click(event: MouseEvent) {
  if event.detail > 1 and @just_ended is some(first) and first.has_changed_page(event) {
    @is_dropping = true
  }
}

// A click that a key makes has a count of 0.
fn drop_if_stray(event: MouseEvent) {
  if not @is_dropping or event.detail == 0 { return }
  event.stop_propagation()
  event.prevent_default()
}

action await_second_half() {
  restart if running

  @just_ended = @under_way
  await sleep(double_press_time)
  @just_ended = none
}

pub fn listen() {
  window.on_pointerdown(event => begin(event), capture: true)
  window.on_pointerup(_ => if not @is_dropping { await_second_half() }, capture: true)
  window.on_mousedown(event => count_click(event), capture: true)
  window.on_mousedown(event => drop_if_stray(event), capture: true)
  window.on_click(event => drop_if_stray(event), capture: true)
  window.on_dblclick(event => drop_if_stray(event), capture: true)

  // A finger would still move a slider.
  window.on_touchstart(event => if @is_dropping { event.prevent_default() }, passive: false)
}
