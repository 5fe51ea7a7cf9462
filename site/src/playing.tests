// Steps and questions that the page tests share.
import json
import test_tabs { BoundingBox, BrowserTab, css, open_blank_tab, wait }

pub type Pointer = mouse | finger

// Opens the page with no sound and few frames, which is quicker. A finger brings a touch screen.
pub fn open_window(width: Int, height: Int, pointer: Pointer) -> BrowserTab {
  tab = open_blank_tab()
  tab.store(:local, "muted", "true")
  if pointer == :finger { tab.add_touch_screen() }
  tab.resize(width, height)
  tab.set_frame_rate(10)
  tab.visit("/")
  tab
}

// The course has three stars a paper, and the honors problems have two, three, one, two and so on.
pub fn open_with_honors(passed: Int) -> BrowserTab {
  marks = List.filled_by(6 + passed, at => (at + 1, if at < 6 { 3 } else { (at - 5) % 3 + 1 }))
  tab = open_blank_tab()
  save_old_marks(tab, marks)
  tab.visit("/")
  tab
}

// Returns the window's new box.
pub fn resize_window(tab: BrowserTab, width: Int, height: Int) -> BoundingBox {
  tab.resize(width, height)
  BoundingBox { x: 0.0, y: 0.0, width: F64(width), height: F64(height) }
}

pub fn take_aim(tab: BrowserTab, angle: Int, power: Int) {
  tab.type(css("input[aria-label=Angle]"), "{angle}")
  tab.type(css("input[aria-label=Power]"), "{power}")
}

// Makes a throw, and skips to its end.
pub fn throw_at(tab: BrowserTab, angle: Int, power: Int) {
  take_aim(tab, angle, power)
  tab.click("Spring!")
  tab.click("Skip")
}

// Throws with Space, as the stage is aimed, and skips to the end with Escape.
pub fn throw_by_keys(tab: BrowserTab) {
  tab.press("space")
  expect is_flying(tab)
  tab.press("escape")
}

// Gives a hat a sign, with the mouse.
pub fn cast_on(tab: BrowserTab, letter: Str, sign: Str) {
  tab.click("Hat {letter}")
  tab.click(css("[role=menu] b", text: sign))
}

// Clicks or taps a point of an element. The stage's points are in the drawing's units.
pub fn press_at(tab: BrowserTab, target: Str, x: F64, y: F64, pointer: Pointer) {
  match pointer {
    :finger => {
      tab.finger_down(target, x, y)
      tab.finger_up()
    }
    :mouse => {
      tab.point_at(target, x, y)
      tab.pointer_down()
      tab.pointer_up()
    }
  }
}

// Clicks or taps the middle of a part of the window, whatever is there by now.
pub fn press_on(tab: BrowserTab, place: BoundingBox, pointer: Pointer) {
  front = css(if tab.count(css("dialog")) > 0 { "dialog" } else { "html" })
  origin = tab.bounding_box(front)
  x = place.x + place.width / 2.0 - origin.x
  y = place.y + place.height / 2.0 - origin.y
  press_at(tab, front, x, y, pointer)
}

// The browser counts these as two single clicks, where `double_click` makes a double one.
pub fn press_twice(tab: BrowserTab, place: BoundingBox, pointer: Pointer, gap: Duration = 200ms) {
  press_on(tab, place, pointer)
  wait(gap)
  press_on(tab, place, pointer)
}

// A double click or a double tap.
pub fn double_press(tab: BrowserTab, target: Str, pointer: Pointer, gap: Duration = 200ms) {
  match pointer {
    :finger => press_twice(tab, tab.bounding_box(target), :finger, gap: gap)
    :mouse => tab.double_click(target)
  }
}

// The spring is at (128, 552), so this ends 60° up, and 252 away, which is six notches.
pub fn begin_drag(tab: BrowserTab) {
  tab.point_at(css("#stage"), 400.0, 400.0)
  tab.pointer_down()
  tab.point_at(css("#stage"), 254.0, 334.0)
}

// The hats that the stage marks as under a spell, as in "E pair, F +1".
pub fn spells_of(tab: BrowserTab) -> Text {
  (letters, signs) = (tab.texts(css(".hat-label")), tab.texts(css(".hat .sign")))
  marked = tab.texts(css(".hat-label:has(.spell)")).sorted()
  marked.map(it => "{it} {signs[letters.find(it) else panic("no hat is {it}")]}").join(", ")
}

// The letter of the one hat on the stage that matches the selector.
pub fn letter_of(tab: BrowserTab, hat: Str) -> Text {
  text_of(tab, ".hat-label[transform='{tab.attribute(css(hat), "transform") else ""}']")
}

pub fn text_of(tab: BrowserTab, selector: Str) -> Text { tab.texts(css(selector)).join(" | ") }

pub fn aim_of(tab: BrowserTab) -> Text { text_of(tab, ".controls b") }
pub fn number_asked(tab: BrowserTab) -> Text { text_of(tab, ".desk h2 strong") }
pub fn has_popup(tab: BrowserTab) -> Bool { tab.count(css("dialog, [role=menu]")) > 0 }

// The sliders and Skip have to agree on this.
pub fn is_flying(tab: BrowserTab) -> Bool {
  can_skip = tab.is_enabled(css(".controls button", text: "Skip"))
  expect tab.is_disabled(css("input[aria-label=Angle]")) == can_skip
  can_skip
}

// The count, as in "6 of 5". The basket and the desk have to agree on the number that's asked for.
pub fn basket_of(tab: BrowserTab) -> Text {
  count = text_of(tab, ".basket .count")
  expect count.ends_with(" of {number_asked(tab)}")
  count
}

// What the desk says has been earned, or is on offer.
pub fn mark_of(tab: BrowserTab) -> Text { text_of(tab, ".mark > p") }

// The stars in the row of papers.
pub fn marks_of(tab: BrowserTab) -> List<Text> { tab.texts(css("nav .stars")) }

pub fn starred(count: Int) -> Text { "★".repeat(count) + "☆".repeat(3 - count) }

// Opens the notebook, and reads each throw's number, angle, power, spells and total, in order.
pub fn notebook_of(tab: BrowserTab) -> List<Text> {
  tab.click("Notebook")
  tab.texts(css(".notebook tbody tr:has(button)")).reversed()
}

// Saves marks as the first page did, which is the quickest way to have papers passed. Each is a
// paper and its stars.
pub fn save_old_marks(tab: BrowserTab, marks: [(Int, Int)]) {
  pairs = marks.map(((paper, stars)) => "[{paper},{stars}]")
  tab.store(:local, "transcript", "\{\"best\":[{pairs.join(",")}]}")
}

// Saves one sitting as the page before spells did. Each throw is an angle, a power and a total.
pub fn save_as_before_spells(
  tab: BrowserTab,
  paper: Int,
  throws: [(Int, Int, Int)],
  hint: Str,
  stars: Int,
) {
  lines = throws.map(((angle, power, total)) => {
    json.fill(`{"aim":{"angle":?,"power":?},"total":?}`, angle, power, total)
  })

  sitting = "\{\"throws\":[{lines.join(",")}],\"hint\":\"{hint}\",\"stars\":{stars}}"
  tab.store(:local, "sittings", "\{\"sittings\":[[{paper},{sitting}]]}")
}

pub fn is_within(inner: BoundingBox, outer: BoundingBox) -> Bool {
  outer.x <= inner.x
    and inner.x + inner.width <= outer.x + outer.width
    and outer.y <= inner.y
    and inner.y + inner.height <= outer.y + outer.height
}
