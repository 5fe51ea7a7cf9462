import test_tabs { BoundingBox, BrowserTab, css, role, wait }
import ./playing {
  Pointer, aim_of, basket_of, cast_on, double_press, has_popup, is_flying, mark_of, number_asked,
  open_window, press_on, press_twice, save_old_marks, spells_of, throw_at,
}

with test_tabs

test "a double tap on a line of the notebook aims as for that throw, though the page jumps" {
  set_time_limit(120s)
  tab = open_window(375, 667, :finger)
  tab.click("Paper 6")
  for (angle, power) in [(45, 7), (70, 9)] { throw_at(tab, angle, power) }
  tab.click("Notebook")
  tab.scroll_by(css(".tabs"), 0.0, 2000.0)
  wait(1s)
  place = tab.bounding_box("Aim as for throw 2")
  press_twice(tab, place, :finger)
  expect aim_of(tab) == "70° | 9" and place.overlaps(tab.bounding_box(css("#stage")))

  wait(1s)
  cast_on(tab, "G", "pair")
  for button in ["Spring!", "Skip"] { tab.click(button) }
  expect basket_of(tab) == "13 of 13" and mark_of(tab) == "Passed ★★★"
}

test "a double tap for the second hint leaves its aim, and a tap half a second later aims" {
  set_time_limit(120s)
  tab = open_window(320, 460, :finger)
  tab.tap("Hint, for a star")
  wait(1s)
  tab.scroll_by(css("#stage"), 0.0, -2000.0)
  place = tab.bounding_box("Hint, for a star")
  press_twice(tab, place, :finger)
  expect aim_of(tab) == "60° | 6"

  wait(301ms)
  press_on(tab, place, :finger)
  expect aim_of(tab) == "36° | 12"
}

// The number asked for, the mark, the aim and the spells, and whatever is in the air or open.
fn state_of(tab: BrowserTab) -> Text {
  var parts: List<Text> = [number_asked(tab), mark_of(tab), aim_of(tab), spells_of(tab)]
  if is_flying(tab) { parts.push("flying") }
  if has_popup(tab) { parts.push("open") }
  parts.filter(it => not it.is_empty()).join(" | ")
}

// A way through all the buttons that change the page, with what one press on each leaves.
const tour: List<(Text, Text)> = [
  ("Hint, for a star", "5 | Throw 1, for ★★☆ | 45° | 6"),
  ("Hint, for a star", "5 | Throw 1, for ★☆☆ | 60° | 6"),
  ("Spring!", "5 | Throw 1, for ★☆☆ | 60° | 6 | flying"),
  ("Skip", "5 | Passed ★☆☆ | 60° | 6"),
  ("Encore", "6 | Passed ★☆☆ | 60° | 6"),
  ("pair pairing hat", "6 | Passed ★☆☆ | 60° | 6 | E pair"),
  ("Notebook", "6 | Passed ★☆☆ | 60° | 6 | E pair"),
  ("Aim as for throw 1", "6 | Passed ★☆☆ | 60° | 6"),
  ("Next paper", "7 | Throw 1, for ★★★ | 45° | 7"),
  ("Paper 6", "13 | Passed ★★☆ | 45° | 7"),
  ("Your diploma", "13 | Passed ★★☆ | 45° | 7 | open"),
  ("Sit for honors", "17 | Throw 1, for ★★★ | 45° | 7"),
  (role(:button, "How to play"), "17 | Throw 1, for ★★★ | 45° | 7 | open"),
  ("Back to the hall", "17 | Throw 1, for ★★★ | 45° | 7"),
]

test "in any window, a double press on any button does just what one press does" {
  set_time_limit(5m)
  (width, height, pointer) = each(
    (320, 460, Pointer.finger),
    (375, 667, Pointer.finger),
    (844, 390, Pointer.finger),
    (320, 460, Pointer.mouse),
    (800, 700, Pointer.mouse),
    (1280, 800, Pointer.mouse),
  )

  tab = open_window(width, height, pointer)
  save_old_marks(tab, [(6, 2)])
  for (button, state) in tour {
    if not tab.is_visible(css("dialog")) { tab.scroll_by(css("html"), 0.0, -2000.0) }
    if button == "pair pairing hat" { tab.click("Hat E") }
    tab.hover(button)
    wait(600ms)
    double_press(tab, button, pointer)
    expect (button, state_of(tab)) == (button, state)
  }
}

test "a double press that makes the page jump aims nowhere, though it drifts a little" {
  set_time_limit(120s)
  (pointer, drift) = each((Pointer.finger, 20.0), (Pointer.mouse, 5.0))
  tab = open_window(375, 667, pointer)
  throw_at(tab, 70, 9)
  tab.click("Notebook")
  for (x, y) in [(-drift, 0.0), (0.0, drift), (0.0, -drift)] {
    tab.scroll_by(css("html"), 0.0, 2000.0)
    wait(1s)
    place = tab.bounding_box("Aim as for throw 1")
    press_on(tab, place, pointer)
    wait(450ms)
    press_on(tab, BoundingBox { ..place, x: place.x + x, y: place.y + y }, pointer)
    expect aim_of(tab) == "70° | 9" and place.overlaps(tab.bounding_box(css("#stage")))
  }
}

test "a slider that comes under the pointer isn't moved by the second half of a double press" {
  set_time_limit(120s)
  pointer = each(Pointer.mouse, Pointer.finger)
  tab = open_window(375, 667, pointer)
  throw_at(tab, 70, 9)
  tab.click("Notebook")
  tab.scroll_by(css("html"), 0.0, 2000.0)
  wait(1s)
  place = tab.bounding_box("Aim as for throw 1")
  press_on(tab, place, pointer)
  slider = tab.bounding_box(css("input[aria-label=Power]"))
  tab.scroll_by(css("html"), 0.0, slider.y + slider.height / 2.0 - place.y - place.height / 2.0)
  press_on(tab, place, pointer)
  expect aim_of(tab) == "70° | 9"

  wait(501ms)
  press_on(tab, place, pointer)
  expect aim_of(tab).starts_with("70° | 1")
}

test "quick presses all count where the first has changed nothing under the pointer" {
  set_time_limit(120s)
  pointer = each(Pointer.mouse, Pointer.finger)
  tab = open_window(375, 667, pointer)
  press_twice(tab, tab.bounding_box("Turn sound on"), pointer)
  expect tab.is_visible("Turn sound on")

  // Nor is a press elsewhere held up by one that has.
  press_on(tab, tab.bounding_box("Hint, for a star"), pointer)
  press_on(tab, tab.bounding_box(css("#stage")), pointer)
  expect aim_of(tab) == "36° | 9"
}
