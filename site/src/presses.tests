// Double presses. That the keys play after any press, single or double, is in keys.tests.
import test_tabs { BoundingBox, BrowserTab, css, open_tab, role, wait }
import ./playing {
  Pointer, aim_of, basket_of, begin_drag, cast_on, double_press, has_popup, is_flying, mark_of,
  number_asked, open_window, open_with_honors, press_at, press_on, press_twice, save_old_marks,
  spells_of, text_of, throw_at, throw_by_keys,
}

with test_tabs

// Any button

// The number asked for, the mark, the aim and the spells, and whatever is in the air or open.
fn state_of(tab: BrowserTab) -> Text {
  var parts: List<Text> = [number_asked(tab), mark_of(tab), aim_of(tab), spells_of(tab)]
  if is_flying(tab) { parts.push("flying") }
  if has_popup(tab) { parts.push("open") }
  parts.filter(it => not it.is_empty()).join(" | ")
}

// A way through all the buttons that change the page, with what one press on each leaves.
const tour: List<(Text, Text)> = [
  ("Hint, for a star", "5 | Throw 1, for ★★☆ | 45° | 6"),
  ("Hint, for a star", "5 | Throw 1, for ★☆☆ | 60° | 6"),
  ("Spring!", "5 | Throw 1, for ★☆☆ | 60° | 6 | flying"),
  ("Skip", "5 | Passed ★☆☆ | 60° | 6"),
  ("Encore", "6 | Passed ★☆☆ | 60° | 6"),
  ("pair pairing hat", "6 | Passed ★☆☆ | 60° | 6 | E pair"),
  ("Notebook", "6 | Passed ★☆☆ | 60° | 6 | E pair"),
  ("Aim as for throw 1", "6 | Passed ★☆☆ | 60° | 6"),
  ("Next paper", "7 | Throw 1, for ★★★ | 45° | 7"),
  ("Paper 6", "13 | Passed ★★☆ | 45° | 7"),
  ("Your diploma", "13 | Passed ★★☆ | 45° | 7 | open"),
  ("Sit for honors", "17 | Throw 1, for ★★★ | 45° | 7"),
  (role(:button, "How to play"), "17 | Throw 1, for ★★★ | 45° | 7 | open"),
  ("Back to the hall", "17 | Throw 1, for ★★★ | 45° | 7"),
]

test "in any window, a double press on any button does just what one press does" {
  set_time_limit(5m)
  (width, height, pointer) = each(
    (320, 460, Pointer.finger),
    (375, 667, Pointer.finger),
    (844, 390, Pointer.finger),
    (320, 460, Pointer.mouse),
    (800, 700, Pointer.mouse),
    (1280, 800, Pointer.mouse),
  )

  tab = open_window(width, height, pointer)
  save_old_marks(tab, [(6, 2)])
  for (button, state) in tour {
    if not tab.is_visible(css("dialog")) { tab.scroll_by(css("html"), 0.0, -2000.0) }
    if button == "pair pairing hat" { tab.click("Hat E") }
    tab.hover(button)
    wait(600ms)
    double_press(tab, button, pointer)
    expect (button, state_of(tab)) == (button, state)
  }
}

test "quick presses all count where the first has changed nothing under the pointer" {
  set_time_limit(120s)
  pointer = each(Pointer.mouse, Pointer.finger)
  tab = open_window(375, 667, pointer)
  press_twice(tab, tab.bounding_box("Turn sound on"), pointer)
  expect tab.is_visible("Turn sound on")

  // Nor is a press elsewhere held up by one that has.
  press_on(tab, tab.bounding_box("Hint, for a star"), pointer)
  press_on(tab, tab.bounding_box(css("#stage")), pointer)
  expect aim_of(tab) == "36° | 9"
}

// Where the page jumps

test "a double tap on a line of the notebook aims as for that throw, though the page jumps" {
  set_time_limit(120s)
  tab = open_window(375, 667, :finger)
  tab.click("Paper 6")
  for (angle, power) in [(45, 7), (70, 9)] { throw_at(tab, angle, power) }
  tab.click("Notebook")
  tab.scroll_by(css(".tabs"), 0.0, 2000.0)
  wait(1s)
  place = tab.bounding_box("Aim as for throw 2")
  press_twice(tab, place, :finger)
  expect aim_of(tab) == "70° | 9" and place.overlaps(tab.bounding_box(css("#stage")))

  wait(1s)
  cast_on(tab, "G", "pair")
  for button in ["Spring!", "Skip"] { tab.click(button) }
  expect basket_of(tab) == "13 of 13" and mark_of(tab) == "Passed ★★★"
}

test "a double tap for the second hint leaves its aim, and a tap half a second later aims" {
  set_time_limit(120s)
  tab = open_window(320, 460, :finger)
  tab.tap("Hint, for a star")
  wait(1s)
  tab.scroll_by(css("#stage"), 0.0, -2000.0)
  place = tab.bounding_box("Hint, for a star")
  press_twice(tab, place, :finger)
  expect aim_of(tab) == "60° | 6"

  wait(301ms)
  press_on(tab, place, :finger)
  expect aim_of(tab) == "36° | 12"
}

test "a double press that makes the page jump aims nowhere, though it drifts a little" {
  set_time_limit(120s)
  (pointer, drift) = each((Pointer.finger, 20.0), (Pointer.mouse, 5.0))
  tab = open_window(375, 667, pointer)
  throw_at(tab, 70, 9)
  tab.click("Notebook")
  for (x, y) in [(-drift, 0.0), (0.0, drift), (0.0, -drift)] {
    tab.scroll_by(css("html"), 0.0, 2000.0)
    wait(1s)
    place = tab.bounding_box("Aim as for throw 1")
    press_on(tab, place, pointer)
    wait(450ms)
    press_on(tab, BoundingBox { ..place, x: place.x + x, y: place.y + y }, pointer)
    expect aim_of(tab) == "70° | 9" and place.overlaps(tab.bounding_box(css("#stage")))
  }
}

test "a slider that comes under the pointer isn't moved by the second half of a double press" {
  set_time_limit(120s)
  pointer = each(Pointer.mouse, Pointer.finger)
  tab = open_window(375, 667, pointer)
  throw_at(tab, 70, 9)
  tab.click("Notebook")
  tab.scroll_by(css("html"), 0.0, 2000.0)
  wait(1s)
  place = tab.bounding_box("Aim as for throw 1")
  press_on(tab, place, pointer)
  slider = tab.bounding_box(css("input[aria-label=Power]"))
  tab.scroll_by(css("html"), 0.0, slider.y + slider.height / 2.0 - place.y - place.height / 2.0)
  press_on(tab, place, pointer)
  expect aim_of(tab) == "70° | 9"

  wait(501ms)
  press_on(tab, place, pointer)
  expect aim_of(tab).starts_with("70° | 1")
}

// The desk's buttons, which take each other's places

test "a double click buys one hint" {
  tab = open_tab("/")
  tab.double_click("Hint, for a star")
  expect mark_of(tab) == "Throw 1, for ★★☆"
}

test "a double click on Next paper buys no hint" {
  tab = open_tab("/")
  throw_at(tab, 60, 6)
  button = tab.bounding_box("Next paper")
  tab.double_click("Next paper")
  expect tab.bounding_box("Hint, for a star").overlaps(button)
  expect mark_of(tab) == "Throw 1, for ★★★"
}

test "a double click on Next paper goes on by one, though that paper is passed too" {
  tab = open_tab("/")
  save_old_marks(tab, [(1, 3), (2, 3)])
  tab.double_click("Next paper")
  expect text_of(tab, ".paper") == "The Hungry Hat"
}

test "after a double click on Next paper, Space throws and buys no hint" {
  tab = open_window(1280, 800, :mouse)
  throw_at(tab, 60, 6)
  tab.double_click("Next paper")
  tab.press("up")
  throw_by_keys(tab)
  expect basket_of(tab) == "6 of 7" and aim_of(tab) == "46° | 7"
  expect mark_of(tab) == "Throw 2, for ★★★"
}

test "after a double tap on the edge of Encore, Space throws for the encore" {
  tab = open_window(320, 740, :finger)
  throw_at(tab, 60, 6)
  button = tab.bounding_box("Encore")
  press_twice(tab, BoundingBox { ..button, x: button.x + button.width - 2.0, width: 0.0 }, :finger)
  throw_by_keys(tab)
  expect basket_of(tab) == "5 of 6" and aim_of(tab) == "60° | 6"
  expect text_of(tab, ".paper") == "Elementary Multiplication"
}

// Dialogs and menus

test "however a dialog is closed, a double press stays off the stage, and a later press aims" {
  set_time_limit(120s)
  pointer = each(Pointer.mouse, Pointer.finger)
  outside = css(".trousers")  // The student stands clear of both dialogs.
  (opener, closer) = each(
    ("How to play", "Back to the hall"),
    ("How to play", outside),
    ("Your diploma", "Close"),
    ("Your diploma", "Sit for honors"),
    ("Your diploma", outside),
  )

  tab = open_tab("/")

  // In a taller window, this button is over the spells, and not over a slider.
  if closer == "Back to the hall" { tab.resize(1100, 590) }
  tab.click("Paper 6")
  throw_at(tab, 32, 7)
  tab.click(opener)
  wait(1s)
  tab.hover(css("dialog .primary"))  // This scrolls to the buttons.
  place = tab.bounding_box(closer)
  press_on(tab, place, pointer)
  expect tab.count(css("dialog")) == 0

  aim = aim_of(tab)
  wait(150ms)
  press_on(tab, place, pointer)
  expect aim_of(tab) == aim and not is_flying(tab)

  wait(600ms)
  press_on(tab, place, pointer)
  expect aim_of(tab) != aim and not is_flying(tab)
}

test "a double press that closes the help stays off the spells under it" {
  pointer = each(Pointer.mouse, Pointer.finger)
  tab = open_tab("/")
  tab.click("How to play")
  wait(1s)
  tab.hover(css("dialog .primary"))
  place = tab.bounding_box("Back to the hall")
  double_press(tab, "Back to the hall", pointer, gap: 0ms)
  expect not has_popup(tab)
  wait(600ms)
  press_on(tab, place, pointer)
  expect tab.count(css("[role=menu]")) == 1
}

test "a double click on Sit for honors spends no throw" {
  tab = open_tab("/")
  tab.click("Paper 6")
  throw_at(tab, 32, 7)
  tab.click("Your diploma")
  expect tab.bounding_box("Sit for honors").overlaps(tab.bounding_box(css("#stage")))
  tab.double_click("Sit for honors")
  tab.press("escape")
  expect text_of(tab, ".paper") == "Honors Problem 1" and mark_of(tab) == "Throw 1, for ★★★"
}

test "whatever lies under an honors problem, a double click on it only opens it" {
  set_time_limit(120s)
  (width, height) = each((844, 390), (360, 740))
  tab = open_with_honors(20)
  tab.resize(width, height)
  for number in reverse 6..=21 {
    tab.click("Honors")
    tab.double_click(role(:menuitemradio, "Honors Problem {number}"))
    expect text_of(tab, ".paper") == "Honors Problem {number}" and aim_of(tab) == "45° | 7"
    expect not is_flying(tab)
    wait(1s)
  }
}

test "whatever lies under a sign, a double press on it only casts" {
  set_time_limit(120s)
  pointer = each(Pointer.mouse, Pointer.finger)
  (width, height) = each((1280, 800), (844, 390))
  tab = open_tab("/")
  tab.resize(width, height)
  tab.click("Paper 6")
  var covers_spring = false
  for letter in ["B", "F"] {
    for sign in ["×2", "+1", "pair", "−1"] {
      tab.click("Hat {letter}")
      wait(1s)
      item = css("[role=menu] b", text: sign)
      if tab.bounding_box(item).overlaps(tab.bounding_box("Spring!")) { covers_spring = true }
      double_press(tab, item, pointer, gap: 0ms)
      expect text_of(tab, "[aria-label='Hat {letter}'] span") == sign
      expect aim_of(tab) == "45° | 7" and not is_flying(tab)
      expect mark_of(tab) == "Throw 1, for ★★★"
      wait(1s)
    }
  }

  expect covers_spring
}

test "for half a second after a press in a dialog, the stage takes none, however far away" {
  tab = open_window(1280, 800, :mouse)
  tab.click("How to play")
  wait(1s)
  tab.click("Back to the hall")
  wait(200ms)
  press_at(tab, css("#stage"), 254.0, 334.0, :mouse)
  expect aim_of(tab) == "45° | 7"
  wait(1s)
  press_at(tab, css("#stage"), 254.0, 334.0, :mouse)
  expect aim_of(tab) == "60° | 6"
}

test "just after a press in a menu, the sliders and the stage take none, but Spring does" {
  tab = open_window(1280, 800, :mouse)
  cast_on(tab, "B", "pair")
  wait(200ms)
  press_on(tab, tab.bounding_box(css("input[aria-label=Power]")), :mouse)
  begin_drag(tab)
  tab.pointer_up()
  expect aim_of(tab) == "45° | 7" and not is_flying(tab)
  for button in ["Spring!", "Skip"] { tab.click(button) }
  expect basket_of(tab) == "4 of 5"
}
