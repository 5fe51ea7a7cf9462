// The keys, and when they play.
import test_tabs { BoundingBox, BrowserTab, css, open_tab, role, wait }
import ./playing {
  Pointer, aim_of, basket_of, has_popup, is_flying, mark_of, notebook_of, open_window,
  open_with_honors, press_on, press_twice, save_old_marks, spells_of, take_aim, text_of, throw_at,
  throw_by_keys,
}

with test_tabs

// The shortcuts

test "the arrow keys aim, but not once the rabbit has gone" {
  tab = open_tab("/")
  for key in ["up", "up", "up", "down", "left", "left", "right"] { tab.press(key) }
  expect aim_of(tab) == "47° | 6"
  tab.press("space")
  tab.press("up")
  expect aim_of(tab) == "47° | 6" and is_flying(tab)
}

test "springing twice or skipping twice is still one throw" {
  tab = open_tab("/")
  for key in ["space", "space", "escape", "escape"] { tab.press(key) }
  wait(10s)
  expect mark_of(tab) == "Throw 2, for ★★★"
}

test "a held Space makes one throw, and a held arrow aims as far as it can" {
  set_time_limit(120s)
  tab = open_window(1280, 800, :mouse)
  tab.key_down("space")
  expect is_flying(tab)
  for _ in 0..20 {
    wait(500ms)
    tab.key_repeat("space")
  }

  tab.key_up("space")
  expect not is_flying(tab) and mark_of(tab) == "Throw 2, for ★★★"

  tab.key_down("up")
  for _ in 0..50 { tab.key_repeat("up") }
  tab.key_up("up")
  expect aim_of(tab) == "84° | 7"
}

test "wherever Tab can put the focus, Escape calls off a drag" {
  set_time_limit(120s)
  tab = open_tab("/")
  tab.click("Turn sound off")
  throw_at(tab, 45, 7)
  tab.click(each("Family tree", "In words", "Notebook"))
  tab.focus("Paper 6")

  // This goes through the page as far as the last stop in the parchment.
  var has_been_in_records = false
  loop {
    tab.press("tab")
    is_in_records = tab.count(css(".records :focus")) > 0
    if has_been_in_records and not is_in_records { break }
    has_been_in_records = is_in_records

    tab.finger_down(css("#stage"), 254.0, 334.0)
    expect aim_of(tab) == "60° | 6"
    tab.press("escape")
    expect aim_of(tab) == "45° | 7"
    tab.cancel_touch()
  }
}

test "Escape skips to the count after the notebook has been opened" {
  tab = open_tab("/")
  tab.click("Spring!")
  tab.click("Notebook")
  tab.press("escape")
  expect basket_of(tab) == "6 of 5"
}

// Controls that keep keys for themselves

fn open_sheet(tab: BrowserTab) -> Text { text_of(tab, "[role=tab][aria-selected=true]") }

test "a slider keeps its arrow keys, and a button keeps Space" {
  tab = open_tab("/")
  tab.press_in("Angle", "right")
  expect aim_of(tab) == "46° | 7"
  tab.press_in("Angle", "space")
  expect is_flying(tab)
  tab.press_in("Skip", "space")
  expect not is_flying(tab)
}

test "a button that the keyboard reaches keeps Space, also when its menu or dialog has closed" {
  tab = open_window(1280, 800, :mouse)
  tab.click("Hat A")
  tab.press("escape")
  tab.press_in("Hat B", "space")
  for key in ["escape", "space"] { tab.press(key) }
  expect tab.is_visible(role(:menu, "A sign for hat B")) and not is_flying(tab)
  tab.press("escape")

  tab.press_in("How to play", "space")
  for key in ["escape", "space"] { tab.press(key) }
  expect tab.is_visible(role(:dialog)) and tab.count(css(".family")) == 0
}

test "keys in the list of honors don't play the game behind it" {
  tab = open_with_honors(3)
  tab.press_in("Honors", "enter")
  for key in ["down", "down", "up", "left", "right", "right", "escape"] { tab.press(key) }
  expect aim_of(tab) == "45° | 7" and tab.count(role(:menu)) == 0

  tab.click("Spring!")
  tab.press_in("Honors", "enter")
  tab.press("escape")
  expect is_flying(tab) and tab.count(role(:menu)) == 0
}

test "someone who reaches the tabs by keyboard moves among them with the arrows" {
  tab = open_tab("/")
  tab.click("Family tree")
  tab.focus("Lift all spells")
  tab.press("tab")
  for (key, title) in [
    ("right", "In words"), ("enter", "In words"), ("right", "Notebook"), ("space", "Notebook"),
    ("left", "In words"),
  ] {
    tab.press(key)
    expect open_sheet(tab) == title and tab.is_focused(title)
  }

  expect aim_of(tab) == "45° | 7" and not is_flying(tab)
}

test "a heading of the notebook keeps the keys after a click" {
  tab = open_window(1280, 800, :mouse)
  for angle in [45, 46] { throw_at(tab, angle, 7) }
  tab.click("Notebook")
  tab.click(role(:button, "Angle"))
  expect text_of(tab, "tbody td").starts_with("1 | 45°")
  for key in ["up", "space"] { tab.press(key) }
  expect text_of(tab, "tbody td").starts_with("2 | 46°") and not is_flying(tab)
}

// Handing the keys back to the stage

// Each arrow moves the aim by one, Space throws, and nothing else on the desk or above it changes.
fn expect_keys_to_play(tab: BrowserTab) {
  if is_flying(tab) { tab.press("escape") }
  (angle, power) = (slider_at(tab, "Angle"), slider_at(tab, "Power"))
  before = text_of(tab, "header, .paper, .desk h2, .mark")
  for key in ["up", "left", "space"] { tab.press(key) }
  expect aim_of(tab) == "{angle + 1}° | {power - 1}" and is_flying(tab) and not has_popup(tab)
  expect text_of(tab, "header, .paper, .desk h2, .mark") == before
  for key in ["escape", "down", "right"] { tab.press(key) }
}

fn slider_at(tab: BrowserTab, name: Str) -> Int {
  tab.value(css("input[aria-label={name}]")).to_int() else panic("a slider holds a number")
}

// Paper 6 has been passed, so it has an encore and the diploma, and the honors are listed.
fn open_with_diploma(pointer: Pointer) -> BrowserTab {
  tab = open_window(if pointer == :finger { 375 } else { 1280 }, 800, pointer)
  save_old_marks(tab, [(6, 3)])
  tab
}

test "Space throws after a click on Hint, Skip, the sound, the help or a sign, but not after Tab" {
  set_time_limit(120s)
  tab = open_window(1280, 800, :mouse)
  tab.double_click("Hint, for a star")
  throw_by_keys(tab)
  expect basket_of(tab) == "10 of 5" and aim_of(tab) == "45° | 6"
  expect mark_of(tab) == "Throw 2, for ★★☆"

  for button in ["Spring!", "Skip"] { tab.click(button) }
  throw_by_keys(tab)
  expect basket_of(tab) == "10 of 5"
  tab.click("Turn sound on")
  throw_by_keys(tab)
  expect basket_of(tab) == "10 of 5" and tab.is_visible(role(:button, "Turn sound off"))
  for button in ["How to play", "Back to the hall"] { tab.click(button) }
  throw_by_keys(tab)
  expect basket_of(tab) == "10 of 5"
  tab.click("Hat E")
  tab.double_click("pair pairing hat")
  throw_by_keys(tab)
  expect spells_of(tab) == "E pair"

  tab.press("shift+tab")
  expect tab.is_focused("Hint")
  tab.press("space")
  expect text_of(tab, ".speech") == "“Oh, very well: 60° at power 6.”" and not is_flying(tab)
}

test "after a pointer has pressed any button outside the records, once or twice, the keys play" {
  set_time_limit(5m)
  pointer = each(Pointer.mouse, Pointer.finger)
  (paper, is_in_air, is_double) = each((2, false, true), (6, false, false), (6, true, false))
  tab = open_with_diploma(pointer)
  tab.click("Paper {paper}")

  // The papers' buttons are all alike, and so are the hats', so the first and the last will do.
  alike = ":is(nav, .hats) > :not(:first-child, :last-child)"
  for place in tab.bounding_boxes(css("button:not(.records *, {alike})")) {
    for button in ["Paper 1", "Paper {paper}"] { tab.press_in(button, "enter") }
    if is_in_air { tab.press("space") }
    tab.focus("Paper 3")
    wait(501ms)
    if is_double { press_twice(tab, place, pointer) } else { press_on(tab, place, pointer) }
    if has_popup(tab) { tab.press("escape") }
    expect_keys_to_play(tab)
  }
}

test "if a pointer opens or closes a dialog or a menu, the keys then play" {
  set_time_limit(5m)
  pointer = each(Pointer.mouse, Pointer.finger)
  tab = open_with_diploma(pointer)
  tab.click("Paper 6")
  outside = tab.bounding_box(css("h1"))
  for (opener, closer) in [
    (role(:button, "How to play"), css("dialog .primary")),
    (role(:button, "Your diploma"), role(:button, "Close")),
    (role(:button, "Hat A"), role(:menuitemradio, "pair pairing hat")),
  ] {
    for (opening, closing) in [("pointer", "key"), ("key", "pointer"), ("key", "outside")] {
      wait(1s)
      if opening == "key" {
        tab.press_in(opener, "enter")
      } else {
        press_on(tab, tab.bounding_box(opener), pointer)
      }

      wait(1s)
      tab.focus(closer)
      match closing {
        "key" => tab.press("enter")
        "pointer" => press_on(tab, tab.bounding_box(closer), pointer)
        else => press_on(tab, BoundingBox { ..outside, x: 2.0, width: 0.0 }, pointer)
      }

      expect_keys_to_play(tab)
    }
  }
}

test "a press on Hint that doesn't click it leaves the keys playing too" {
  tab = open_window(1280, 800, :mouse)
  if each(true, false) {
    tab.right_click("Hint, for a star")
  } else {
    tab.hover("Hint, for a star")
    tab.pointer_down()
    tab.point_at(css("h1"), 5.0, 5.0)
    tab.pointer_up()
  }

  expect_keys_to_play(tab)
  expect mark_of(tab) == "Throw 2, for ★★★"
}

test "however an encore is taken, it's taken once, and the keys then play" {
  set_time_limit(120s)
  tab = open_tab("/")
  throw_at(tab, 60, 6)
  match each("tap", "double click", "enter", "space") {
    "tap" => tab.tap("Encore")
    "double click" => tab.double_click("Encore")
    key => tab.press_in("Encore", key)
  }

  expect basket_of(tab) == "0 of 6" and not is_flying(tab)
  for key in ["up", "right", "space"] { tab.press(key) }
  expect aim_of(tab) == "61° | 7" and is_flying(tab)
}

test "the arrows and Space play after a click on Notebook" {
  tab = open_tab("/")
  tab.click("Notebook")
  for key in ["up", "space", "escape"] { tab.press(key) }
  expect aim_of(tab) == "46° | 7"
  expect text_of(tab, "tbody td").starts_with("1 | 46° | 7 | ")
}

// Whether the page scrolls as they're handed back

test "a press that opens a paper or buys a hint scrolls a short window down to the stage" {
  set_time_limit(120s)
  tab = open_window(375, 400, :finger)
  save_old_marks(tab, [(6, 3)])
  for (opener, button) in [
    ("", role(:button, "Hint, for a star")),
    ("", role(:button, "Paper 6")),
    ("Your diploma", role(:button, "Sit for honors")),
    ("Honors", role(:menuitemradio)),
  ] {
    tab.scroll_by(css("html"), 0.0, -2000.0)
    expect tab.bounding_box(css("#stage")).y.round() == 268.0
    if opener != "" { tab.tap(opener) }
    wait(1s)
    tab.tap(button)
    wait(1s)
    stage = tab.bounding_box(css("#stage"))
    expect (stage.y + stage.height).round() == 400.0
  }
}

test "after a pointer casts, lifts or is refused, the page stays put and every key plays" {
  set_time_limit(120s)
  pointer = each(Pointer.mouse, Pointer.finger)
  tab = open_tab("/")
  tab.click("Turn sound off")
  tab.resize(360, 640)
  tab.scroll_by(css(".controls"), 0.0, 450.0)
  place = tab.bounding_box("Hat A")
  for (button, spells) in [
    ("Hat A", "A pair"), ("Hat B", "A pair, B pair"), ("Hat C", "A pair, B pair"),
    ("Lift all spells", ""),
  ] {
    wait(1s)
    press_on(tab, tab.bounding_box(button), pointer)
    if button.starts_with("Hat") {
      wait(1s)
      press_on(tab, tab.bounding_box("pair pairing hat"), pointer)
    }

    expect spells_of(tab) == spells and not is_flying(tab)
    for key in ["up", "left", "space"] { tab.press(key) }
    expect aim_of(tab) == "46° | 6" and is_flying(tab)
    for key in ["escape", "down", "right"] { tab.press(key) }
    expect tab.bounding_box("Hat A") == place
  }
}

test "after a click or a tap on any tab, wherever the focus was, every key plays" {
  set_time_limit(120s)
  pointer = each(Pointer.mouse, Pointer.finger)
  tab = open_tab("/")
  tab.click("Turn sound off")
  tab.resize(360, 640)
  for title in ["Family tree", "In words", "Notebook"] {
    for focused in [css("input[aria-label=Angle]"), "Paper 2", css("[aria-selected=true]")] {
      take_aim(tab, 45, 7)
      tab.focus(focused)

      // The stage is now out of view, and the page mustn't jump to it.
      tab.scroll_by(css(".controls"), 0.0, 2000.0)
      place = tab.bounding_box(title)
      press_on(tab, place, pointer)
      for key in ["up", "up", "down", "left", "left", "right", "space"] { tab.press(key) }
      expect aim_of(tab) == "46° | 6" and is_flying(tab)
      expect open_sheet(tab) == title and tab.bounding_box(title) == place
      tab.press("escape")
    }
  }
}

// The page scrolls by whole pixels, so an edge can be out by a fraction of one.
fn shows_whole_stage(tab: BrowserTab, window_height: F64) -> Bool {
  stage = tab.bounding_box(css("#stage"))
  stage.y.round() >= 0.0 and (stage.y + stage.height).round() <= window_height
}

test "Enter on a line of the notebook brings the whole stage into view, and the keys play" {
  set_time_limit(120s)
  tab = open_window(375, 667, :mouse)
  throw_at(tab, 70, 9)
  take_aim(tab, 45, 7)
  tab.click("Notebook")
  tab.scroll_by(css("html"), 0.0, 2000.0)
  expect not shows_whole_stage(tab, 667.0)
  tab.press_in("Aim as for throw 1", "enter")
  expect shows_whole_stage(tab, 667.0)
  tab.press("up")
  throw_by_keys(tab)
  expect notebook_of(tab)[1].starts_with("2 71° 9 ")
}

test "Enter on Encore leaves the page where it is, and the keys play" {
  tab = open_window(375, 400, :mouse)
  throw_at(tab, 60, 6)
  tab.scroll_by(css("html"), 0.0, -2000.0)
  tab.press_in("Encore", "enter")
  expect tab.bounding_box(css("html")).y == 0.0 and not shows_whole_stage(tab, 400.0)
  tab.press("up")
  expect aim_of(tab) == "61° | 6"
}

test "Space in a slider springs the rabbit, and brings the whole stage into view" {
  tab = open_window(375, 400, :mouse)
  tab.scroll_by(css("html"), 0.0, 400.0)
  tab.focus("Angle")
  expect tab.bounding_box(css("#stage")).y < 0.0
  tab.press("space")
  expect is_flying(tab) and shows_whole_stage(tab, 400.0)
}
