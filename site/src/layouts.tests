// That everything fits its window, in each of the layouts that app.css has.
import test_tabs { BoundingBox, BrowserTab, css, open_tab, role, wait }
import ./playing {
  Pointer, basket_of, cast_on, is_flying, is_within, notebook_of, open_window, resize_window,
  save_old_marks, text_of, throw_at,
}
import ./rules/aim { every_aim }
import ./rules/cascade { throw }
import ./rules/family { family_of }
import ./rules/halls { hall_of }
import ./rules/papers { paper }

with test_tabs

fn expect_within(tab: BrowserTab, box: BoundingBox, targets: List<Text>) {
  for target in targets { expect is_within(tab.bounding_box(target), box) }
}

// This holds in any window: nothing runs off the side, and an encore's placard hides no words.
fn expect_page_to_fit(tab: BrowserTab, screen: BoundingBox) {
  expect not tab.overflows_horizontally(css("html, .desk, .mark, .mark > *"))
  for control in tab.bounding_boxes(css("button, input")) {
    expect 0.0 <= control.x and control.x + control.width <= screen.width
  }

  if tab.is_visible(css(".placard")) {
    placard = tab.bounding_box(css(".placard"))
    expect is_within(placard, tab.bounding_box(css(".desk")))
    expect not placard.overlaps(tab.bounding_box(css(".question")))
  }
}

// A phone shows all this without scrolling.
fn expect_play_in_view(tab: BrowserTab, screen: BoundingBox) {
  expect_within(tab, screen, [css("#stage"), css(".desk h2"), css(".mark"), "Spring!"])
  for part in tab.bounding_boxes(css(".mark > *")) {
    expect is_within(part, tab.bounding_box(css(".mark")))
  }
}

// The whole page

test "in a small or a zoomed window, every control is within its width, before and after a pass" {
  set_time_limit(120s)
  (width, height) = each((480, 320), (533, 320), (568, 320), (427, 240), (320, 240))
  tab = open_window(width, height, each(Pointer.mouse, Pointer.finger))
  screen = resize_window(tab, width, height)
  tab.click("Paper 6")
  expect_page_to_fit(tab, screen)
  throw_at(tab, 32, 7)
  expect_page_to_fit(tab, screen)

  for button in ["Your diploma", "Close"] { tab.click(button) }
  tab.press("space")
  expect is_flying(tab)
}

// These are on both sides of the sizes at which app.css moves the controls, and between them.
const widths = [320, 360, 427, 480, 544, 545, 567, 568, 600, 667, 736, 737, 844, 896, 897, 1280]
const heights = [240, 320, 480, 481, 800]

test "any window from 320 by 240 fits the controls, and has the desk as large as on a phone" {
  set_time_limit(5m)
  tab = open_window(320, 640, each(Pointer.mouse, Pointer.finger))
  save_old_marks(tab, [(6, 3)])
  tab.click("Paper 6")
  tab.click("Encore")
  throw_at(tab, 68, 5)

  // The examiner's words are in proportion to the first of these. 198.9 is its share of the desk on
  // such a phone, which desk.css rounds up to 199px and keeps in every window.
  parts = css(".question, .speech, .placard, .mark button")
  on_phone = tab.bounding_boxes(parts)
  expect tab.bounding_box(css(".question")).width >= 198.9
  for width in widths {
    for height in heights {
      screen = resize_window(tab, width, height)
      expect_page_to_fit(tab, screen)
      for at, part in tab.bounding_boxes(parts) {
        expect (width, height, part.width >= on_phone[at].width) == (width, height, true)
      }

      // A swipe on the stage throws, so there has to be somewhere else to scroll from.
      expect tab.bounding_box(css("#stage")).height <= screen.height - 24.0
      expect tab.is_visible(css(".placard"))
    }
  }
}

test "on a phone nothing is cut off, and the stage stays put whatever the examiner says" {
  set_time_limit(120s)
  tab = open_tab("/")
  tab.resize(360, 740)
  top = tab.bounding_box(css("#stage")).y
  for number in 1..=6 {
    tab.click("Paper {number}")
    expect tab.bounding_box(css("#stage")).y == top
    throw_at(tab, 60, 6)
    expect tab.bounding_box(css("#stage")).y == top
    expect not tab.overflows_horizontally(css("html"))
    expect not tab.overflows_horizontally(css(".sum"))
  }

  tab.click("Notebook")
  expect not tab.overflows_horizontally(css(".notebook"))
}

test "at 844 by 390, the stage, the number asked for and Spring are all in view" {
  tab = open_tab("/")
  screen = resize_window(tab, 844, 390)
  expect_play_in_view(tab, screen)
}

test "on any phone on its side, all that's needed to play stays in view, on every paper" {
  set_time_limit(120s)
  (width, height) = each((568, 320), (667, 375), (844, 390), (844, 340), (932, 430))
  tab = open_tab("/")
  screen = resize_window(tab, width, height)
  tab.click("Turn sound off")
  for opener in ["Paper 1", "Paper 2", "Paper 3", "Paper 4", "Paper 5", "Paper 6", "Honors"] {
    tab.click(opener)
    if opener == "Honors" { tab.click(role(:menuitemradio)) }
    stage = tab.bounding_box(css("#stage"))
    expect stage.height >= 0.7 * screen.height
    for has_thrown in [false, true] {
      if has_thrown { throw_at(tab, 32, 7) }
      expect tab.bounding_box(css("#stage")) == stage
      expect_within(tab, screen, [css("nav"), css("#stage"), css(".desk"), "Spring!", "Skip"])
      expect not tab.overflows_horizontally(css("html, .desk, .mark"))
    }
  }
}

// The desk and the spells

test "on a phone, the encore's button shows whole, and the stage stays put" {
  set_time_limit(120s)
  (width, height) = each((320, 740), (844, 390))
  tab = open_tab("/")
  screen = resize_window(tab, width, height)
  tab.click("Paper 5")
  stage = tab.bounding_box(css("#stage"))
  for (angle, power, total) in [(57, 6, 24), (38, 3, 25), (36, 6, 26)] {
    throw_at(tab, angle, power)
    expect basket_of(tab) == "{total} of {total}"
    expect text_of(tab, ".mark button") == "Encore | Next paper"
    expect_page_to_fit(tab, screen)
    expect_play_in_view(tab, screen)
    tab.click("Encore")
    expect tab.bounding_box(css("#stage")) == stage
    expect_page_to_fit(tab, screen)
    expect_play_in_view(tab, screen)
  }
}

test "on any phone, an encore or the lack of one fits beside the diploma's button" {
  set_time_limit(120s)
  (width, height) = each((320, 740), (390, 844), (568, 320), (844, 390))
  tab = open_tab("/")
  screen = resize_window(tab, width, height)
  tab.click("Paper 6")
  throw_at(tab, 32, 7)
  for (angle, power) in [(68, 5), (29, 5), (28, 9)] {
    expect_page_to_fit(tab, screen)
    expect_play_in_view(tab, screen)
    tab.click("Encore")
    throw_at(tab, angle, power)
  }

  expect text_of(tab, ".mark small") == "No encore: no trial made 17."
  expect_page_to_fit(tab, screen)
  expect_play_in_view(tab, screen)
}

test "on a phone, a throw with two spells is cast, counted and written down, all in sight" {
  set_time_limit(120s)
  (width, height) = each((320, 568), (844, 390))
  tab = open_tab("/")
  screen = resize_window(tab, width, height)
  tab.click("Paper 5")
  for letter in ["F", "H"] { cast_on(tab, letter, "×2") }
  throw_at(tab, 57, 3)
  expect basket_of(tab) == "51 of 24" and tab.count(css(".basket .rabbit")) == 51
  expect text_of(tab, ".sum").ends_with("= 51 in the basket")
  expect not tab.overflows_horizontally(css("html, .sum"))
  if width == 844 {
    expect_play_in_view(tab, screen)
    expect_within(tab, screen, [css(".spells")])
  }

  expect notebook_of(tab) == ["1 57° 3 F ×2 H ×2 51"]
  for part in tab.bounding_boxes(css(".cast, .notebook td button")) {
    expect is_within(part, tab.bounding_box(css(".notebook tbody tr:has(button)")))
    expect is_within(part, tab.bounding_box(css(".records")))
  }

  expect not tab.overflows_horizontally(css("html, .notebook, .notebook :is(td, button, button *)"))
}

test "on a phone, nine hats' letters can be read, and their spells and a refusal fit" {
  set_time_limit(120s)
  (width, height) = each((320, 568), (568, 320), (844, 390))
  tab = open_tab("/")
  screen = resize_window(tab, width, height)
  tab.click("Paper 6")
  above_stage = tab.bounding_box(css("#stage")).y - tab.bounding_box(css(".desk")).y
  for _ in 0..2 { tab.press_in("Hint, for a star", "enter") }
  for letter in ["A", "G", "H"] { cast_on(tab, letter, "pair") }
  expect tab.bounding_box(css("#stage")).y - tab.bounding_box(css(".desk")).y == above_stage
  expect is_within(tab.bounding_box(css(".refusal")), tab.bounding_box(css(".spells")))
  expect not tab.bounding_box(css(".refusal")).overlaps(tab.bounding_box(css(".spells .hats")))
  expect not tab.overflows_horizontally(css("html, .hat-button:not(:has(.spell-mark))"))
  for letter in tab.bounding_boxes(css(".hat-label .letter")) { expect letter.height >= 12.0 }
  for letter in ["A", "I"] {
    tab.click("Hat {letter}")
    expect is_within(tab.bounding_box(role(:menu)), screen)
    tab.press("escape")
  }
}

// The records and the dialogs

test "on any phone, no sheet of the records and no dialog is wider than its box" {
  set_time_limit(120s)
  (width, height) = each((320, 568), (340, 640), (360, 740), (390, 844), (568, 320), (844, 390))
  tab = open_tab("/")
  screen = resize_window(tab, width, height)
  tab.click("Turn sound off")
  tab.click("Paper 6")
  for (angle, power) in [(84, 12), (32, 7)] { throw_at(tab, angle, power) }
  for sheet in ["Family tree", "In words", "Notebook"] {
    tab.click(sheet)
    expect not tab.overflows_horizontally(css("html, .records, .leaf, .leaf > *, .tabs"))
  }

  for heading in ["Angle", "Power", "Rabbits", "Throw"] {
    tab.click(role(:button, heading))
    expect not tab.overflows_horizontally(css(".notebook, .notebook :is(td, button, button *)"))
  }

  for opener in ["How to play", "Your diploma"] {
    tab.click(opener)
    wait(1s)
    expect is_within(tab.bounding_box(css("dialog")), screen)
    expect not tab.overflows_horizontally(css("dialog, dialog > :not(svg)"))
    tab.press("escape")
  }
}

test "at 320 pixels wide, the help fits its box" {
  tab = open_tab("/")
  tab.resize(320, 640)
  tab.click("How to play")
  expect not tab.overflows_horizontally(css("dialog"))
}

test "at 320 pixels wide, a sum fits though it has every term, and large ones" {
  tab = open_tab("/")
  save_old_marks(tab, [(1, 3), (2, 3), (3, 3), (4, 3), (5, 3), (6, 3)])
  tab.reload()
  tab.resize(320, 568)
  for letter in ["C", "G"] { cast_on(tab, letter, "+1") }
  throw_at(tab, 24, 9)
  expect tab.count(css(".sum > span")) == 6 and text_of(tab, ".sum .rule-companion") == "+ 12 added"
  for term in tab.bounding_boxes(css(".sum > span")) {
    expect is_within(term, tab.bounding_box(css(".sum")))
  }
}

test "on a phone, no line of a passing throw's story is cut short" {
  tab = open_tab("/")
  tab.resize(360, 740)
  tab.click("Paper 5")
  throw_at(tab, 57, 6)
  tab.click("In words")
  expect text_of(tab, ".sum > span").ends_with("= 24 in the basket")
  expect not tab.overflows_horizontally(css(".story *"))
}

// Paper 36 has the longest line of descent in the first thousand, at 19 generations. With
// two spells it has one of 20.
test "every line of a paper's deepest story is shown whole, in a window of any width" {
  set_time_limit(120s)
  number = each(3, 4, 5, 6, 36)
  hall = hall_of(number)
  deepest = every_aim().max_by(aim => family_of(throw(hall, aim.arc())).generations)
    else panic("there are no aims")

  tab = open_tab("/")
  save_old_marks(tab, List.filled_by(number - 1, index => (index + 1, 3)))
  tab.reload()
  expect text_of(tab, ".paper") == paper(number).title
  if number == 36 and each(false, true) {
    for letter in ["A", "I"] { cast_on(tab, letter, "×2") }
    throw_at(tab, 52, 7)
  } else {
    throw_at(tab, deepest.angle, deepest.power)
  }

  tab.click("In words")

  for (width, height) in [(1280, 800), (1024, 768), (360, 740)] {
    tab.resize(width, height)

    // Only the rows that are near the screen are drawn.
    for key in ["home", "end"] {
      tab.press_in(css(".story"), key)
      expect not tab.overflows_horizontally(css(".story, .story *"))
      labels = tab.bounding_boxes(css(".story .tree-label"))
      for at, row in tab.bounding_boxes(role(:treeitem)) {
        expect row.y <= labels[at].y and labels[at].y + labels[at].height <= row.y + row.height
      }
    }
  }
}

test "at 320 pixels wide, the notebook's buttons are in sight" {
  tab = open_tab("/")
  tab.resize(320, 640)
  throw_at(tab, 45, 7)
  tab.click("Notebook")
  expect is_within(tab.bounding_box("Aim as for throw 1"), tab.bounding_box(css(".records")))
}

// A heading that's cut to "An…" still has all of its text, so only its layout gives it away.
test "the notebook's headings and figures are shown whole, whichever column it's sorted by" {
  set_time_limit(120s)
  tab = open_tab("/")
  tab.click("Paper 6")
  throw_at(tab, 45, 7)
  throw_at(tab, 32, 7)
  tab.click("Notebook")
  expect text_of(tab, ".notebook th button") == "Throw | Angle | Power | Rabbits"
  expect text_of(tab, ".exact") == "13"

  for (width, height) in [(1280, 800), (900, 700), (360, 740)] {
    tab.resize(width, height)
    for heading in ["Angle", "Power", "Rabbits", "Throw"] {
      expect not tab.overflows_horizontally(css(".notebook th button, .notebook th button *"))
      expect not tab.overflows_horizontally(css(".notebook, .notebook td"))
      tab.click(role(:button, heading))
    }
  }
}
