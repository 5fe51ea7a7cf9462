import test_tabs { BoundingBox, BrowserTab, css, open_tab, role, wait }
import ./playing {
  Pointer, aim_of, basket_of, cast_on, is_flying, is_within, letter_of, mark_of, notebook_of,
  open_window, resize_window, save_old_marks, take_aim, text_of, throw_at,
}
import ./rules/aim { Aim }
import ./rules/cascade { throw }
import ./rules/hall { reach }
import ./rules/halls { hall_of }
import ./rules/papers

with test_tabs

test "each hat shows its rule, and a pip for each use" {
  tab = open_tab("/")
  expect tab.texts(css(".hat .sign")) == ["+1", "×2", "+1", "×2", "+1"]
  expect tab.count(css(".hat.rule-companion .pip.lit")) == 4
  expect tab.count(css(".hat.rule-double .pip.lit")) == 2
}

test "each hat is drawn where it hangs, and leans the way that it throws" {
  tab = open_tab("/")
  for hat in papers.paper(1).exam().hall {
    drawn = ".hat[transform='translate({hat.center.x} {hat.center.y})'] .top-hat"
    expect tab.attribute(css(drawn), "transform") == "rotate({hat.tilt})"
    expect text_of(tab, drawn) == hat.rule.sign
  }
}

test "each hat shows its letter, folded or not" {
  tab = open_tab("/")
  expect text_of(tab, ".hat-label") == "E | A | B | D | C"
  throw_at(tab, 45, 7)
  expect tab.count(css(".hat.spent")) == 3 and text_of(tab, ".hat-label") == "E | A | B | D | C"
}

test "each halo is drawn as wide as its hat reaches" {
  expect open_tab("/").count(css(".hat .halo[r='{reach}']")) == 5
}

// The opening aim goes through +1 and then ×2, and both twins go through another +1.
test "a throw plays out, fills the basket and uses up the hats that it went through" {
  tab = open_tab("/")
  tab.click("Spring!")
  wait(200ms)
  expect tab.count(css(".troupe .rabbit")) == 1 and basket_of(tab) == "0 of 5"
  wait(400ms)
  expect text_of(tab, ".caption") == "1 → 2"
  wait(900ms)
  expect text_of(tab, ".caption") == "2 → 4"
  expect text_of(tab, ".troupe text") == "2 | 2" and tab.count(css(".troupe .rabbit")) == 4
  wait(5s)
  expect basket_of(tab) == "6 of 5" and tab.count(css(".basket .rabbit")) == 6
  expect tab.count(css(".hat.spent")) == 3 and tab.count(css(".pip.lit")) == 2
  expect not is_flying(tab)
}

test "on every paper, the basket, the verdict, the tree and each hat's dots tell of the same throw" {
  set_time_limit(120s)
  tab = open_tab("/")
  tab.click("Turn sound off")
  tab.set_frame_rate(10)
  is_skipped = each(true, false)
  for index, paper in papers.course {
    hall = hall_of(index + 1)
    cascade = throw(hall, Aim { angle: 58, power: 7 }.arc())
    tab.click("Paper {index + 1}")
    take_aim(tab, 58, 7)
    tab.click("Spring!")
    if is_skipped { tab.click("Skip") } else { wait(60s) }

    expect basket_of(tab) == "{cascade.total} of {paper.wish}"
    expect tab.count(css(".basket .rabbit")) == cascade.total
    expect text_of(tab, ".speech").starts_with("“{cascade.total} rabbit")
    expect mark_of(tab).starts_with("Passed") == (cascade.total == paper.wish)
    expect tab.texts(css(".family .size")) == cascade.flights.map(it => "{it.troupe.rabbits}")
    for at, hat in hall {
      drawn = ".hat[transform='translate({hat.center.x} {hat.center.y})']"
      letter = letter_of(tab, drawn)
      expect tab.texts(css(".family .letter")).count(it => it == letter)
        == cascade.flights.count(it => it.enters(at))

      pips = "{drawn} .pip"
      expect tab.count(css(pips)) == hat.uses
      expect tab.count(css("{pips}.lit")) == hat.uses - cascade.flights.count(it => it.enters(at))
    }
  }
}

test "aiming again empties the basket and restores the hats" {
  tab = open_tab("/")
  throw_at(tab, 45, 7)
  expect basket_of(tab) == "6 of 5"
  tab.type("Angle", "46")
  expect basket_of(tab) == "0 of 5" and tab.count(css(".pip.lit")) == 6
}

test "a slow screen gets the same count" {
  tab = open_tab("/")
  tab.set_frame_rate(4)
  tab.click("Spring!")
  wait(20s)
  expect basket_of(tab) == "6 of 5"
}

test "the examiner refuses a near miss, and passes the exact number" {
  tab = open_tab("/")
  expect text_of(tab, ".desk h2") == "Exactly 5 rabbits, please."
  for _ in 0..3 { throw_at(tab, 45, 7) }
  expect text_of(tab, ".speech") == "“6 rabbits. One too many, and no, you may not hide it.”"
  expect mark_of(tab) == "Throw 4, for ★★☆" and tab.count(css(".banner")) == 0
  throw_at(tab, 60, 6)
  expect text_of(tab, ".speech") == "“5 rabbits, to the whisker. You pass!”"
  expect mark_of(tab) == "Passed ★★☆" and text_of(tab, ".banner") == "Exactly five!"
}

test "springing twice or skipping twice is still one throw" {
  tab = open_tab("/")
  for key in ["space", "space", "escape", "escape"] { tab.press(key) }
  wait(10s)
  expect mark_of(tab) == "Throw 2, for ★★★"
}

test "the hints set the power and then the angle, for a star each" {
  tab = open_tab("/")
  tab.click("Hint, for a star")
  expect aim_of(tab) == "45° | 6" and mark_of(tab) == "Throw 1, for ★★☆"
  expect text_of(tab, ".speech") == "“Between ourselves, I should use power 6.”"
  tab.click("Hint, for a star")
  expect text_of(tab, ".speech") == "“Oh, very well: 60° at power 6.”"
  tab.press("space")
  tab.click("Skip")
  expect mark_of(tab) == "Passed ★☆☆"
}

test "the help explains every hat, and keys don't play the game behind it" {
  tab = open_tab("/")
  tab.click("How to play")
  expect text_of(tab, "dialog .sign") == "×2 | +1 | −1 | pair"
  for rule in [
    "only aims",
    "never left its halo",
    "counts once it's sprung",
    "fixes the mark",
    "Two hats at most",
    "keeps a throw's paths",
    "unmaking a ×2",
    "one rabbit more",
  ] {
    expect tab.has_text(css("dialog"), rule)
  }

  for key in ["up", "space", "escape"] { tab.press(key) }
  expect tab.count(css("dialog")) == 0
  expect aim_of(tab) == "45° | 7" and tab.count(css(".family")) == 0
}

test "the sound stays off after a reload" {
  tab = open_tab("/")
  tab.click("Turn sound off")
  tab.reload()
  expect tab.is_visible("Turn sound on")
}

test "a double click buys one hint" {
  tab = open_tab("/")
  tab.double_click("Hint, for a star")
  expect mark_of(tab) == "Throw 1, for ★★☆"
}

test "on a phone nothing is cut off, and the stage stays put whatever the examiner says" {
  set_time_limit(120s)
  tab = open_tab("/")
  tab.resize(360, 740)
  top = tab.bounding_box(css("#stage")).y
  for paper in 1..=6 {
    tab.click("Paper {paper}")
    expect tab.bounding_box(css("#stage")).y == top
    throw_at(tab, 60, 6)
    expect tab.bounding_box(css("#stage")).y == top
    expect not tab.overflows_horizontally(css("html"))
    expect not tab.overflows_horizontally(css(".sum"))
  }

  tab.click("Notebook")
  expect not tab.overflows_horizontally(css(".notebook"))
}

test "at 844 by 390, the stage, the number asked for and Spring are all in view" {
  tab = open_tab("/")
  screen = resize_window(tab, 844, 390)
  for part in [css("#stage"), css(".desk h2"), "Spring!"] {
    expect is_within(tab.bounding_box(part), screen)
  }
}

test "at 320 pixels wide, the notebook's buttons are in sight" {
  tab = open_tab("/")
  tab.resize(320, 640)
  throw_at(tab, 45, 7)
  tab.click("Notebook")
  expect is_within(tab.bounding_box("Aim as for throw 1"), tab.bounding_box(css(".records")))
}

test "at 320 pixels wide, the help fits its box" {
  tab = open_tab("/")
  tab.resize(320, 640)
  tab.click("How to play")
  expect not tab.overflows_horizontally(css("dialog"))
}

test "on any phone on its side, all that's needed to play stays in view, on every paper" {
  set_time_limit(120s)
  (width, height) = each((568, 320), (667, 375), (844, 390), (844, 340), (932, 430))
  tab = open_tab("/")
  screen = resize_window(tab, width, height)
  tab.click("Turn sound off")
  for opener in ["Paper 1", "Paper 2", "Paper 3", "Paper 4", "Paper 5", "Paper 6", "Honors"] {
    tab.click(opener)
    if opener == "Honors" { tab.click(role(:menuitemradio)) }
    stage = tab.bounding_box(css("#stage"))
    expect stage.height >= 0.7 * screen.height
    for has_thrown in [false, true] {
      if has_thrown { throw_at(tab, 32, 7) }
      expect tab.bounding_box(css("#stage")) == stage
      for part in [css("nav"), css("#stage"), css(".desk"), "Spring!", "Skip"] {
        expect is_within(tab.bounding_box(part), screen)
      }

      expect not tab.overflows_horizontally(css("html, .desk, .mark"))
    }
  }
}

test "on any phone, no sheet of the records and no dialog is wider than its box" {
  set_time_limit(120s)
  (width, height) = each((320, 568), (340, 640), (360, 740), (390, 844), (568, 320), (844, 390))
  tab = open_tab("/")
  screen = resize_window(tab, width, height)
  tab.click("Turn sound off")
  tab.click("Paper 6")
  for (angle, power) in [(84, 12), (32, 7)] { throw_at(tab, angle, power) }
  for sheet in ["Family tree", "In words", "Notebook"] {
    tab.click(sheet)
    expect not tab.overflows_horizontally(css("html, .records, .leaf, .leaf > *, .tabs"))
  }

  for heading in ["Angle", "Power", "Rabbits", "Throw"] {
    tab.click(role(:button, heading))
    expect not tab.overflows_horizontally(css(".notebook, .notebook :is(td, button, button *)"))
  }

  for opener in ["How to play", "Your diploma"] {
    tab.click(opener)
    wait(1s)
    expect is_within(tab.bounding_box(css("dialog")), screen)
    expect not tab.overflows_horizontally(css("dialog, dialog > :not(svg)"))
    tab.press("escape")
  }
}

test "on a phone, a throw with two spells is cast, counted and written down, all in sight" {
  set_time_limit(120s)
  (width, height) = each((320, 568), (844, 390))
  tab = open_tab("/")
  screen = resize_window(tab, width, height)
  tab.click("Paper 5")
  for letter in ["F", "H"] { cast_on(tab, letter, "×2") }
  throw_at(tab, 57, 3)
  expect basket_of(tab) == "51 of 24" and tab.count(css(".basket .rabbit")) == 51
  expect text_of(tab, ".sum").ends_with("= 51 in the basket")
  expect not tab.overflows_horizontally(css("html, .sum"))
  if width == 844 {
    for part in [css("#stage"), css(".desk h2"), "Spring!", css(".spells")] {
      expect is_within(tab.bounding_box(part), screen)
    }
  }

  expect notebook_of(tab) == ["1 57° 3 F ×2 H ×2 51"]
  for part in tab.bounding_boxes(css(".cast, .notebook td button")) {
    expect is_within(part, tab.bounding_box(css(".notebook tbody tr:has(button)")))
    expect is_within(part, tab.bounding_box(css(".records")))
  }

  expect not tab.overflows_horizontally(css("html, .notebook, .notebook :is(td, button, button *)"))
}

test "on a phone, nine hats' letters can be read, and their spells and a refusal fit" {
  set_time_limit(120s)
  (width, height) = each((320, 568), (568, 320), (844, 390))
  tab = open_tab("/")
  screen = resize_window(tab, width, height)
  tab.click("Paper 6")
  above_stage = tab.bounding_box(css("#stage")).y - tab.bounding_box(css(".desk")).y
  for _ in 0..2 { tab.press_in("Hint, for a star", "enter") }
  for letter in ["A", "G", "H"] { cast_on(tab, letter, "pair") }
  expect tab.bounding_box(css("#stage")).y - tab.bounding_box(css(".desk")).y == above_stage
  expect is_within(tab.bounding_box(css(".refusal")), tab.bounding_box(css(".spells")))
  expect not tab.bounding_box(css(".refusal")).overlaps(tab.bounding_box(css(".spells .hats")))
  expect not tab.overflows_horizontally(css("html, .hat-button:not(:has(.spell-mark))"))
  for letter in tab.bounding_boxes(css(".hat-label .letter")) { expect letter.height >= 12.0 }
  for letter in ["A", "I"] {
    tab.click("Hat {letter}")
    expect is_within(tab.bounding_box(role(:menu)), screen)
    tab.press("escape")
  }
}

test "at 320 pixels wide, a sum fits though it has every term, and large ones" {
  tab = open_tab("/")
  save_old_marks(tab, [(1, 3), (2, 3), (3, 3), (4, 3), (5, 3), (6, 3)])
  tab.reload()
  tab.resize(320, 568)
  for letter in ["C", "G"] { cast_on(tab, letter, "+1") }
  throw_at(tab, 24, 9)
  expect tab.count(css(".sum > span")) == 6 and text_of(tab, ".sum .rule-companion") == "+ 12 added"
  for term in tab.bounding_boxes(css(".sum > span")) {
    expect is_within(term, tab.bounding_box(css(".sum")))
  }
}

fn expect_controls_to_fit(tab: BrowserTab, screen: BoundingBox) {
  expect not tab.overflows_horizontally(css("html, .desk, .mark, .mark > *"))
  for control in tab.bounding_boxes(css("button, input")) {
    expect 0.0 <= control.x and control.x + control.width <= screen.width
  }
}

test "in a small or a zoomed window, every control is within its width, before and after a pass" {
  set_time_limit(120s)
  (width, height) = each((480, 320), (533, 320), (568, 320), (427, 240), (320, 240))
  tab = open_window(width, height, each(Pointer.mouse, Pointer.finger))
  screen = resize_window(tab, width, height)
  tab.click("Paper 6")
  expect_controls_to_fit(tab, screen)
  throw_at(tab, 32, 7)
  expect_controls_to_fit(tab, screen)

  for button in ["Your diploma", "Close"] { tab.click(button) }
  tab.press("space")
  expect is_flying(tab)
}

// These are on both sides of each size at which the layout changes, and between them.
const widths = [320, 360, 427, 480, 544, 545, 567, 568, 600, 667, 736, 737, 844, 896, 897, 1280]
const heights = [240, 320, 480, 481, 800]

test "any window from 320 by 240 fits the controls, and has the desk as large as on a phone" {
  set_time_limit(5m)
  tab = open_window(320, 640, each(Pointer.mouse, Pointer.finger))
  save_old_marks(tab, [(6, 3)])
  tab.click("Paper 6")
  tab.click("Encore")
  throw_at(tab, 68, 5)

  // The examiner's words are in proportion to the first of these, which was 198.9 on such a phone.
  parts = css(".question, .speech, .placard, .mark button")
  on_phone = tab.bounding_boxes(parts)
  expect tab.bounding_box(css(".question")).width >= 198.9
  for width in widths {
    for height in heights {
      screen = resize_window(tab, width, height)
      expect_controls_to_fit(tab, screen)
      for at, part in tab.bounding_boxes(parts) {
        expect (width, height, part.width >= on_phone[at].width) == (width, height, true)
      }

      // A swipe on the stage throws, so there has to be somewhere else to scroll from.
      expect tab.bounding_box(css("#stage")).height <= screen.height - 24.0
      expect not tab.bounding_box(css(".placard")).overlaps(tab.bounding_box(css(".question")))
    }
  }
}

test "random play never breaks the page" {
  set_time_limit(120s)
  open_tab("/").run_random_steps(80)
}
