import test_tabs { BoundingBox, BrowserTab, css, open_tab, role, wait }
import ./playing {
  aim_of, is_flying, mark_of, notebook_of, open_window, press_on, press_twice, spells_of, text_of,
  throw_at,
}

with test_tabs

fn basket_after_space(tab: BrowserTab) -> Text {
  tab.press("space")
  expect is_flying(tab)
  tab.press("escape")
  text_of(tab, ".basket .count")
}

test "after a double click on Next paper, Space throws and buys no hint" {
  tab = open_window(1280, 800, false)
  throw_at(tab, 60, 6)
  tab.double_click("Next paper")
  tab.press("up")
  expect basket_after_space(tab) == "6 of 7" and aim_of(tab) == "46° | 7"
  expect mark_of(tab) == "Throw 2, for ★★★"
}

test "after a double tap on the edge of Encore, Space throws for the encore" {
  tab = open_window(320, 740, true)
  throw_at(tab, 60, 6)
  button = tab.bounding_box("Encore")
  press_twice(tab, BoundingBox { ..button, x: button.x + button.width - 2.0, width: 0.0 }, true)
  expect basket_after_space(tab) == "5 of 6" and aim_of(tab) == "60° | 6"
  expect text_of(tab, ".paper") == "Elementary Multiplication"
}

test "Space throws after a click on Hint, Skip, the sound, the help or a sign, but not after Tab" {
  set_time_limit(120s)
  tab = open_window(1280, 800, false)
  tab.double_click("Hint, for a star")
  expect basket_after_space(tab) == "10 of 5" and aim_of(tab) == "45° | 6"
  expect mark_of(tab) == "Throw 2, for ★★☆"

  for button in ["Spring!", "Skip"] { tab.click(button) }
  expect basket_after_space(tab) == "10 of 5"
  tab.click("Turn sound on")
  expect basket_after_space(tab) == "10 of 5" and tab.is_visible(role(:button, "Turn sound off"))
  for button in ["How to play", "Back to the hall"] { tab.click(button) }
  expect basket_after_space(tab) == "10 of 5"
  tab.click("Hat E")
  tab.double_click("pair pairing hat")
  _ = basket_after_space(tab)
  expect spells_of(tab) == "E pair"

  tab.press("shift+tab")
  expect tab.is_focused("Hint")
  tab.press("space")
  expect text_of(tab, ".speech") == "“Oh, very well: 60° at power 6.”" and not is_flying(tab)
}
