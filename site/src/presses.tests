import test_tabs { BoundingBox, BrowserTab, css, open_blank_tab, role, wait }
import ./playing { aim_of, cast_on, is_flying, mark_of, press_on, spells_of, text_of, throw_at }

with test_tabs

fn open_window(width: Int, height: Int, by_finger: Bool) -> BrowserTab {
  tab = open_blank_tab()
  tab.store(:local, "muted", "true")
  if by_finger { tab.add_touch_screen() }
  tab.resize(width, height)
  tab.visit("/")
  tab
}

fn press_twice(tab: BrowserTab, place: BoundingBox, by_finger: Bool) {
  press_on(tab, place, by_finger)
  wait(200ms)
  press_on(tab, place, by_finger)
}

test "a double tap on a line of the notebook aims as for that throw, though the page jumps" {
  set_time_limit(120s)
  tab = open_window(375, 667, true)
  tab.click("Paper 6")
  for (angle, power) in [(45, 7), (70, 9)] { throw_at(tab, angle, power) }
  tab.click("Notebook")
  tab.scroll_by(css(".tabs"), 0.0, 2000.0)
  wait(1s)
  place = tab.bounding_box("Aim as for throw 2")
  press_twice(tab, place, true)
  expect aim_of(tab) == "70° | 9" and place.overlaps(tab.bounding_box(css("#stage")))

  wait(1s)
  cast_on(tab, "G", "pair")
  for button in ["Spring!", "Skip"] { tab.click(button) }
  expect text_of(tab, ".basket .count") == "13 of 13" and mark_of(tab) == "Passed ★★★"
}

test "a double tap for the second hint leaves its aim, and a tap half a second later aims" {
  set_time_limit(120s)
  tab = open_window(320, 460, true)
  tab.tap("Hint, for a star")
  wait(1s)
  tab.scroll_by(css("#stage"), 0.0, -2000.0)
  place = tab.bounding_box("Hint, for a star")
  press_twice(tab, place, true)
  expect aim_of(tab) == "60° | 6"

  wait(301ms)
  press_on(tab, place, true)
  expect aim_of(tab) == "36° | 12"
}
