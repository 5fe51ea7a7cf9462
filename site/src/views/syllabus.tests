// The course, the diploma and the honors problems.
import test_tabs { css, open_tab, role }
import ../playing {
  has_popup, is_flying, is_within, mark_of, notebook_of, open_with_honors, resize_window,
  save_old_marks, starred, text_of, throw_at,
}

with test_tabs

test "a student sits the whole course, takes the diploma and goes on to honors" {
  set_time_limit(120s)
  tab = open_tab("/")
  for (angle, power, sum) in [
    (60, 6, "1 | + 2 | + 2 | = 5"),
    (75, 6, "1 | + 5 | + 2 | − 1 | = 7"),
    (54, 9, "1 | + 8 | − 1 | = 8"),
    (58, 7, "1 | + 1 | + 3 | − 2 | = 3"),
  ] {
    throw_at(tab, angle, power)
    expect text_of(tab, ".sum b") == sum
    tab.click("Next paper")
  }

  tab.click("Hint, for a star")
  throw_at(tab, 57, 6)
  expect tab.count(css(".basket .rabbit")) == 24 and not tab.is_visible("Honors")
  tab.click("Next paper")
  expect text_of(tab, ".desk h2") == "Exactly 13 rabbits, please."
  throw_at(tab, 32, 7)
  tab.click("Your diploma")
  expect text_of(tab, ".seal") == "17 of 18 stars"
  tab.click("Sit for honors")
  expect tab.is_visible("Honors Problem 1") and tab.is_visible("Honors")
  expect tab.count(css("dialog")) == 0
}

test "after a reload, the diploma and a passed honors problem can be had again" {
  set_time_limit(120s)
  tab = open_tab("/")
  tab.click("Paper 6")
  throw_at(tab, 32, 7)
  tab.click("Your diploma")
  tab.click("Sit for honors")
  throw_at(tab, 28, 10)
  tab.reload()

  tab.click("Paper 6")
  tab.click("Your diploma")
  expect text_of(tab, ".citation").contains("exactly thirteen")
  expect text_of(tab, ".seal") == "3 of 18 stars"
  tab.click("Close")

  tab.click("Honors")
  expect tab.texts(role(:menuitemradio)) == ["Honors Problem 2 ☆☆☆", "Honors Problem 1 ★★★"]
  tab.click(role(:menuitemradio, "Honors Problem 1"))
  expect mark_of(tab) == "Passed ★★★" and notebook_of(tab) == ["1 28° 10 17"]
  tab.click("Honors")
  tab.click(role(:menuitemradio, "Honors Problem 2"))
  expect text_of(tab, ".paper") == "Honors Problem 2" and mark_of(tab) == "Throw 1, for ★★★"
}

// A tab shows no new marks while its rabbit is in the air, so it offers a problem that's passed.
test "the diploma closes on going to honors, though that problem has been passed meanwhile" {
  tab = open_with_honors(0)
  for button in ["Paper 6", "Spring!", "Your diploma"] { tab.click(button) }
  save_old_marks(tab, [(6, 3), (7, 2)])
  tab.click("Sit for honors")
  expect text_of(tab, ".paper") == "Honors Problem 1" and mark_of(tab) == "Passed ★★☆"
  expect not has_popup(tab)
}

test "the honors on offer are those passed and the next, and any can be chosen, even on a phone" {
  set_time_limit(120s)
  (passed, width, height) = each((0, 1280, 800), (3, 1280, 800), (40, 320, 568), (40, 844, 390))
  tab = open_with_honors(passed)
  screen = resize_window(tab, width, height)
  var listed: List<Text> = ["Honors Problem {passed + 1} ☆☆☆"]
  for number in reverse 1..=passed {
    listed.push("Honors Problem {number} {starred(number % 3 + 1)}")
  }

  for number in [1, passed + 1, passed / 2 + 1] {
    for by_key in [false, true] {
      tab.click("Paper 6")
      expect tab.is_visible("Your diploma")
      if by_key { tab.press_in("Honors", "enter") } else { tab.click("Honors") }
      expect tab.texts(role(:menuitemradio)) == listed
      expect is_within(tab.bounding_box(role(:menu)), screen)
      expect not tab.overflows_horizontally(css("html, [role=menu]"))
      if by_key {
        for _ in number..=passed { tab.press("down") }
        expect is_within(tab.bounding_box(css("[role=menu] :focus")), screen)
        tab.press("space")
      } else {
        tab.click(role(:menuitemradio, "Honors Problem {number}"))
      }

      expect text_of(tab, ".paper") == "Honors Problem {number}"
      expect mark_of(tab).starts_with("Passed") == (number <= passed)
      expect tab.is_focused(css("#stage")) and not is_flying(tab)
    }
  }
}
