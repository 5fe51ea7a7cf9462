// Throws, hints and marks, within one visit.
import test_tabs { css, open_tab, wait }
import ./playing {
  aim_of, basket_of, cast_on, is_flying, mark_of, marks_of, take_aim, text_of, throw_at,
}

with test_tabs

test "the examiner refuses a near miss, and passes the exact number" {
  tab = open_tab("/")
  expect text_of(tab, ".desk h2") == "Exactly 5 rabbits, please."
  for _ in 0..3 { throw_at(tab, 45, 7) }
  expect text_of(tab, ".speech") == "“6 rabbits. One too many, and no, you may not hide it.”"
  expect mark_of(tab) == "Throw 4, for ★★☆" and tab.count(css(".banner")) == 0
  throw_at(tab, 60, 6)
  expect text_of(tab, ".speech") == "“5 rabbits, to the whisker. You pass!”"
  expect mark_of(tab) == "Passed ★★☆" and text_of(tab, ".banner") == "Exactly five!"
}

test "the first paper goes from a miss to a pass as README.md shows" {
  tab = open_tab("/")
  throw_at(tab, 55, 7)
  expect basket_of(tab) == "7 of 5"
  expect text_of(tab, ".member:last-child .size") == "3"
  expect text_of(tab, ".member:has(.rule-companion) :is(.size, .letter)").ends_with("2 | E")
  cast_on(tab, "E", "−1")
  for button in ["Spring!", "Skip"] { tab.click(button) }
  expect basket_of(tab) == "5 of 5" and mark_of(tab) == "Passed ★★★"
  expect text_of(tab, ".mark button") == "Encore | Next paper"
}

test "the hints set the power and then the angle, for a star each" {
  tab = open_tab("/")
  tab.click("Hint, for a star")
  expect aim_of(tab) == "45° | 6" and mark_of(tab) == "Throw 1, for ★★☆"
  expect text_of(tab, ".speech") == "“Between ourselves, I should use power 6.”"
  tab.click("Hint, for a star")
  expect text_of(tab, ".speech") == "“Oh, very well: 60° at power 6.”"
  tab.press("space")
  tab.click("Skip")
  expect mark_of(tab) == "Passed ★☆☆"
}

test "a slow screen gets the same count" {
  tab = open_tab("/")
  tab.set_frame_rate(4)
  tab.click("Spring!")
  wait(20s)
  expect basket_of(tab) == "6 of 5"
}

test "until the count, a pass shows nowhere outside the stage and the family tree" {
  tab = open_tab("/")
  tab.click("Turn sound off")
  tab.set_frame_rate(10)
  tab.click("Paper 6")
  tab.click(each("In words", "Notebook"))
  take_aim(tab, 32, 7)
  elsewhere = "header, .paper, .mark, .records"
  before = text_of(tab, elsewhere)
  tab.click("Spring!")
  while is_flying(tab) {
    expect text_of(tab, elsewhere) == before and not tab.is_visible("Honors")
    expect text_of(tab, ".speech") == "“Silence, please. I am counting.”"
    wait(500ms)
  }

  expect mark_of(tab) == "Passed ★★★" and tab.is_visible("Honors")
}

test "changing papers in mid-throw clears the stage, and choosing the same paper changes nothing" {
  tab = open_tab("/")
  take_aim(tab, 60, 6)
  tab.click("Spring!")
  wait(200ms)
  tab.click("Paper 1")
  expect tab.count(css(".troupe")) == 1
  tab.click("Paper 6")
  wait(10s)
  expect tab.count(css(".troupe")) == 0 and basket_of(tab) == "0 of 13"
  expect tab.count(css(".family")) == 0 and tab.is_visible("The hats in this hall")
  expect mark_of(tab) == "Throw 1, for ★★★"
  expect marks_of(tab) == ["★★★", "☆☆☆", "☆☆☆", "☆☆☆", "☆☆☆", "☆☆☆"]
}
