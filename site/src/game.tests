import test_tabs { open_tab, wait }
import ./playing { is_flying, mark_of, take_aim, text_of }

with test_tabs

test "until the count, a pass shows nowhere outside the stage and the family tree" {
  tab = open_tab("/")
  tab.click("Turn sound off")
  tab.set_frame_rate(10)
  tab.click("Paper 6")
  tab.click(each("In words", "Notebook"))
  take_aim(tab, 32, 7)
  elsewhere = "header, .paper, .mark, .records"
  before = text_of(tab, elsewhere)
  tab.click("Spring!")
  while is_flying(tab) {
    expect text_of(tab, elsewhere) == before and not tab.is_visible("Honors")
    expect text_of(tab, ".speech") == "“Silence, please. I am counting.”"
    wait(500ms)
  }

  expect mark_of(tab) == "Passed ★★★" and tab.is_visible("Honors")
}
