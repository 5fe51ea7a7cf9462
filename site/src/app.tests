import test_tabs { css, open_tab, wait }
import ./playing { text_of, throw_at }

with test_tabs

test "each hat shows its rule, and a pip for each use" {
  tab = open_tab("/")
  expect tab.texts(css(".hat .sign")) == ["+1", "×2", "+1", "×2", "+1"]
  expect tab.count(css(".hat.rule-companion .pip.lit")) == 4
  expect tab.count(css(".hat.rule-double .pip.lit")) == 2
}

// The opening aim goes through +1 and then ×2, and both twins go through another +1.
test "a throw plays out, fills the basket and uses up the hats that it went through" {
  tab = open_tab("/")
  tab.click("Spring!")
  wait(200ms)
  expect tab.count(css(".troupe .rabbit")) == 1 and text_of(tab, ".basket .count") == "0 of 5"
  wait(1300ms)
  expect text_of(tab, ".troupe text") == "2 | 2" and tab.count(css(".troupe .rabbit")) == 4
  wait(5s)
  expect text_of(tab, ".basket .count") == "6 of 5" and tab.count(css(".basket .rabbit")) == 6
  expect tab.count(css(".hat.spent")) == 3 and tab.count(css(".pip.lit")) == 2
  expect tab.is_enabled("Angle")
}

test "aiming again empties the basket and restores the hats" {
  tab = open_tab("/")
  throw_at(tab, 45, 7)
  expect text_of(tab, ".basket .count") == "6 of 5"
  tab.type("Angle", "46")
  expect text_of(tab, ".basket .count") == "0 of 5" and tab.count(css(".pip.lit")) == 6
}

test "a slow screen gets the same count" {
  tab = open_tab("/")
  tab.set_frame_rate(4)
  tab.click("Spring!")
  wait(20s)
  expect text_of(tab, ".basket .count") == "6 of 5"
}
