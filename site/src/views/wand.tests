import test_tabs { BrowserTab, css, open_tab, role, wait }
import ../playing { cast_on, mark_of, spells_of, take_aim, text_of, throw_at }

with test_tabs

fn basket_of(tab: BrowserTab) -> Text { text_of(tab, ".basket .count") }

test "a near miss is turned into a pass, and its tree stays as it was thrown" {
  tab = open_tab("/")
  tab.click("Paper 6")
  expect text_of(tab, ".hat-button b") == "A | B | C | D | E | F | G | H | I"
  expect text_of(tab, ".hat-button span") == "−1 | +1 | +1 | +1 | ×2 | ×2 | −1 | ×2 | pair"
  throw_at(tab, 70, 9)
  expect basket_of(tab) == "11 of 13"
  expect text_of(tab, ".family .rule-swallow .letter") == "G | G"
  tree = text_of(tab, ".leaf")

  cast_on(tab, "G", "pair")
  expect spells_of(tab) == "G pair" and tab.count(css(".hat.rule-pair:has(.spell) .pip.lit")) == 2
  expect text_of(tab, ".hat-button:has(.spell-mark) > :is(b, span)") == "G | pair"
  expect basket_of(tab) == "0 of 13" and text_of(tab, ".controls b") == "70° | 9"
  expect text_of(tab, ".leaf") == tree and tree.ends_with("= 11 in the basket")
  expect mark_of(tab) == "Throw 2, for ★★★"

  for key in ["space", "escape"] { tab.press(key) }
  expect basket_of(tab) == "13 of 13" and mark_of(tab) == "Passed ★★★"
  expect tab.is_visible("Your diploma") and spells_of(tab) == "G pair"
}

test "the last throw's words stay as they were thrown, when a spell is cast or lifted" {
  tab = open_tab("/")
  tab.click("In words")
  cast_on(tab, "B", "−1")
  throw_at(tab, 45, 7)
  story = text_of(tab, ".leaf")
  expect story.contains("2 rabbits lost one to hungry hat B")
  cast_on(tab, "C", "×2")
  expect text_of(tab, ".leaf") == story
  tab.click("Lift all spells")
  expect text_of(tab, ".leaf") == story and spells_of(tab) == ""
}

test "a third spell is refused and changes nothing, but either of the two can be changed" {
  tab = open_tab("/")
  tab.click("Paper 2")
  throw_at(tab, 45, 7)
  expect basket_of(tab) == "8 of 7"
  cast_on(tab, "E", "pair")
  cast_on(tab, "F", "+1")
  cast_on(tab, "A", "−1")
  expect text_of(tab, ".refusal") == "Only two hats can be under a spell. Lift one to change A."
  expect spells_of(tab) == "E pair, F +1" and tab.texts(css(".hat-button span"))[0] == "×2"
  throw_at(tab, 45, 7)
  expect basket_of(tab) == "10 of 7" and tab.count(css(".refusal")) == 0

  // The stage isn't even readied.
  cast_on(tab, "B", "+1")
  expect basket_of(tab) == "10 of 7" and tab.count(css(".refusal")) == 1
  cast_on(tab, "F", "pair")
  expect spells_of(tab) == "E pair, F pair" and tab.count(css(".refusal")) == 0
  throw_at(tab, 45, 7)
  expect basket_of(tab) == "7 of 7" and mark_of(tab) == "Passed ★★★"
}

test "the forecast and the list of hats follow a spell, and a hat's own sign lifts it" {
  tab = open_tab("/")
  cast_on(tab, "C", "−1")
  expect tab.count(css(".forecast")) == 1
  expect text_of(tab, ".records .legend .sign") == "×2 | +1 | −1"
  throw_at(tab, 45, 7)
  expect basket_of(tab) == "0 of 5" and text_of(tab, ".family .letter") == "C"

  cast_on(tab, "C", "pair")
  throw_at(tab, 45, 7)
  expect basket_of(tab) == "0 of 5" and text_of(tab, ".hat:has(.waiting) .letter") == "C"

  cast_on(tab, "C", "+1")
  expect spells_of(tab) == "" and tab.is_disabled("Lift all spells")
  expect tab.count(css(".forecast")) == 4
  throw_at(tab, 45, 7)
  expect basket_of(tab) == "6 of 5"
}

test "spells can be cast on a passed paper, and only another paper or a reload lifts them" {
  tab = open_tab("/")
  throw_at(tab, 60, 6)
  cast_on(tab, "B", "pair")
  tab.click("Paper 1")
  expect spells_of(tab) == "B pair"
  if each(true, false) { tab.click("Spring!") }
  if each(true, false) { tab.click("Paper 2") } else { tab.reload() }
  expect spells_of(tab) == ""
  tab.click("Paper 1")
  expect spells_of(tab) == "" and mark_of(tab) == "Passed ★★★"
}
