// Spells.
import test_tabs { BrowserTab, css, open_tab, role, wait }
import ../playing {
  aim_of, basket_of, cast_on, is_flying, letter_of, mark_of, notebook_of, press_at,
  save_as_before_spells, spells_of, text_of, throw_at, throw_by_keys,
}

with test_tabs

test "a near miss is turned into a pass, and its tree stays as it was thrown" {
  tab = open_tab("/")
  tab.click("Paper 6")
  expect text_of(tab, ".hat-button b") == "A | B | C | D | E | F | G | H | I"
  expect text_of(tab, ".hat-button span") == "−1 | +1 | +1 | +1 | ×2 | ×2 | −1 | ×2 | pair"
  throw_at(tab, 70, 9)
  expect basket_of(tab) == "11 of 13"
  expect text_of(tab, ".family .rule-swallow .letter") == "G | G"
  tree = text_of(tab, ".leaf")

  cast_on(tab, "G", "pair")
  expect spells_of(tab) == "G pair"
  place = tab.attribute(css(".hat-label:has(.spell)"), "transform") else ""
  expect tab.count(css(".hat.rule-pair[transform='{place}'] .pip.lit")) == 2
  expect text_of(tab, ".hat-button:has(.spell-mark) > :is(b, span)") == "G | pair"
  expect basket_of(tab) == "0 of 13" and aim_of(tab) == "70° | 9"
  expect text_of(tab, ".leaf") == tree and tree.ends_with("= 11 in the basket")
  expect mark_of(tab) == "Throw 2, for ★★★"

  throw_by_keys(tab)
  expect basket_of(tab) == "13 of 13" and mark_of(tab) == "Passed ★★★"
  expect tab.is_visible("Your diploma") and spells_of(tab) == "G pair"
  expect notebook_of(tab) == ["1 70° 9 11", "2 70° 9 G pair 13"]
}

test "the last throw's words stay as they were thrown, when a spell is cast or lifted" {
  tab = open_tab("/")
  tab.click("In words")
  cast_on(tab, "B", "−1")
  throw_at(tab, 45, 7)
  story = text_of(tab, ".leaf")
  expect story.contains("2 rabbits lost one to hungry hat B")
  cast_on(tab, "C", "×2")
  expect text_of(tab, ".leaf") == story
  tab.click("Lift all spells")
  expect text_of(tab, ".leaf") == story and spells_of(tab) == ""
}

test "a third spell is refused and changes nothing, but either of the two can be changed" {
  tab = open_tab("/")
  tab.click("Paper 2")
  throw_at(tab, 45, 7)
  expect basket_of(tab) == "8 of 7"
  cast_on(tab, "E", "pair")
  cast_on(tab, "F", "+1")
  cast_on(tab, "A", "−1")
  expect text_of(tab, ".refusal") == "Only two hats can be under a spell. Lift one to change A."
  expect spells_of(tab) == "E pair, F +1" and tab.texts(css(".hat-button span"))[0] == "×2"
  throw_at(tab, 45, 7)
  expect basket_of(tab) == "10 of 7" and tab.count(css(".refusal")) == 0

  // The stage isn't even readied.
  cast_on(tab, "B", "+1")
  expect basket_of(tab) == "10 of 7" and tab.count(css(".refusal")) == 1
  cast_on(tab, "F", "pair")
  expect spells_of(tab) == "E pair, F pair" and tab.count(css(".refusal")) == 0
  throw_at(tab, 45, 7)
  expect basket_of(tab) == "7 of 7" and mark_of(tab) == "Passed ★★★"
}

test "the forecast and the list of hats follow a spell, and a hat's own sign lifts it" {
  tab = open_tab("/")
  cast_on(tab, "C", "−1")
  expect tab.count(css(".forecast")) == 1
  expect text_of(tab, ".records .legend .sign") == "×2 | +1 | −1"
  throw_at(tab, 45, 7)
  expect basket_of(tab) == "0 of 5" and text_of(tab, ".family .letter") == "C"

  cast_on(tab, "C", "pair")
  throw_at(tab, 45, 7)
  expect basket_of(tab) == "0 of 5" and letter_of(tab, ".hat:has(.waiting)") == "C"

  cast_on(tab, "C", "+1")
  expect spells_of(tab) == "" and tab.is_disabled("Lift all spells")
  expect tab.count(css(".forecast")) == 4
  throw_at(tab, 45, 7)
  expect basket_of(tab) == "6 of 5"
}

test "spells can be cast on a passed paper, and only another paper or a reload lifts them" {
  tab = open_tab("/")
  throw_at(tab, 60, 6)
  cast_on(tab, "B", "pair")
  tab.click("Paper 1")
  expect spells_of(tab) == "B pair"
  if each(true, false) { tab.click("Spring!") }
  if each(true, false) { tab.click("Paper 2") } else { tab.reload() }
  expect spells_of(tab) == ""
  tab.click("Paper 1")
  expect spells_of(tab) == "" and mark_of(tab) == "Passed ★★★"
}

test "nothing is cast or lifted while a throw is in the air" {
  tab = open_tab("/")
  cast_on(tab, "B", "pair")
  tab.click("Spring!")
  wait(1s)
  expect tab.count(css(".hat-button:disabled")) == 5 and tab.is_disabled("Lift all spells")
  tab.press_in("Lift all spells", "enter")
  expect spells_of(tab) == "B pair" and is_flying(tab)
  tab.click("Skip")
  expect basket_of(tab) == "4 of 5" and tab.count(css(".hat-button:disabled")) == 0
}

test "a menu that's left open as a drag throws casts nothing" {
  tab = open_tab("/")
  tab.finger_down(css("#stage"), 400.0, 400.0)
  tab.finger_move(css("#stage"), 254.0, 334.0)
  tab.press_in("Hat A", "enter")
  tab.finger_up()
  expect is_flying(tab) and tab.count(role(:menu)) == 1
  for key in ["end", "enter"] { tab.press(key) }
  expect spells_of(tab) == "" and is_flying(tab)
  tab.click("Skip")
  expect basket_of(tab) == "5 of 5"
}

fn tab_to(tab: BrowserTab, target: Str, key: Str = "tab") {
  for _ in 0..40 {
    if tab.is_focused(target) { return }
    tab.press(key)
  }

  panic("the keyboard can't reach {target}")
}

test "spells are cast by keyboard alone, on a paper that was saved before there were any" {
  set_time_limit(120s)
  (opener, picker) =
    each(("enter", "enter"), ("space", "space"), ("down", "enter"), ("up", "space"))
  tab = open_tab("/")
  save_as_before_spells(tab, 2, [(45, 7, 8)], "power", 0)
  tab.reload()
  tab_to(tab, "Paper 2")
  tab.press("enter")
  expect mark_of(tab) == "Throw 2, for ★★☆"
  for hat in ["Hat E", "Hat F"] {
    tab_to(tab, hat)
    for key in [opener, "home", "down", "down", "down", picker] { tab.press(key) }
    expect tab.is_focused(hat) and not is_flying(tab)
  }

  expect spells_of(tab) == "E pair, F pair" and aim_of(tab) == "45° | 7"
  expect tab.attribute("Hat E", "aria-description") == "pair, under a spell"
  tab_to(tab, "Spring!", key: "shift+tab")
  throw_by_keys(tab)
  expect basket_of(tab) == "7 of 7" and mark_of(tab) == "Passed ★★☆"

  tab_to(tab, "Lift all spells")
  tab.press(picker)
  expect spells_of(tab) == "" and tab.is_focused("Lift all spells") and not is_flying(tab)
  expect notebook_of(tab) == ["1 45° 7 8", "2 45° 7 E pair F pair 7"]
}

test "a press on a hat only aims" {
  tab = open_tab("/")
  press_at(tab, css("#stage"), 269.0, 325.0, :finger)
  expect aim_of(tab) == "58° | 6" and not is_flying(tab)
  expect spells_of(tab) == "" and tab.count(role(:menu)) == 0
}

test "a hint lifts all spells, and the examiner speaks of the hall with none" {
  tab = open_tab("/")
  cast_on(tab, "B", "×2")
  tab.click("Hint, for a star")
  expect spells_of(tab) == "" and tab.texts(css(".hat-button span"))[1] == "+1"
  cast_on(tab, "D", "pair")
  expect text_of(tab, ".speech") == "“Power 6, but that is for the hall with no spells.”"
  tab.click("Hint, for a star")
  expect spells_of(tab) == "" and aim_of(tab) == "60° | 6"

  cast_on(tab, "A", "+1")
  expect text_of(tab, ".desk h2") == "Exactly 5 rabbits, please."
  expect text_of(tab, ".speech") == "“60° at power 6, but that is for the hall with no spells.”"

  // There's no hint left to take, so this lifts nothing.
  tab.press_in("Hint", "enter")
  throw_by_keys(tab)
  expect basket_of(tab) == "4 of 5" and mark_of(tab) == "Throw 2, for ★☆☆"
  tab.click("Notebook")
  expect text_of(tab, ".trials")
    == "The examiner tried all 780 aims in the hall with no spells, and 150 of them made 5."

  tab.click("Lift all spells")
  expect text_of(tab, ".speech") == "“Oh, very well: 60° at power 6.”"
  expect text_of(tab, ".trials") == "The examiner tried all 780 aims, and 150 of them made 5."
  throw_by_keys(tab)
  expect basket_of(tab) == "5 of 5" and mark_of(tab) == "Passed ★☆☆"
}

test "on every paper, the second hint passes as it leaves the stage, whatever spells were on" {
  set_time_limit(120s)
  tab = open_tab("/")
  tab.click("Turn sound off")
  for paper in 1..=6 {
    tab.click("Paper {paper}")
    tab.press_in("Hint, for a star", "enter")
    for letter in ["A", "B", "C", "D", "E"] { cast_on(tab, letter, "−1") }
    expect tab.count(css(".hat-button .spell-mark")) == 2
    tab.press_in("Hint, for a star", "enter")
    throw_by_keys(tab)
    expect mark_of(tab) == "Passed ★☆☆"
  }
}
