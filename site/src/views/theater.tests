// What the stage draws.
import test_tabs { css, open_tab, wait }
import ../playing { basket_of, is_flying, take_aim, text_of, throw_at }
import ../rules/hall { reach }
import ../rules/papers

with test_tabs

test "each hat shows its rule, and a pip for each use" {
  tab = open_tab("/")
  expect tab.texts(css(".hat .sign")) == ["+1", "×2", "+1", "×2", "+1"]
  expect tab.count(css(".hat.rule-companion .pip.lit")) == 4
  expect tab.count(css(".hat.rule-double .pip.lit")) == 2
}

test "each hat is drawn where it hangs, and leans the way that it throws" {
  tab = open_tab("/")
  for hat in papers.paper(1).exam().hall {
    drawn = ".hat[transform='translate({hat.center.x} {hat.center.y})'] .top-hat"
    expect tab.attribute(css(drawn), "transform") == "rotate({hat.tilt})"
    expect text_of(tab, drawn) == hat.rule.sign
  }
}

test "each hat shows its letter, folded or not" {
  tab = open_tab("/")
  expect text_of(tab, ".hat-label") == "E | A | B | D | C"
  throw_at(tab, 45, 7)
  expect tab.count(css(".hat.spent")) == 3 and text_of(tab, ".hat-label") == "E | A | B | D | C"
}

test "each halo is drawn as wide as its hat reaches" {
  expect open_tab("/").count(css(".hat .halo[r='{reach}']")) == 5
}

test "the forecast shows three generations, and the rabbit then follows it" {
  tab = open_tab("/")
  take_aim(tab, 45, 7)

  // Those are the rabbit, the pair that it becomes, and that pair's twins.
  expect tab.count(css(".forecast")) == 4
  foreseen = tab.attribute(css(".forecast[opacity='1'] polyline"), "points") else ""
  expect foreseen.starts_with("128.0,552.0 146.4,534.1 ")
  tab.click("Spring!")
  wait(600ms)
  expect tab.attribute(css(".wake polyline"), "points") == foreseen
}

// The opening aim goes through +1 and then ×2, and both twins go through another +1.
test "a throw plays out, fills the basket and uses up the hats that it went through" {
  tab = open_tab("/")
  tab.click("Spring!")
  wait(200ms)
  expect tab.count(css(".troupe .rabbit")) == 1 and basket_of(tab) == "0 of 5"
  wait(400ms)
  expect text_of(tab, ".caption") == "1 → 2"
  wait(900ms)
  expect text_of(tab, ".caption") == "2 → 4"
  expect text_of(tab, ".troupe text") == "2 | 2" and tab.count(css(".troupe .rabbit")) == 4
  wait(5s)
  expect basket_of(tab) == "6 of 5" and tab.count(css(".basket .rabbit")) == 6
  expect tab.count(css(".hat.spent")) == 3 and tab.count(css(".pip.lit")) == 2
  expect not is_flying(tab)
}

test "aiming again empties the basket and restores the hats" {
  tab = open_tab("/")
  throw_at(tab, 45, 7)
  expect basket_of(tab) == "6 of 5"
  tab.type("Angle", "46")
  expect basket_of(tab) == "0 of 5" and tab.count(css(".pip.lit")) == 6
}
