import test_tabs { css, open_tab, wait }
import ./playing { aim_of, basket_of, is_flying, letter_of, mark_of, take_aim, text_of, throw_at }
import ./rules/aim { Aim }
import ./rules/cascade { throw }
import ./rules/hall { reach }
import ./rules/halls { hall_of }
import ./rules/papers

with test_tabs

test "each hat shows its rule, and a pip for each use" {
  tab = open_tab("/")
  expect tab.texts(css(".hat .sign")) == ["+1", "×2", "+1", "×2", "+1"]
  expect tab.count(css(".hat.rule-companion .pip.lit")) == 4
  expect tab.count(css(".hat.rule-double .pip.lit")) == 2
}

test "each hat is drawn where it hangs, and leans the way that it throws" {
  tab = open_tab("/")
  for hat in papers.paper(1).exam().hall {
    drawn = ".hat[transform='translate({hat.center.x} {hat.center.y})'] .top-hat"
    expect tab.attribute(css(drawn), "transform") == "rotate({hat.tilt})"
    expect text_of(tab, drawn) == hat.rule.sign
  }
}

test "each hat shows its letter, folded or not" {
  tab = open_tab("/")
  expect text_of(tab, ".hat-label") == "E | A | B | D | C"
  throw_at(tab, 45, 7)
  expect tab.count(css(".hat.spent")) == 3 and text_of(tab, ".hat-label") == "E | A | B | D | C"
}

test "each halo is drawn as wide as its hat reaches" {
  expect open_tab("/").count(css(".hat .halo[r='{reach}']")) == 5
}

// The opening aim goes through +1 and then ×2, and both twins go through another +1.
test "a throw plays out, fills the basket and uses up the hats that it went through" {
  tab = open_tab("/")
  tab.click("Spring!")
  wait(200ms)
  expect tab.count(css(".troupe .rabbit")) == 1 and basket_of(tab) == "0 of 5"
  wait(400ms)
  expect text_of(tab, ".caption") == "1 → 2"
  wait(900ms)
  expect text_of(tab, ".caption") == "2 → 4"
  expect text_of(tab, ".troupe text") == "2 | 2" and tab.count(css(".troupe .rabbit")) == 4
  wait(5s)
  expect basket_of(tab) == "6 of 5" and tab.count(css(".basket .rabbit")) == 6
  expect tab.count(css(".hat.spent")) == 3 and tab.count(css(".pip.lit")) == 2
  expect not is_flying(tab)
}

test "on every paper, the basket, the verdict, the tree and each hat's dots tell of the same throw" {
  set_time_limit(120s)
  tab = open_tab("/")
  tab.click("Turn sound off")
  tab.set_frame_rate(10)
  is_skipped = each(true, false)
  for index, paper in papers.course {
    hall = hall_of(index + 1)
    cascade = throw(hall, Aim { angle: 58, power: 7 }.arc())
    tab.click("Paper {index + 1}")
    take_aim(tab, 58, 7)
    tab.click("Spring!")
    if is_skipped { tab.click("Skip") } else { wait(60s) }

    expect basket_of(tab) == "{cascade.total} of {paper.wish}"
    expect tab.count(css(".basket .rabbit")) == cascade.total
    expect text_of(tab, ".speech").starts_with("“{cascade.total} rabbit")
    expect mark_of(tab).starts_with("Passed") == (cascade.total == paper.wish)
    expect tab.texts(css(".family .size")) == cascade.flights.map(it => "{it.troupe.rabbits}")
    for at, hat in hall {
      drawn = ".hat[transform='translate({hat.center.x} {hat.center.y})']"
      letter = letter_of(tab, drawn)
      expect tab.texts(css(".family .letter")).count(it => it == letter)
        == cascade.flights.count(it => it.enters(at))

      pips = "{drawn} .pip"
      expect tab.count(css(pips)) == hat.uses
      expect tab.count(css("{pips}.lit")) == hat.uses - cascade.flights.count(it => it.enters(at))
    }
  }
}

test "aiming again empties the basket and restores the hats" {
  tab = open_tab("/")
  throw_at(tab, 45, 7)
  expect basket_of(tab) == "6 of 5"
  tab.type("Angle", "46")
  expect basket_of(tab) == "0 of 5" and tab.count(css(".pip.lit")) == 6
}

test "a slow screen gets the same count" {
  tab = open_tab("/")
  tab.set_frame_rate(4)
  tab.click("Spring!")
  wait(20s)
  expect basket_of(tab) == "6 of 5"
}

test "the examiner refuses a near miss, and passes the exact number" {
  tab = open_tab("/")
  expect text_of(tab, ".desk h2") == "Exactly 5 rabbits, please."
  for _ in 0..3 { throw_at(tab, 45, 7) }
  expect text_of(tab, ".speech") == "“6 rabbits. One too many, and no, you may not hide it.”"
  expect mark_of(tab) == "Throw 4, for ★★☆" and tab.count(css(".banner")) == 0
  throw_at(tab, 60, 6)
  expect text_of(tab, ".speech") == "“5 rabbits, to the whisker. You pass!”"
  expect mark_of(tab) == "Passed ★★☆" and text_of(tab, ".banner") == "Exactly five!"
}

test "the hints set the power and then the angle, for a star each" {
  tab = open_tab("/")
  tab.click("Hint, for a star")
  expect aim_of(tab) == "45° | 6" and mark_of(tab) == "Throw 1, for ★★☆"
  expect text_of(tab, ".speech") == "“Between ourselves, I should use power 6.”"
  tab.click("Hint, for a star")
  expect text_of(tab, ".speech") == "“Oh, very well: 60° at power 6.”"
  tab.press("space")
  tab.click("Skip")
  expect mark_of(tab) == "Passed ★☆☆"
}

test "the help explains every hat, and keys don't play the game behind it" {
  tab = open_tab("/")
  tab.click("How to play")
  expect text_of(tab, "dialog .sign") == "×2 | +1 | −1 | pair"
  for rule in [
    "only aims",
    "never left its halo",
    "counts once it's sprung",
    "fixes the mark",
    "Two hats at most",
    "keeps a throw's paths",
    "unmaking a ×2",
    "one rabbit more",
  ] {
    expect tab.has_text(css("dialog"), rule)
  }

  for key in ["up", "space", "escape"] { tab.press(key) }
  expect tab.count(css("dialog")) == 0
  expect aim_of(tab) == "45° | 7" and tab.count(css(".family")) == 0
}

test "the sound stays off after a reload" {
  tab = open_tab("/")
  tab.click("Turn sound off")
  tab.reload()
  expect tab.is_visible("Turn sound on")
}

test "random play never breaks the page" {
  set_time_limit(120s)
  open_tab("/").run_random_steps(80)
}
