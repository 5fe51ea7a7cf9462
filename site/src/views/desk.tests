// Encores.
import test_tabs { BrowserTab, css, open_tab, role, wait }
import ../playing {
  aim_of, basket_of, cast_on, mark_of, marks_of, notebook_of, spells_of, take_aim, text_of,
  throw_at, throw_by_keys,
}

with test_tabs

const encore_remark = "“An encore? Then the same hall, and one rabbit more.”"

fn offers_encore(tab: BrowserTab) -> Bool { tab.is_visible(role(:button, "Encore")) }

fn is_celebrating(tab: BrowserTab) -> Bool {
  expect tab.count(css(".banner")) == tab.count(css(".mood-pleased"))
  tab.count(css(".banner")) == 1
}

test "a passed paper offers an encore, and each that's met offers the next" {
  set_time_limit(120s)
  tab = open_tab("/")
  expect not offers_encore(tab)
  throw_at(tab, 60, 6)
  expect basket_of(tab) == "5 of 5" and mark_of(tab) == "Passed ★★★"
  expect text_of(tab, ".placard") == ""

  tab.click("Encore")
  expect basket_of(tab) == "0 of 6" and aim_of(tab) == "60° | 6"
  expect text_of(tab, ".placard") == "Encore 1" and text_of(tab, ".speech") == encore_remark
  expect not offers_encore(tab) and not is_celebrating(tab)
  throw_by_keys(tab)
  expect text_of(tab, ".speech") == "“5 rabbits. Just one short. I counted twice.”"
  expect not offers_encore(tab) and not is_celebrating(tab)
  throw_at(tab, 45, 7)
  expect text_of(tab, ".speech") == "“6 rabbits, to the whisker. You pass!”"
  expect is_celebrating(tab) and text_of(tab, ".banner") == "Exactly six!"

  tab.click("Encore")
  expect basket_of(tab) == "0 of 7" and text_of(tab, ".placard") == "Encore 2"
  throw_at(tab, 55, 7)
  expect basket_of(tab) == "7 of 7" and is_celebrating(tab)
  expect notebook_of(tab) == ["1 60° 6 5", "2 60° 6 5", "3 45° 7 6", "4 55° 7 7"]
  expect mark_of(tab) == "Passed ★★★"
}

test "the notebook goes by an encore's number, but an earlier throw doesn't meet it" {
  set_time_limit(120s)
  tab = open_tab("/")
  tab.click("Paper 2")
  for (angle, power) in [(45, 7), (75, 6)] { throw_at(tab, angle, power) }
  expect notebook_of(tab) == ["1 45° 7 8", "2 75° 6 7"] and text_of(tab, ".exact") == "7"
  tab.click("Encore")
  expect basket_of(tab) == "0 of 8" and text_of(tab, ".exact") == "8"
  expect text_of(tab, ".trials") == "The examiner tried all 780 aims, and 17 of them made 8."
  tab.click("Aim as for throw 1")
  expect not offers_encore(tab)
  throw_by_keys(tab)
  expect basket_of(tab) == "8 of 8" and offers_encore(tab)
}

test "an encore keeps the spells, and can be met with them" {
  set_time_limit(120s)
  tab = open_tab("/")
  tab.click("Paper 4")
  throw_at(tab, 58, 7)
  expect basket_of(tab) == "3 of 3"
  cast_on(tab, "A", "pair")
  tab.click("Encore")
  expect basket_of(tab) == "0 of 4" and spells_of(tab) == "A pair"
  throw_at(tab, 58, 7)
  expect basket_of(tab) == "4 of 4" and offers_encore(tab)
  expect notebook_of(tab) == ["1 58° 7 3", "2 58° 7 A pair 4"]
}

test "an encore has no hints or stars, its offer outlasts a miss, and another paper ends it" {
  set_time_limit(120s)
  tab = open_tab("/")
  for _ in 0..2 { tab.click("Hint, for a star") }
  throw_at(tab, 60, 6)
  expect mark_of(tab) == "Passed ★☆☆"
  tab.click("Encore")
  expect text_of(tab, ".speech") == encore_remark and text_of(tab, ".mark button") == "Next paper"
  throw_at(tab, 45, 7)
  expect basket_of(tab) == "6 of 6" and mark_of(tab) == "Passed ★☆☆"
  throw_at(tab, 46, 7)
  expect text_of(tab, ".speech") == "“9 rabbits. That is three too many. Who is to feed them?”"
  tab.click("Paper 1")
  expect basket_of(tab) == "9 of 6" and offers_encore(tab)

  for paper in ["Paper 2", "Paper 1"] { tab.click(paper) }
  expect basket_of(tab) == "0 of 5" and text_of(tab, ".placard") == ""
  expect text_of(tab, ".speech") == "“Oh, very well: 60° at power 6.”"
  tab.click("Encore")
  expect basket_of(tab) == "0 of 6" and marks_of(tab)[0] == "★☆☆"
}

test "no encore is taken or earned in mid-air, and a reload ends one" {
  set_time_limit(120s)
  tab = open_tab("/")
  throw_at(tab, 60, 6)
  take_aim(tab, 45, 7)
  tab.click("Spring!")
  wait(1s)
  expect tab.is_disabled("Encore")
  tab.press_in("Encore", "enter")
  wait(10s)
  expect basket_of(tab) == "6 of 5"
  expect text_of(tab, ".speech") == "“6 rabbits. One too many, and no, you may not hide it.”"

  tab.click("Encore")
  expect not is_celebrating(tab)
  tab.click("Spring!")
  wait(1s)
  expect not offers_encore(tab)
  tab.reload()
  tab.click("Paper 1")
  expect basket_of(tab) == "0 of 5" and mark_of(tab) == "Passed ★★★"
  expect notebook_of(tab) == ["1 60° 6 5", "2 45° 7 6", "3 45° 7 6"]
}

test "each tab has its own encore, which another's throw doesn't meet" {
  set_time_limit(120s)
  (first, second) = (open_tab("/"), open_tab("/"))
  throw_at(first, 60, 6)
  first.click("Encore")
  expect basket_of(second) == "0 of 5" and offers_encore(second)
  throw_at(second, 45, 7)
  expect text_of(second, ".speech") == "“6 rabbits. One too many, and no, you may not hide it.”"
  expect notebook_of(first) == ["1 60° 6 5", "2 45° 7 6"]
  expect basket_of(first) == "0 of 6" and not offers_encore(first)
}

test "the diploma says thirteen during an encore, and an honors problem has encores too" {
  set_time_limit(120s)
  tab = open_tab("/")
  tab.click("Paper 6")
  throw_at(tab, 32, 7)
  tab.click("Encore")
  tab.click("Your diploma")
  expect basket_of(tab) == "0 of 14" and text_of(tab, ".citation").contains("exactly thirteen")
  expect tab.count(css(".diploma .rabbit")) == 13 and text_of(tab, ".seal") == "3 of 18 stars"
  tab.click("Sit for honors")
  throw_at(tab, 28, 10)
  expect basket_of(tab) == "17 of 17"
  tab.click("Encore")
  expect basket_of(tab) == "0 of 18"
}

test "the desk says why there's no encore, where no trial made the next number" {
  set_time_limit(120s)
  tab = open_tab("/")
  tab.click("Paper 3")
  throw_at(tab, 54, 9)
  for (angle, power) in [(63, 9), (29, 8)] {
    expect text_of(tab, ".mark small") == ""
    tab.click("Encore")
    throw_at(tab, angle, power)
  }

  expect basket_of(tab) == "10 of 10" and not offers_encore(tab)
  expect text_of(tab, ".mark small") == "No encore: no trial made 11."
}

test "an encore ends if its paper's pass is cleared from storage" {
  set_time_limit(120s)
  tab = open_tab("/")
  throw_at(tab, 60, 6)
  tab.click("Encore")
  tab.store(:local, "notebooks", none)
  expect basket_of(tab) == "0 of 5" and mark_of(tab) == "Throw 1, for ★★★"
}
