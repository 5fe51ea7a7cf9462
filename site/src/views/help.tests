import test_tabs { css, open_tab }
import ../playing { aim_of, text_of }

with test_tabs

test "the help explains every hat, and keys don't play the game behind it" {
  tab = open_tab("/")
  tab.click("How to play")
  expect text_of(tab, "dialog .sign") == "×2 | +1 | −1 | pair"
  for rule in [
    "only aims",
    "never left its halo",
    "counts once it's sprung",
    "fixes the mark",
    "Two hats at most",
    "keeps a throw's paths",
    "unmaking a ×2",
    "one rabbit more",
  ] {
    expect tab.has_text(css("dialog"), rule)
  }

  for key in ["up", "space", "escape"] { tab.press(key) }
  expect tab.count(css("dialog")) == 0
  expect aim_of(tab) == "45° | 7" and tab.count(css(".family")) == 0
}
