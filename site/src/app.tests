import test_tabs { css, open_tab }

with test_tabs

test "each hat shows its rule, and a pip for each use" {
  tab = open_tab("/")
  expect tab.texts(css(".hat .sign")) == ["+1", "×2", "+1", "×2", "+1"]
  expect tab.count(css(".hat.rule-companion .pip.lit")) == 4
  expect tab.count(css(".hat.rule-double .pip.lit")) == 2
}
