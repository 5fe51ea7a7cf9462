import test_tabs { open_tab, role }

with test_tabs

test "the sound stays off after a reload" {
  tab = open_tab("/")
  tab.click("Turn sound off")
  tab.reload()
  expect tab.is_visible("Turn sound on")
}

test "turning the sound off in one tab turns it off in another" {
  (first, second) = (open_tab("/"), open_tab("/"))
  expect second.is_visible(role(:button, "Turn sound off"))
  first.click("Turn sound off")
  expect second.is_visible(role(:button, "Turn sound on"))
}
