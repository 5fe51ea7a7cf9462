import test_tabs { open_tab }
import ./playing { mark_of, marks_of, notebook_of, text_of, throw_at }

with test_tabs

test "hints still cost their stars after leaving, and the first pass fixes the mark" {
  tab = open_tab("/")
  for _ in 0..2 { tab.click("Hint, for a star") }
  tab.click("Paper 2")
  tab.click("Paper 1")
  expect text_of(tab, ".speech") == "“Oh, very well: 60° at power 6.”"
  expect text_of(tab, ".controls b") == "45° | 7"
  expect mark_of(tab) == "Throw 1, for ★☆☆" and tab.is_disabled("Hint")
  throw_at(tab, 60, 6)
  expect text_of(tab, ".basket .count") == "5 of 5" and mark_of(tab) == "Passed ★☆☆"

  tab.reload()
  tab.click("Paper 1")
  expect mark_of(tab) == "Passed ★☆☆"
  throw_at(tab, 60, 6)
  expect mark_of(tab) == "Passed ★☆☆" and marks_of(tab)[0] == "★☆☆"
  expect notebook_of(tab) == ["1 60° 6 5", "2 60° 6 5"]
}

test "a paper's throws outlast a reload, in their order, and still count" {
  tab = open_tab("/")
  tab.click("Paper 2")
  for angle in [45, 50, 55] { throw_at(tab, angle, 7) }
  tab.reload()
  tab.click("Paper 2")
  expect notebook_of(tab) == ["1 45° 7 8", "2 50° 7 6", "3 55° 7 3"]
  expect mark_of(tab) == "Throw 4, for ★★☆"
  throw_at(tab, 75, 6)
  expect text_of(tab, ".basket .count") == "7 of 7" and mark_of(tab) == "Passed ★★☆"
  tab.click("Paper 1")
  expect notebook_of(tab).is_empty() and tab.is_visible("You haven't thrown a rabbit yet.")
}

test "a hint in one tab costs a star in another" {
  (first, second) = (open_tab("/"), open_tab("/"))
  first.click("Hint, for a star")
  throw_at(second, 60, 6)
  for tab in [first, second] {
    expect mark_of(tab) == "Passed ★★☆" and marks_of(tab)[0] == "★★☆"
  }
}

test "a mark from before sittings were kept stays, and its paper opens as passed" {
  tab = open_tab("/")
  tab.store(:local, "transcript", `{"best":[[3,2]]}`)
  tab.reload()
  tab.click("Paper 3")
  expect mark_of(tab) == "Passed ★★☆" and notebook_of(tab).is_empty()
  throw_at(tab, 54, 9)
  expect notebook_of(tab) == ["1 54° 9 8"]
  expect mark_of(tab) == "Passed ★★☆" and marks_of(tab)[2] == "★★☆"
}
