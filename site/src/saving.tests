// What the browser keeps. saving_in_two_tabs.tests and saving_when_full.tests try drawn mixes of
// the same, each against a model of its own.
import test_tabs { css, open_tab, role, wait }
import ./playing {
  aim_of, basket_of, cast_on, mark_of, marks_of, notebook_of, number_asked, save_as_before_spells,
  save_old_marks, spells_of, take_aim, text_of, throw_at, throw_by_keys,
}

with test_tabs

// Leaving and reloading

test "a paper's throws outlast a reload, in their order, and still count" {
  tab = open_tab("/")
  tab.click("Paper 2")
  for angle in [45, 50, 55] { throw_at(tab, angle, 7) }
  tab.reload()
  tab.click("Paper 2")
  expect notebook_of(tab) == ["1 45° 7 8", "2 50° 7 6", "3 55° 7 3"]
  expect mark_of(tab) == "Throw 4, for ★★☆"
  throw_at(tab, 75, 6)
  expect basket_of(tab) == "7 of 7" and mark_of(tab) == "Passed ★★☆"
  tab.click("Paper 1")
  expect notebook_of(tab).is_empty() and tab.is_visible("You haven't thrown a rabbit yet.")
}

test "marks outlast a reload, and playing on doesn't lower one" {
  tab = open_tab("/")
  throw_at(tab, 60, 6)
  tab.reload()
  expect text_of(tab, ".paper") == "The Hungry Hat"
  tab.click("Paper 1")
  for _ in 0..3 { throw_at(tab, 45, 7) }
  throw_at(tab, 60, 6)
  expect mark_of(tab) == "Passed ★★★"
  expect marks_of(tab)[..2] == ["★★★", "☆☆☆"]
}

test "hints still cost their stars after leaving, and the first pass fixes the mark" {
  tab = open_tab("/")
  for _ in 0..2 { tab.click("Hint, for a star") }
  tab.click("Paper 2")
  tab.click("Paper 1")
  expect text_of(tab, ".speech") == "“Oh, very well: 60° at power 6.”"
  expect aim_of(tab) == "45° | 7"
  expect mark_of(tab) == "Throw 1, for ★☆☆" and tab.is_disabled("Hint")
  throw_at(tab, 60, 6)
  expect basket_of(tab) == "5 of 5" and mark_of(tab) == "Passed ★☆☆"

  tab.reload()
  tab.click("Paper 1")
  expect mark_of(tab) == "Passed ★☆☆"
  throw_at(tab, 60, 6)
  expect mark_of(tab) == "Passed ★☆☆" and marks_of(tab)[0] == "★☆☆"
  expect notebook_of(tab) == ["1 60° 6 5", "2 60° 6 5"]
}

test "a throw that's left in the air counts, and gives nothing away until then" {
  set_time_limit(120s)
  (angle, power, row, mark, stars) =
    each((60, 6, "1 60° 6 5", "Passed ★★★", "★★★"), (45, 7, "1 45° 7 6", "Throw 2, for ★★★", "☆☆☆"))

  tab = open_tab("/")
  take_aim(tab, angle, power)
  tab.click("Spring!")
  wait(1s)
  expect notebook_of(tab).is_empty() and marks_of(tab)[0] == "☆☆☆"
  expect mark_of(tab) == "Throw 1, for ★★★"

  if each(true, false) { tab.click("Paper 2") } else { tab.reload() }
  expect marks_of(tab)[0] == stars
  tab.click("Paper 1")
  expect notebook_of(tab) == [row] and mark_of(tab) == mark
}

test "a throw is saved with its spells as it's sprung, and aiming as for it puts on just those" {
  tab = open_tab("/")
  cast_on(tab, "B", "pair")
  tab.click("Spring!")
  wait(1s)
  tab.reload()
  expect spells_of(tab) == "" and notebook_of(tab) == ["1 45° 7 B pair 4"]
  throw_at(tab, 20, 1)

  cast_on(tab, "E", "×2")
  cast_on(tab, "A", "−1")
  tab.click("Spring!")
  tab.click("Skip")
  tab.click("Aim as for throw 1")
  expect spells_of(tab) == "B pair"
  throw_by_keys(tab)
  expect basket_of(tab) == "4 of 5"
  tab.click("Aim as for throw 2")
  expect spells_of(tab) == ""
  expect notebook_of(tab)
    == ["1 45° 7 B pair 4", "2 20° 1 1", "3 20° 1 A −1 E ×2 1", "4 45° 7 B pair 4"]
}

// Two tabs

test "a hint in one tab costs a star in another" {
  (first, second) = (open_tab("/"), open_tab("/"))
  first.click("Hint, for a star")
  throw_at(second, 60, 6)
  for tab in [first, second] {
    expect mark_of(tab) == "Passed ★★☆" and marks_of(tab)[0] == "★★☆"
  }
}

test "each tab has its own spells, and both notebooks have each throw's" {
  (first, second) = (open_tab("/"), open_tab("/"))
  cast_on(first, "B", "×2")
  for tab in [second, first] { throw_at(tab, 45, 7) }
  for tab in [second, first] { expect notebook_of(tab) == ["1 45° 7 6", "2 45° 7 B ×2 11"] }
  expect spells_of(first) == "B ×2" and spells_of(second) == ""
  expect second.texts(css(".hat-button span"))[1] == "+1"
}

test "a tab that hasn't heard of another's throws still counts them" {
  (first, elsewhere) = (open_tab("/"), open_tab("/", browser: "elsewhere"))
  for _ in 0..3 { throw_at(elsewhere, 45, 7) }
  first.store(:local, "notebooks", elsewhere.stored(:local, "notebooks"), is_heard: false)
  expect mark_of(first) == "Throw 1, for ★★★"
  throw_at(first, 60, 6)
  expect mark_of(first) == "Passed ★★☆" and notebook_of(first).size == 4
}

// Full storage

test "while storage is full the sitting goes on, and it's all saved once there's room" {
  tab = open_tab("/")
  throw_at(tab, 45, 7)
  tab.set_storage_full(true)
  tab.click("Hint, for a star")
  throw_at(tab, 45, 7)
  tab.click("Paper 2")
  tab.click("Paper 1")
  expect mark_of(tab) == "Throw 3, for ★★☆" and tab.count(role(:alert)) == 1
  tab.set_storage_full(false)
  throw_at(tab, 60, 6)
  tab.reload()
  tab.click("Paper 1")
  expect mark_of(tab) == "Passed ★★☆" and notebook_of(tab).size == 3
}

test "a tab that holds a pass back saves over no throws that it hasn't heard of" {
  set_time_limit(120s)
  (first, elsewhere) = (open_tab("/"), open_tab("/", browser: "elsewhere"))
  for _ in 0..3 { throw_at(elsewhere, 46, 7) }
  first.set_storage_full(true)
  throw_at(first, 60, 6)
  first.set_storage_full(false)
  first.store(:local, "notebooks", elsewhere.stored(:local, "notebooks"), is_heard: false)
  throw_at(first, 45, 7)
  first.reload()
  first.click("Paper 1")
  expect mark_of(first) == "Passed ★★★"
  expect notebook_of(first) == ["1 46° 7 9", "2 46° 7 9", "3 46° 7 9", "4 60° 6 5", "5 45° 7 6"]
}

test "a pass that was held back is saved with the next throw, though another tab has saved since" {
  set_time_limit(120s)
  (first, second) = (open_tab("/"), open_tab("/"))
  throw_at(first, 45, 7)
  first.set_storage_full(true)
  throw_at(first, 60, 6)
  first.set_storage_full(false)
  second.click("Paper 2")
  throw_at(second, 45, 7)
  expect first.count(role(:alert)) == 1
  throw_at(first, 46, 7)
  expect first.count(role(:alert)) == 0
  first.click("Paper 3")
  throw_at(first, 54, 9)

  first.reload()
  expect marks_of(first)[..3] == ["★★★", "☆☆☆", "★★★"]
  for (paper, rows) in [
    (1, "1 45° 7 6, 2 60° 6 5, 3 46° 7 9"),
    (2, "1 45° 7 8"),
    (3, "1 54° 9 8"),
  ] {
    first.click("Paper {paper}")
    expect notebook_of(first).join(", ") == rows
  }
}

test "what was held back comes after another tab's throws, and gives way to its mark" {
  set_time_limit(120s)
  (first, second) = (open_tab("/"), open_tab("/"))
  first.set_storage_full(true)
  first.click("Hint, for a star")
  throw_at(first, 60, 6)
  expect mark_of(first) == "Passed ★★☆"
  first.set_storage_full(false)
  for (angle, power) in [(46, 7), (60, 6)] { throw_at(second, angle, power) }
  throw_at(first, 45, 7)

  for tab in [first, second] {
    for reloads in [false, true] {
      if reloads { tab.reload() }
      tab.click("Paper 1")
      take_aim(tab, 50, 7)
      expect mark_of(tab) == "Passed ★★★"
      expect text_of(tab, ".speech") == "“Between ourselves, I should use power 6.”"
      expect notebook_of(tab) == ["1 46° 7 9", "2 60° 6 5", "3 60° 6 5", "4 45° 7 6"]
    }
  }
}

test "a held hint, pass and encore outlast another tab's save, and are then saved after it" {
  set_time_limit(120s)
  (first, second) = (open_tab("/"), open_tab("/"))
  for tab in [first, second] { tab.click("Paper 4") }
  first.set_storage_full(true)
  first.click("Hint, for a star")
  throw_at(first, 58, 7)
  expect mark_of(first) == "Passed ★★☆"
  first.click("Encore")
  cast_on(first, "A", "pair")
  throw_at(first, 58, 7)
  first.set_storage_full(false)

  second.click("Hint, for a star")
  throw_at(second, 46, 7)
  expect number_asked(first) == "4" and first.is_visible(role(:button, "Encore"))
  expect first.count(role(:alert)) == 1
  throw_at(first, 50, 7)
  expect first.count(role(:alert)) == 0

  first.reload()
  first.click("Paper 4")
  for tab in [first, second] {
    expect mark_of(tab) == "Passed ★★☆"
    expect notebook_of(tab) == ["1 46° 7 6", "2 58° 7 3", "3 58° 7 A pair 4", "4 50° 7 A pair 6"]
  }

  expect text_of(first, ".speech") == "“Oh, very well: 58° at power 7.”"
}

// The older formats, and text that can't be read

test "a mark from before sittings were kept stays, and its paper opens as passed" {
  tab = open_tab("/")
  save_old_marks(tab, [(3, 2)])
  tab.reload()
  tab.click("Paper 3")
  expect mark_of(tab) == "Passed ★★☆" and notebook_of(tab).is_empty()
  throw_at(tab, 54, 9)
  expect notebook_of(tab) == ["1 54° 9 8"]
  expect mark_of(tab) == "Passed ★★☆" and marks_of(tab)[2] == "★★☆"
}

test "a mark outlasts whatever a tab with the old page saves later" {
  tab = open_tab("/")
  tab.click("Hint, for a star")
  throw_at(tab, 60, 6)
  save_old_marks(tab, [(1, 3), (2, 1)])
  tab.reload()
  expect marks_of(tab)[..3] == ["★★☆", "★☆☆", "☆☆☆"]
}

test "a sitting from before spells keeps its throws and its hint, and the next hint is the second" {
  tab = open_tab("/")
  save_as_before_spells(tab, 2, [(45, 7, 8), (50, 7, 6)], "power", 0)
  tab.reload()
  tab.click("Paper 2")
  expect mark_of(tab) == "Throw 3, for ★★☆"
  tab.click("Hint, for a star")
  expect text_of(tab, ".speech") == "“Oh, very well: 75° at power 6.”"
  throw_at(tab, 75, 6)
  tab.reload()
  tab.click("Paper 2")
  expect notebook_of(tab) == ["1 45° 7 8", "2 50° 7 6", "3 75° 6 7"]
  expect mark_of(tab) == "Passed ★☆☆"
}

test "a tab that still has the page from before spells adds its throws, each once, and wipes none" {
  tab = open_tab("/")
  save_as_before_spells(tab, 1, [(45, 7, 6)], "unasked", 0)
  cast_on(tab, "A", "pair")
  throw_at(tab, 20, 1)
  save_as_before_spells(tab, 1, [(45, 7, 6), (60, 6, 5)], "unasked", 3)
  expect mark_of(tab) == "Passed ★★★"
  throw_at(tab, 21, 1)
  rows: List<Text> = ["1 45° 7 6", "2 20° 1 A pair 1", "3 60° 6 5", "4 21° 1 A pair 1"]
  expect notebook_of(tab) == rows

  save_as_before_spells(tab, 1, [], "unasked", 0)
  tab.reload()
  tab.click("Paper 1")
  expect notebook_of(tab) == rows and mark_of(tab) == "Passed ★★★"
}

test "saved marks that can't be read give a fresh start" {
  tab = open_tab("/")
  save_old_marks(tab, [(1, 2)])
  expect marks_of(tab)[0] == "★★☆"
  save_old_marks(tab, [(1, 9)])
  tab.reload()
  expect text_of(tab, ".paper") == "Elementary Multiplication"
}

test "notebooks that are cut short give a fresh start, with no warning, and the old marks stay" {
  set_time_limit(120s)
  tab = open_tab("/")
  save_old_marks(tab, [(3, 2)])
  throw_at(tab, 60, 6)
  text = tab.stored(:local, "notebooks") else panic("the throw was saved")
  tab.store(:local, "notebooks", text.first_bytes(40))
  tab.reload()
  expect text_of(tab, ".paper") == "Elementary Multiplication"
  expect marks_of(tab)[..3] == ["☆☆☆", "☆☆☆", "★★☆"]
  expect notebook_of(tab).is_empty() and tab.count(role(:alert)) == 0

  throw_at(tab, 45, 7)
  tab.reload()
  expect notebook_of(tab) == ["1 45° 7 6"]
}
