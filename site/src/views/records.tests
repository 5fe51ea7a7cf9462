// The family tree, its words and the notebook.
import test_tabs { css, open_tab, role, wait }
import ../playing { aim_of, cast_on, text_of, throw_at }

with test_tabs

test "before a throw, the parchment explains just the hats that are in the hall" {
  tab = open_tab("/")
  expect text_of(tab, ".records .legend b") == "doubling hat | companion hat | dot"
}

// One rabbit is doubled. One twin gains a companion, and the other is doubled again, and one of
// those gains a companion too.
test "the family tree shows each troupe and hat, and adds up to the basket" {
  tab = open_tab("/")
  throw_at(tab, 60, 6)
  expect text_of(tab, ".family .size") == "1 | 1 | 1 | 1 | 2 | 1 | 2"
  expect text_of(tab, ".family .sign") == "×2 | +1 | ×2 | +1"
  expect text_of(tab, ".family .letter") == "A | B | D | B"
  expect text_of(tab, ".family .landed") == "2 | 1 | 2"
  expect text_of(tab, ".sum > span") == "1 sprung | + 2 twins | + 2 added | = 5 in the basket"
}

test "a rabbit that's left waiting shows in its hat, in the tree and in the sum" {
  tab = open_tab("/")
  tab.click("Paper 3")
  throw_at(tab, 54, 9)
  expect tab.count(css(".hat .waiting")) == 1
  expect tab.count(css(".family .waiting")) == 2 and tab.count(css(".family .match")) == 1
  expect text_of(tab, ".sum > span") == "1 sprung | + 8 twins | − 1 waiting | = 8 in the basket"

  // The two that met are twins of the third generation, so their line runs along that row.
  line = tab.attribute(css(".family .match"), "d") else ""
  parts = line.split(' ').list()
  expect parts[2] == "138" and parts[9] == "138" and parts[1] != parts[8]
}

test "the tree and the sum tell what became of a rabbit that never came out" {
  tab = open_tab("/")
  for (sign, fate, term) in [("−1", "gulp!", "− 1 swallowed"), ("pair", "held", "− 1 waiting")] {
    cast_on(tab, "C", sign)
    throw_at(tab, 45, 7)
    expect text_of(tab, ".family :is(.letter, .fate)") == "C | {fate}"
    expect text_of(tab, ".sum > span") == "1 sprung | {term} | = 0 in the basket"
  }
}

test "the tree grows with the throw, and doesn't give away the count" {
  tab = open_tab("/")
  tab.click("Spring!")
  wait(850ms)
  expect text_of(tab, ".family .size") == "1 | 2" and text_of(tab, ".family .sign") == "+1"
  expect tab.count(css(".family .landed")) == 0 and text_of(tab, ".sum") == "Counting…"

  // The first two generations are in the middle of two columns, each 62 wide.
  expect tab.attribute(css(".family .tie"), "d") == "M 62 22 V 62 H 62 V 80"
}

test "pointing at a troupe lights its line of descent, until the next throw" {
  tab = open_tab("/")
  throw_at(tab, 45, 7)
  tab.hover(css(".member:last-child"))
  expect text_of(tab, ".member.lit .size") == "1 | 2 | 2 | 3" and tab.count(css(".spotlit")) == 4
  last_flight = tab.attribute(css(".wake:has(+ .spotlit) polyline"), "points") else ""
  expect tab.count(css(".spotlit polyline[points='{last_flight}']")) == 1
  tab.press_in("Spring!", "enter")
  expect tab.count(css(".spotlit")) == 0
}

test "the tree in words tells of the left twin's line, and then of the right's" {
  tab = open_tab("/")
  tab.click("In words")
  expect tab.is_visible("When a throw has been counted, its story is told here.")
  throw_at(tab, 60, 6)
  expect tab.texts(role(:treeitem)) == [
    "1 rabbit doubled to 2 in A",
    "1 rabbit gained a companion in B",
    "2 rabbits reached the basket",
    "1 rabbit doubled to 2 in D",
    "1 rabbit reached the basket",
    "1 rabbit gained a companion in B",
    "2 rabbits reached the basket",
  ]

  tab.click(role(:treeitem, "1 rabbit reached the basket"))
  expect tab.count(css(".spotlit")) == 3
}

test "the notebook lists throws from the latest, and can aim as for any of them" {
  tab = open_tab("/")
  tab.click("Notebook")
  expect tab.is_visible("You haven't thrown a rabbit yet.")
  expect text_of(tab, ".trials") == "The examiner tried all 780 aims, and 150 of them made 5."
  throw_at(tab, 45, 7)
  throw_at(tab, 60, 6)
  expect tab.texts(css("tbody td")) == ["2", "60°", "6", "", "5", "", "1", "45°", "7", "", "6", ""]
  expect text_of(tab, ".exact") == "5"
  tab.click("Aim as for throw 1")
  expect aim_of(tab) == "45° | 7"
}
