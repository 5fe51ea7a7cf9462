// Two tabs that share a storage which fills up and is cleared out again, against a plain model. It
// uses the code only to read what's stored.
import json
import random
import test_tabs { BrowserTab, css, open_blank_tab, role }
import ./playing { mark_of, marks_of, starred, throw_at }
import ./rules/transcript { Transcript }

with test_tabs

// Each tab misses with an aim of its own, so that the order of their throws shows.
table Lesson | number: Int | angle: Int | power: Int {
  first      | 1           | 60         | 6
  second     | 2           | 75         | 6
}

const missing_angles = [45, 46]

// What a tab has to save. A throw has `stars` if it was its tab's first pass of the paper.
type Write = throw(angle: Int, stars: Int) | hint
data Entry { lesson: Lesson, write: Write }

fn writes_on(lesson: Lesson, entries: [Entry]) -> List<Write> {
  entries.filter(it => it.lesson == lesson).map(it => it.write)
}

fn angles_of(writes: [Write]) -> List<Int> {
  writes.filter_map(it => if it is :throw(angle, _) { some(angle) } else { none })
}

fn hints_of(writes: [Write]) -> Int { min(writes.count(it => it == :hint), 2) }

fn first_mark(writes: [Write]) -> Int {
  for write in writes {
    if write is :throw(_, stars) and stars > 0 { return stars }
  }

  0
}

fn on_offer(writes: [Write]) -> Int {
  number = angles_of(writes).size + 1
  max(1, 3 - Int(number > 3) - Int(number > 8) - hints_of(writes))
}

fn expect_saved(tab: BrowserTab, entries: [Entry]) {
  saved = json.decode<Transcript>(tab.stored(:local, "notebooks") else "\{}")
  for lesson in Lesson.all {
    (sitting, writes) = (saved.sitting(lesson.number), writes_on(lesson, entries))
    expect sitting.throws.map(it => Int(it.aim.angle)) == angles_of(writes)
    expect sitting.hint.cost == hints_of(writes) and sitting.stars == first_mark(writes)
  }
}

fn expect_shown(tab: BrowserTab, open: Lesson, entries: [Entry]) {
  expect marks_of(tab)[..2] == Lesson.all.map(it => starred(first_mark(writes_on(it, entries))))
  writes = writes_on(open, entries)
  expect mark_of(tab) == match first_mark(writes) {
    0 => "Throw {angles_of(writes).size + 1}, for {starred(on_offer(writes))}"
    mark => "Passed {starred(mark)}"
  }
}

test "however storage fills and empties, each tab's throws and hints are saved once, in order" {
  set_time_limit(5m)
  var rng = random.new(each(0..8))
  tabs = [open_blank_tab(), open_blank_tab()]
  tabs[0].store(:local, "muted", "true")
  for tab in tabs { tab.visit("/") }

  var saved = List<Entry>(), held = List.filled(2, List<Entry>())
  var open = [Lesson.first; 2], is_full = false
  for _ in 0..24 {
    if rng.chance(0.35) {
      is_full = not is_full
      for tab in tabs { tab.set_storage_full(is_full) }
    }

    front = rng.below(2)
    (tab, lesson) = (tabs[front], open[front])
    seen = writes_on(lesson, saved + held[front])
    write: Write? = match rng.below(12) {
      0..=4 => :throw(missing_angles[front], 0)
      5..=6 => :throw(lesson.angle, if first_mark(seen) == 0 { on_offer(seen) } else { 0 })
      7..=9 if first_mark(seen) == 0 and hints_of(seen) < 2 => :hint
      else => none
    }

    match write {
      some(:throw(angle, _)) =>
        throw_at(tab, angle, if angle == lesson.angle { lesson.power } else { 7 })
      some(:hint) => tab.press_in(css(".mark button"), "enter")
      none => {
        open[front] = Lesson.all[1 - Int(lesson)]
        tab.click("Paper {open[front].number}")
      }
    }

    if write is some(done) {
      held[front].push(Entry { lesson, write: done })
      if not is_full { saved.append(replace(edit held[front], [])) }
    }

    expect_saved(tab, saved)
    for at, either in tabs {
      expect_shown(either, open[at], saved + held[at])
      expect either.is_visible(role(:alert)) == not held[at].is_empty()
    }
  }
}
