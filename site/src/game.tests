import random
import test_tabs { BrowserTab, css, open_blank_tab, open_tab, role, wait }
import ./playing {
  aim_of, basket_of, cast_on, is_flying, mark_of, marks_of, notebook_of, number_asked,
  save_as_before_spells, save_old_marks, spells_of, starred, take_aim, text_of, throw_at,
  throw_by_keys,
}
import ./rules/hall { Hat }
import ./rules/halls { hall_of }

with test_tabs

test "hints still cost their stars after leaving, and the first pass fixes the mark" {
  tab = open_tab("/")
  for _ in 0..2 { tab.click("Hint, for a star") }
  tab.click("Paper 2")
  tab.click("Paper 1")
  expect text_of(tab, ".speech") == "“Oh, very well: 60° at power 6.”"
  expect aim_of(tab) == "45° | 7"
  expect mark_of(tab) == "Throw 1, for ★☆☆" and tab.is_disabled("Hint")
  throw_at(tab, 60, 6)
  expect basket_of(tab) == "5 of 5" and mark_of(tab) == "Passed ★☆☆"

  tab.reload()
  tab.click("Paper 1")
  expect mark_of(tab) == "Passed ★☆☆"
  throw_at(tab, 60, 6)
  expect mark_of(tab) == "Passed ★☆☆" and marks_of(tab)[0] == "★☆☆"
  expect notebook_of(tab) == ["1 60° 6 5", "2 60° 6 5"]
}

test "a paper's throws outlast a reload, in their order, and still count" {
  tab = open_tab("/")
  tab.click("Paper 2")
  for angle in [45, 50, 55] { throw_at(tab, angle, 7) }
  tab.reload()
  tab.click("Paper 2")
  expect notebook_of(tab) == ["1 45° 7 8", "2 50° 7 6", "3 55° 7 3"]
  expect mark_of(tab) == "Throw 4, for ★★☆"
  throw_at(tab, 75, 6)
  expect basket_of(tab) == "7 of 7" and mark_of(tab) == "Passed ★★☆"
  tab.click("Paper 1")
  expect notebook_of(tab).is_empty() and tab.is_visible("You haven't thrown a rabbit yet.")
}

test "a throw that's left in the air counts, and gives nothing away until then" {
  set_time_limit(120s)
  (angle, power, row, mark, stars) =
    each((60, 6, "1 60° 6 5", "Passed ★★★", "★★★"), (45, 7, "1 45° 7 6", "Throw 2, for ★★★", "☆☆☆"))

  tab = open_tab("/")
  take_aim(tab, angle, power)
  tab.click("Spring!")
  wait(1s)
  expect notebook_of(tab).is_empty() and marks_of(tab)[0] == "☆☆☆"
  expect mark_of(tab) == "Throw 1, for ★★★"

  if each(true, false) { tab.click("Paper 2") } else { tab.reload() }
  expect marks_of(tab)[0] == stars
  tab.click("Paper 1")
  expect notebook_of(tab) == [row] and mark_of(tab) == mark
}

test "a hint in one tab costs a star in another" {
  (first, second) = (open_tab("/"), open_tab("/"))
  first.click("Hint, for a star")
  throw_at(second, 60, 6)
  for tab in [first, second] {
    expect mark_of(tab) == "Passed ★★☆" and marks_of(tab)[0] == "★★☆"
  }
}

test "a mark from before sittings were kept stays, and its paper opens as passed" {
  tab = open_tab("/")
  save_old_marks(tab, [(3, 2)])
  tab.reload()
  tab.click("Paper 3")
  expect mark_of(tab) == "Passed ★★☆" and notebook_of(tab).is_empty()
  throw_at(tab, 54, 9)
  expect notebook_of(tab) == ["1 54° 9 8"]
  expect mark_of(tab) == "Passed ★★☆" and marks_of(tab)[2] == "★★☆"
}

test "a mark outlasts whatever a tab with the old page saves later" {
  tab = open_tab("/")
  tab.click("Hint, for a star")
  throw_at(tab, 60, 6)
  save_old_marks(tab, [(1, 3), (2, 1)])
  tab.reload()
  expect marks_of(tab)[..3] == ["★★☆", "★☆☆", "☆☆☆"]
}

test "a throw is saved with its spells as it's sprung, and aiming as for it puts on just those" {
  tab = open_tab("/")
  cast_on(tab, "B", "pair")
  tab.click("Spring!")
  wait(1s)
  tab.reload()
  expect spells_of(tab) == "" and notebook_of(tab) == ["1 45° 7 B pair 4"]
  throw_at(tab, 20, 1)

  cast_on(tab, "E", "×2")
  cast_on(tab, "A", "−1")
  tab.click("Spring!")
  tab.click("Skip")
  tab.click("Aim as for throw 1")
  expect spells_of(tab) == "B pair"
  throw_by_keys(tab)
  expect basket_of(tab) == "4 of 5"
  tab.click("Aim as for throw 2")
  expect spells_of(tab) == ""
  expect notebook_of(tab)
    == ["1 45° 7 B pair 4", "2 20° 1 1", "3 20° 1 A −1 E ×2 1", "4 45° 7 B pair 4"]
}

test "each tab has its own spells, and both notebooks have each throw's" {
  (first, second) = (open_tab("/"), open_tab("/"))
  cast_on(first, "B", "×2")
  for tab in [second, first] { throw_at(tab, 45, 7) }
  for tab in [second, first] { expect notebook_of(tab) == ["1 45° 7 6", "2 45° 7 B ×2 11"] }
  expect spells_of(first) == "B ×2" and spells_of(second) == ""
  expect second.texts(css(".hat-button span"))[1] == "+1"
}

test "a sitting from before spells keeps its throws and its hint, and the next hint is the second" {
  tab = open_tab("/")
  save_as_before_spells(tab, 2, [(45, 7, 8), (50, 7, 6)], "power", 0)
  tab.reload()
  tab.click("Paper 2")
  expect mark_of(tab) == "Throw 3, for ★★☆"
  tab.click("Hint, for a star")
  expect text_of(tab, ".speech") == "“Oh, very well: 75° at power 6.”"
  throw_at(tab, 75, 6)
  tab.reload()
  tab.click("Paper 2")
  expect notebook_of(tab) == ["1 45° 7 8", "2 50° 7 6", "3 75° 6 7"]
  expect mark_of(tab) == "Passed ★☆☆"
}

test "a tab that still has the page from before spells adds its throws, each once, and wipes none" {
  tab = open_tab("/")
  save_as_before_spells(tab, 1, [(45, 7, 6)], "unasked", 0)
  cast_on(tab, "A", "pair")
  throw_at(tab, 20, 1)
  save_as_before_spells(tab, 1, [(45, 7, 6), (60, 6, 5)], "unasked", 3)
  expect mark_of(tab) == "Passed ★★★"
  throw_at(tab, 21, 1)
  rows: List<Text> = ["1 45° 7 6", "2 20° 1 A pair 1", "3 60° 6 5", "4 21° 1 A pair 1"]
  expect notebook_of(tab) == rows

  save_as_before_spells(tab, 1, [], "unasked", 0)
  tab.reload()
  tab.click("Paper 1")
  expect notebook_of(tab) == rows and mark_of(tab) == "Passed ★★★"
}

test "a tab that hasn't heard of another's throws still counts them" {
  (first, elsewhere) = (open_tab("/"), open_tab("/", browser: "elsewhere"))
  for _ in 0..3 { throw_at(elsewhere, 45, 7) }
  first.store(:local, "notebooks", elsewhere.stored(:local, "notebooks"), is_heard: false)
  expect mark_of(first) == "Throw 1, for ★★★"
  throw_at(first, 60, 6)
  expect mark_of(first) == "Passed ★★☆" and notebook_of(first).size == 4
}

test "while storage is full the sitting goes on, and it's all saved once there's room" {
  tab = open_tab("/")
  throw_at(tab, 45, 7)
  tab.set_storage_full(true)
  tab.click("Hint, for a star")
  throw_at(tab, 45, 7)
  tab.click("Paper 2")
  tab.click("Paper 1")
  expect mark_of(tab) == "Throw 3, for ★★☆" and tab.count(role(:alert)) == 1
  tab.set_storage_full(false)
  throw_at(tab, 60, 6)
  tab.reload()
  tab.click("Paper 1")
  expect mark_of(tab) == "Passed ★★☆" and notebook_of(tab).size == 3
}

test "a tab that holds a pass back saves over no throws that it hasn't heard of" {
  set_time_limit(120s)
  (first, elsewhere) = (open_tab("/"), open_tab("/", browser: "elsewhere"))
  for _ in 0..3 { throw_at(elsewhere, 46, 7) }
  first.set_storage_full(true)
  throw_at(first, 60, 6)
  first.set_storage_full(false)
  first.store(:local, "notebooks", elsewhere.stored(:local, "notebooks"), is_heard: false)
  throw_at(first, 45, 7)
  first.reload()
  first.click("Paper 1")
  expect mark_of(first) == "Passed ★★★"
  expect notebook_of(first) == ["1 46° 7 9", "2 46° 7 9", "3 46° 7 9", "4 60° 6 5", "5 45° 7 6"]
}

test "a pass that was held back is saved with the next throw, though another tab has saved since" {
  set_time_limit(120s)
  (first, second) = (open_tab("/"), open_tab("/"))
  throw_at(first, 45, 7)
  first.set_storage_full(true)
  throw_at(first, 60, 6)
  first.set_storage_full(false)
  second.click("Paper 2")
  throw_at(second, 45, 7)
  expect first.count(role(:alert)) == 1
  throw_at(first, 46, 7)
  expect first.count(role(:alert)) == 0
  first.click("Paper 3")
  throw_at(first, 54, 9)

  first.reload()
  expect marks_of(first)[..3] == ["★★★", "☆☆☆", "★★★"]
  for (paper, rows) in [
    (1, "1 45° 7 6, 2 60° 6 5, 3 46° 7 9"),
    (2, "1 45° 7 8"),
    (3, "1 54° 9 8"),
  ] {
    first.click("Paper {paper}")
    expect notebook_of(first).join(", ") == rows
  }
}

test "what was held back comes after another tab's throws, and gives way to its mark" {
  set_time_limit(120s)
  (first, second) = (open_tab("/"), open_tab("/"))
  first.set_storage_full(true)
  first.click("Hint, for a star")
  throw_at(first, 60, 6)
  expect mark_of(first) == "Passed ★★☆"
  first.set_storage_full(false)
  for (angle, power) in [(46, 7), (60, 6)] { throw_at(second, angle, power) }
  throw_at(first, 45, 7)

  for tab in [first, second] {
    for reloads in [false, true] {
      if reloads { tab.reload() }
      tab.click("Paper 1")
      take_aim(tab, 50, 7)
      expect mark_of(tab) == "Passed ★★★"
      expect text_of(tab, ".speech") == "“Between ourselves, I should use power 6.”"
      expect notebook_of(tab) == ["1 46° 7 9", "2 60° 6 5", "3 60° 6 5", "4 45° 7 6"]
    }
  }
}

test "until the count, a pass shows nowhere outside the stage and the family tree" {
  tab = open_tab("/")
  tab.click("Turn sound off")
  tab.set_frame_rate(10)
  tab.click("Paper 6")
  tab.click(each("In words", "Notebook"))
  take_aim(tab, 32, 7)
  elsewhere = "header, .paper, .mark, .records"
  before = text_of(tab, elsewhere)
  tab.click("Spring!")
  while is_flying(tab) {
    expect text_of(tab, elsewhere) == before and not tab.is_visible("Honors")
    expect text_of(tab, ".speech") == "“Silence, please. I am counting.”"
    wait(500ms)
  }

  expect mark_of(tab) == "Passed ★★★" and tab.is_visible("Honors")
}

// The opening aim misses on each of these, and makes `missed`. Paper 6 has a mark from before.
// The trials made every total from `target` to `most`, and not the next.
table ModelPaper | number: Int | angle: Int | power: Int | target: Int | missed: Int | old_mark: Int
    | most: Int {
  first  | 1 | 60 | 6 | 5  | 6  | 0 | 10
  second | 2 | 75 | 6 | 7  | 8  | 0 | 11
  last   | 6 | 32 | 7 | 13 | 10 | 2 | 16
}

type Deed = miss | pass | hint

// A throw stays in the air until a later step skips it, watches it out or leaves it.
type Step =
  | act(Deed)
  | cast(place: Int, rule: Rule)
  | lift
  | encore(skips_first: Bool)
  | watch
  | open(ModelPaper)
  | reload
  | change_tabs

// Passes are rare, so that a paper has a history before its mark is fixed.
fn draw_steps(seed: Int) -> List<Step> {
  var rng = random.new(seed), steps = List<Step>()
  var spell_rng = random.new(-1 - seed), encore_rng = random.new(1000 + seed)
  for _ in 0..30 {
    if encore_rng.chance(0.4) { steps.push(:encore(encore_rng.chance(0.7))) }
    if spell_rng.chance(0.1) { steps.push(:lift) }
    while spell_rng.chance(0.3) {
      steps.push(:cast(spell_rng.below(5), Rule.all[spell_rng.below(4)]))
    }

    steps.push(match rng.below(17) {
      0..=4 => :act(:miss)
      5..=6 => :act(:pass)
      7..=8 => :act(:hint)
      9..=11 => :open(ModelPaper.all[rng.below(3)])
      12 => :reload
      13 => :watch
      else => :change_tabs
    })
  }

  steps
}

// The model is just the list of all that's been done on a paper, in either tab.
fn stars_after(deeds: [Deed]) -> Int {
  number = deeds.count(it => it != :hint) + 1
  max(1, 3 - Int(number > 3) - Int(number > 8) - deeds.count(it => it == :hint))
}

fn earned(sat: ModelPaper, deeds: [Deed]) -> Int {
  if sat.old_mark > 0 { return sat.old_mark }
  stars_after(deeds[..deeds.find(:pass) else return 0])
}

fn expect_marks(tab: BrowserTab, sat: ModelPaper, deeds: [List<Deed>]) {
  for other in ModelPaper.all {
    expect marks_of(tab)[other.number - 1] == starred(earned(other, deeds[Int(other)]))
  }

  done = deeds[Int(sat)]
  expect mark_of(tab) == match earned(sat, done) {
    0 => "Throw {done.count(it => it != :hint) + 1}, for {starred(stars_after(done))}"
    mark => "Passed {starred(mark)}"
  }
}

fn place_of(hat: Hat, hats: [Hat]) -> Int { hats.count(other => other.center.x < hat.center.x) }

fn own_signs(sat: ModelPaper) -> List<Rule> {
  hall_of(sat.number).sorted_by(hat => hat.center.x).map(hat => hat.rule)
}

fn letter_at(place: Int) -> Text { "{Char("ABCDEFGHI"[place])}" }

fn changed_signs(sat: ModelPaper, signs: [Rule]) -> List<Text> {
  var changed = List<Text>()
  for place, own in own_signs(sat) {
    if signs[place] != own { changed.push("{letter_at(place)} {signs[place].sign}") }
  }

  changed
}

fn total_under(sat: ModelPaper, signs: [Rule], aim: Aim) -> Int {
  if signs == own_signs(sat) {
    return if aim.angle == 45 { sat.missed } else { sat.target }
  }

  hats = hall_of(sat.number)
  throw(hats.map(hat => Hat { ..hat, rule: signs[place_of(hat, hats)] }), aim.arc()).total
}

// A tab's encores are modeled by its number, and the totals that it has sprung since that was
// asked.
data Question { asked: Int, totals: List<Int> = [] }

fn has_offer(question: Question, sat: ModelPaper, deeds: [Deed], is_in_air: Bool) -> Bool {
  counted = question.totals[..question.totals.size - Int(is_in_air)]
  earned(sat, deeds) > 0
    and (question.asked == sat.target or counted.has(question.asked))
    and question.asked < sat.most
}

// Checks both tabs' marks, spells and encores after each step, and returns each paper's notebook.
fn play_in_two_tabs(steps: [Step]) -> List<List<Text>> {
  tabs = [open_blank_tab(), open_blank_tab()]
  tabs[0].store(:local, "muted", "true")
  save_old_marks(tabs[0], [(6, 2)])
  for tab in tabs {
    tab.set_frame_rate(10)
    tab.visit("/")
  }

  var deeds = List.filled(3, List<Deed>()), open = [ModelPaper.first; 2], front = 0
  var rows = List.filled(3, List<Text>()), signs = List.filled(2, own_signs(:first))
  var questions = List.filled(2, Question { asked: ModelPaper.first.target })

  // While a tab has a rabbit in the air, this is what had been done before it was sprung.
  var in_air: List<List<List<Deed>>?> = [none, none]
  for step in steps {
    (tab, sat) = (tabs[front], open[front])
    if step is :act(_) | :cast(_, _) | :encore(true) and in_air[front].take() is not none {
      tab.click("Skip")
    }

    match step {
      :act(:hint) => {
        edit done = deeds[Int(sat)]
        if earned(sat, done) > 0 or done.count(it => it == :hint) == 2 { continue }
        tab.press_in(css(".mark button"), "enter")
        done.push(:hint)
        signs[front] = own_signs(sat)
      }
      :act(deed) => {
        sent = if deed == :pass { Aim { angle: sat.angle, power: sat.power } } else { opening_aim }
        take_aim(tab, sent.angle, sent.power)
        tab.click("Spring!")
        in_air[front] = deeds
        total = total_under(sat, signs[front], sent)
        deeds[Int(sat)].push(if total == sat.target { :pass } else { :miss })
        questions[front].totals.push(total)
        listed = changed_signs(sat, signs[front]).map(it => "{it} ").join("")
        rows[Int(sat)].push("{rows[Int(sat)].size + 1} {sent.angle}° {sent.power} {listed}{total}")
      }
      :cast(place, rule) => {
        cast_on(tab, letter_at(place), rule.sign)
        var wanted = copy signs[front]
        wanted[place] = rule
        if changed_signs(sat, wanted).size <= 2 { signs[front] = wanted }
      }
      :lift => {
        tab.press_in("Lift all spells", "enter")
        if in_air[front] is none { signs[front] = own_signs(sat) }
      }
      :encore(_) => {
        if not tab.is_visible(role(:button, "Encore")) { continue }
        tab.press_in("Encore", "enter")
        if in_air[front] is none {
          questions[front] = Question { asked: questions[front].asked + 1 }
        }
      }
      :watch => {
        wait(20s)
        in_air = [none, none]
      }
      :open(next) => {
        tab.click("Paper {next.number}")
        open[front] = next
        if next != sat {
          (in_air[front], signs[front]) = (none, own_signs(next))
          questions[front] = Question { asked: next.target }
        }
      }
      :reload => {
        tab.reload()
        tab.click("Paper {sat.number}")
        (in_air[front], signs[front]) = (none, own_signs(sat))
        questions[front] = Question { asked: sat.target }
      }
      :change_tabs => front = 1 - front
    }

    for at, either in tabs {
      expect_marks(either, open[at], in_air[at] else deeds)
      expect spells_of(either) == changed_signs(open[at], signs[at]).join(", ")
      expect number_asked(either) == "{questions[at].asked}"
      done = (in_air[at] else deeds)[Int(open[at])]
      expect either.is_visible(role(:button, "Encore"))
        == has_offer(questions[at], open[at], done, in_air[at] is not none)
    }
  }

  rows
}

test "two tabs always show their own spells and encores, and what all the throws and hints have earned" {
  set_time_limit(5m)
  _ = play_in_two_tabs(draw_steps(each(0..8)))
}

// This is apart from the last, since a notebook needs Chromium, which is much slower.
test "every throw is in its own paper's notebook, just once and with its spells" {
  set_time_limit(5m)
  rows = play_in_two_tabs(draw_steps(each(8..11)))
  tab = open_tab("/")
  for sat in ModelPaper.all {
    tab.click("Paper {sat.number}")
    expect notebook_of(tab) == rows[Int(sat)]
  }
}
