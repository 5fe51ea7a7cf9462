// Two tabs that throw, hint, cast, take encores and reload, against a plain model. Of the code, the
// model uses only the halls and `throw`, to count the rabbits under a spell.
import random
import test_tabs { BrowserTab, css, open_blank_tab, open_tab, role, wait }
import ./playing {
  cast_on, mark_of, marks_of, notebook_of, number_asked, save_old_marks, spells_of, starred,
  take_aim,
}
import ./rules/aim { Aim }
import ./rules/cascade { throw }
import ./rules/hall { Hat }
import ./rules/halls { hall_of }
import ./rules/hats { Rule }

with test_tabs

// 45° at power 7 misses on each of these, and makes `missed`. Paper 6 has a mark from before.
// The trials made every total from `target` to `most`, and not the next.
table ModelPaper | number: Int | angle: Int | power: Int | target: Int | missed: Int | old_mark: Int
    | most: Int {
  first  | 1 | 60 | 6 | 5  | 6  | 0 | 10
  second | 2 | 75 | 6 | 7  | 8  | 0 | 11
  last   | 6 | 32 | 7 | 13 | 10 | 2 | 16
}

type Deed = miss | pass | hint

// A throw stays in the air until a later step skips it, watches it out or leaves it.
type Step =
  | act(Deed)
  | cast(place: Int, rule: Rule)
  | lift
  | encore(skips_first: Bool)
  | watch
  | open(ModelPaper)
  | reload
  | change_tabs

// Passes are rare, so that a paper has a history before its mark is fixed.
fn draw_steps(seed: Int) -> List<Step> {
  var rng = random.new(seed), steps = List<Step>()
  var spell_rng = random.new(-1 - seed), encore_rng = random.new(1000 + seed)
  for _ in 0..30 {
    if encore_rng.chance(0.4) { steps.push(:encore(encore_rng.chance(0.7))) }
    if spell_rng.chance(0.1) { steps.push(:lift) }
    while spell_rng.chance(0.3) {
      steps.push(:cast(spell_rng.below(5), Rule.all[spell_rng.below(4)]))
    }

    steps.push(match rng.below(17) {
      0..=4 => :act(:miss)
      5..=6 => :act(:pass)
      7..=8 => :act(:hint)
      9..=11 => :open(ModelPaper.all[rng.below(3)])
      12 => :reload
      13 => :watch
      else => :change_tabs
    })
  }

  steps
}

// The model is just the list of all that's been done on a paper, in either tab.
fn stars_after(deeds: [Deed]) -> Int {
  number = deeds.count(it => it != :hint) + 1
  max(1, 3 - Int(number > 3) - Int(number > 8) - deeds.count(it => it == :hint))
}

fn earned(sat: ModelPaper, deeds: [Deed]) -> Int {
  if sat.old_mark > 0 { return sat.old_mark }
  stars_after(deeds[..deeds.find(:pass) else return 0])
}

fn expect_marks(tab: BrowserTab, sat: ModelPaper, deeds: [List<Deed>]) {
  for other in ModelPaper.all {
    expect marks_of(tab)[other.number - 1] == starred(earned(other, deeds[Int(other)]))
  }

  done = deeds[Int(sat)]
  expect mark_of(tab) == match earned(sat, done) {
    0 => "Throw {done.count(it => it != :hint) + 1}, for {starred(stars_after(done))}"
    mark => "Passed {starred(mark)}"
  }
}

fn place_of(hat: Hat, hats: [Hat]) -> Int { hats.count(other => other.center.x < hat.center.x) }

fn own_signs(sat: ModelPaper) -> List<Rule> {
  hall_of(sat.number).sorted_by(hat => hat.center.x).map(hat => hat.rule)
}

fn letter_at(place: Int) -> Text { "{Char("ABCDEFGHI"[place])}" }

fn changed_signs(sat: ModelPaper, signs: [Rule]) -> List<Text> {
  var changed = List<Text>()
  for place, own in own_signs(sat) {
    if signs[place] != own { changed.push("{letter_at(place)} {signs[place].sign}") }
  }

  changed
}

fn total_under(sat: ModelPaper, signs: [Rule], aim: Aim) -> Int {
  if signs == own_signs(sat) {
    return if aim.angle == 45 { sat.missed } else { sat.target }
  }

  hats = hall_of(sat.number)
  throw(hats.map(hat => Hat { ..hat, rule: signs[place_of(hat, hats)] }), aim.arc()).total
}

// A tab's encores are modeled by its number, and the totals that it has sprung since that was
// asked.
data Question { asked: Int, totals: List<Int> = [] }

fn has_offer(question: Question, sat: ModelPaper, deeds: [Deed], is_in_air: Bool) -> Bool {
  counted = question.totals[..question.totals.size - Int(is_in_air)]
  earned(sat, deeds) > 0
    and (question.asked == sat.target or counted.has(question.asked))
    and question.asked < sat.most
}

// Checks both tabs' marks, spells and encores after each step, and returns each paper's notebook.
fn play_in_two_tabs(steps: [Step]) -> List<List<Text>> {
  tabs = [open_blank_tab(), open_blank_tab()]
  tabs[0].store(:local, "muted", "true")
  save_old_marks(tabs[0], [(6, 2)])
  for tab in tabs {
    tab.set_frame_rate(10)
    tab.visit("/")
  }

  var deeds = List.filled(3, List<Deed>()), open = [ModelPaper.first; 2], front = 0
  var rows = List.filled(3, List<Text>()), signs = List.filled(2, own_signs(:first))
  var questions = List.filled(2, Question { asked: ModelPaper.first.target })

  // While a tab has a rabbit in the air, this is what had been done before it was sprung.
  var in_air: List<List<List<Deed>>?> = [none, none]
  for step in steps {
    (tab, sat) = (tabs[front], open[front])
    if step is :act(_) | :cast(_, _) | :encore(true) and in_air[front].take() is not none {
      tab.click("Skip")
    }

    match step {
      :act(:hint) => {
        edit done = deeds[Int(sat)]
        if earned(sat, done) > 0 or done.count(it => it == :hint) == 2 { continue }
        tab.press_in(css(".mark button"), "enter")
        done.push(:hint)
        signs[front] = own_signs(sat)
      }
      :act(deed) => {
        sent = if deed == :pass {
          Aim { angle: sat.angle, power: sat.power }
        } else {
          Aim { angle: 45, power: 7 }
        }

        take_aim(tab, sent.angle, sent.power)
        tab.click("Spring!")
        in_air[front] = deeds
        total = total_under(sat, signs[front], sent)
        deeds[Int(sat)].push(if total == sat.target { :pass } else { :miss })
        questions[front].totals.push(total)
        listed = changed_signs(sat, signs[front]).map(it => "{it} ").join("")
        rows[Int(sat)].push("{rows[Int(sat)].size + 1} {sent.angle}° {sent.power} {listed}{total}")
      }
      :cast(place, rule) => {
        cast_on(tab, letter_at(place), rule.sign)
        var wanted = copy signs[front]
        wanted[place] = rule
        if changed_signs(sat, wanted).size <= 2 { signs[front] = wanted }
      }
      :lift => {
        tab.press_in("Lift all spells", "enter")
        if in_air[front] is none { signs[front] = own_signs(sat) }
      }
      :encore(_) => {
        if not tab.is_visible(role(:button, "Encore")) { continue }
        tab.press_in("Encore", "enter")
        if in_air[front] is none {
          questions[front] = Question { asked: questions[front].asked + 1 }
        }
      }
      :watch => {
        wait(20s)
        in_air = [none, none]
      }
      :open(next) => {
        tab.click("Paper {next.number}")
        open[front] = next
        if next != sat {
          (in_air[front], signs[front]) = (none, own_signs(next))
          questions[front] = Question { asked: next.target }
        }
      }
      :reload => {
        tab.reload()
        tab.click("Paper {sat.number}")
        (in_air[front], signs[front]) = (none, own_signs(sat))
        questions[front] = Question { asked: sat.target }
      }
      :change_tabs => front = 1 - front
    }

    for at, either in tabs {
      expect_marks(either, open[at], in_air[at] else deeds)
      expect spells_of(either) == changed_signs(open[at], signs[at]).join(", ")
      expect number_asked(either) == "{questions[at].asked}"
      done = (in_air[at] else deeds)[Int(open[at])]
      expect either.is_visible(role(:button, "Encore"))
        == has_offer(questions[at], open[at], done, in_air[at] is not none)
    }
  }

  rows
}

test "two tabs always show their own spells and encores, and what all the throws and hints have earned" {
  set_time_limit(5m)
  _ = play_in_two_tabs(draw_steps(each(0..8)))
}

// This is apart from the last, since a notebook needs Chromium, which is much slower.
test "every throw is in its own paper's notebook, just once and with its spells" {
  set_time_limit(5m)
  rows = play_in_two_tabs(draw_steps(each(8..11)))
  tab = open_tab("/")
  for sat in ModelPaper.all {
    tab.click("Paper {sat.number}")
    expect notebook_of(tab) == rows[Int(sat)]
  }
}
