// The page as a whole.
import test_tabs { css, open_tab, wait }
import ./playing { basket_of, letter_of, mark_of, take_aim, text_of }
import ./rules/aim { Aim }
import ./rules/cascade { throw }
import ./rules/halls { hall_of }
import ./rules/papers

with test_tabs

test "on every paper, the basket, the verdict, the tree and each hat's dots tell of the same throw" {
  set_time_limit(120s)
  tab = open_tab("/")
  tab.click("Turn sound off")
  tab.set_frame_rate(10)
  is_skipped = each(true, false)
  for index, paper in papers.course {
    hall = hall_of(index + 1)
    cascade = throw(hall, Aim { angle: 58, power: 7 }.arc())
    tab.click("Paper {index + 1}")
    take_aim(tab, 58, 7)
    tab.click("Spring!")
    if is_skipped { tab.click("Skip") } else { wait(60s) }

    expect basket_of(tab) == "{cascade.total} of {paper.wish}"
    expect tab.count(css(".basket .rabbit")) == cascade.total
    expect text_of(tab, ".speech").starts_with("“{cascade.total} rabbit")
    expect mark_of(tab).starts_with("Passed") == (cascade.total == paper.wish)
    expect tab.texts(css(".family .size")) == cascade.flights.map(it => "{it.troupe.rabbits}")
    for at, hat in hall {
      drawn = ".hat[transform='translate({hat.center.x} {hat.center.y})']"
      letter = letter_of(tab, drawn)
      expect tab.texts(css(".family .letter")).count(it => it == letter)
        == cascade.flights.count(it => it.enters(at))

      pips = "{drawn} .pip"
      expect tab.count(css(pips)) == hat.uses
      expect tab.count(css("{pips}.lit")) == hat.uses - cascade.flights.count(it => it.enters(at))
    }
  }
}

test "random play never breaks the page" {
  set_time_limit(120s)
  open_tab("/").run_random_steps(80)
}
