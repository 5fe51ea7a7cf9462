import ./aim { every_aim }
import ./cascade { throw }
import ./family { family_of }
import ./hall { reach }
import ./halls { hall_of }
import ./ledger { ledger_of }
import ./scene { final_tick, scene_at }
import ./stage
import ./trails { forecast }

test "the course asks for what it wishes, ends on thirteen, and has many ways to pass" {
  exams = course.map(it => it.exam())
  expect exams.map(exam => exam.target) == [5, 7, 8, 3, 24, 13]
  for index, exam in exams {
    expect exam.hall.map(hat => (hat.rule, hat.uses)) == course[index].hats
    expect exam.trials.count(trial => trial.total == exam.target) >= 30
  }
}

test "each honors paper asks for a steady total" {
  exam = paper(each(7..47)).exam()
  expect exam.target > 1
  expect exam.trials.count(it => it.total == exam.target and it.aim.is_next_to(exam.answer)) >= 5
}

// The proofs take the arcs' geometry as given, and say nothing of a call that panics.
test "every throw of the course can be shown, and its rabbits never jump or change speed in a hat" {
  set_time_limit(120s)
  hats = hall_of(each(1..=6))
  for aim in every_aim() {
    cascade = throw(hats, aim.arc())
    expect scene_at(hats, cascade, final_tick(cascade)).in_basket == cascade.total
    expect ledger_of(cascade).waiting >= 0
    foreseen = family_of(cascade).members.filter(it => it.generation < 3)
    expect forecast(cascade).map(it => it.flight) == foreseen.map(it => it.flight)

    for flight in cascade.flights {
      arc = flight.troupe.arc
      if flight.visit is none {
        expect flight.last_place().y <= stage.floor < arc.position(F64(flight.ticks + 1)).y
      }

      parent = cascade.flights[flight.troupe.parent else continue]
      center = hats[parent.visit?.hat else panic("a parent went into a hat")].center
      expect parent.last_place().distance_to(center) <= reach
      expect arc.position(0.0).distance_to(center) < reach
      expect arc.speed_at(0.0).is_near(parent.last_speed(), 1e-9)
    }
  }
}
