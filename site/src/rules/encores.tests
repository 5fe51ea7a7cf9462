import ./papers { paper }
import ./spells { Spells }

fn passed(exam: Exam) -> Sitting {
  var sitting = Sitting()
  sitting.record(exam, exam.answer, Spells())
  sitting
}

test "an encore needs a pass, and the next needs the exact count" {
  exam = paper(1).exam()
  var encores = Encores()
  expect not encores.accept(exam, Sitting()) and encores.target(exam) == 5

  // A six that was thrown before it was asked for doesn't count.
  encores.judge(exam, 6)
  expect encores.accept(exam, passed(exam)) and encores.target(exam) == 6
  for total in [0, 5, 7] { encores.judge(exam, total) }
  expect not encores.accept(exam, passed(exam)) and encores.target(exam) == 6
  for total in [6, 9] { encores.judge(exam, total) }
  expect encores.accept(exam, passed(exam)) and encores.target(exam) == 7
}

// Paper 3's trials made 12 but not 11, and paper 10's made 24 but not 21.
test "the encores stop at the first number that no trial made" {
  (number, last) = each((1, 10), (2, 11), (3, 10), (4, 14), (5, 29), (6, 16), (7, 24), (10, 20))
  exam = paper(number).exam()
  var encores = Encores()
  while encores.accept(exam, passed(exam)) { encores.judge(exam, encores.target(exam)) }
  expect encores.target(exam) == last and encores.offer(exam, passed(exam)) == :unfound
}
