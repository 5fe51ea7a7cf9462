test "the course asks for what it wishes, ends on thirteen, and has many ways to pass" {
  exams = course.map(it => it.exam())
  expect exams.map(exam => exam.target) == [5, 7, 8, 3, 24, 13]
  for index, exam in exams {
    expect exam.hall.map(hat => (hat.rule, hat.uses)) == course[index].hats
    expect exam.trials.count(trial => trial.total == exam.target) >= 30
  }
}

test "each honors paper asks for a steady total" {
  exam = paper(each(7..47)).exam()
  expect exam.target > 1
  expect exam.trials.count(it => it.total == exam.target and it.aim.is_next_to(exam.answer)) >= 5
}
