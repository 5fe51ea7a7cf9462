import ./stage { Point }

// Trials at one power, a degree apart.
fn row(power: Int, totals: [Int]) -> List<Trial> {
  List.filled_by(totals.size, at => Trial { aim: Aim { angle: 30 + at, power }, total: totals[at] })
}

// Two rows of five, in which the middle aims have nine neighbors that agree.
fn patch(power: Int, total: Int) -> List<Trial> {
  row(power, [total; 5]) + row(power + 1, [total; 5])
}

test "a steady total is preferred to a fluke, even if the fluke is the one wished for" {
  expect choose(row(1, [13, 4, 13]) + patch(5, 9), 13).total == 9
}

test "of the steady totals the nearest is chosen, from the middle of its patch" {
  chosen = choose(patch(1, 9) + patch(4, 14) + patch(7, 20), 13)
  expect chosen.total == 14 and chosen.aim.angle == 32
}

test "if no total is steady, the one with most agreement is chosen" {
  expect choose(row(1, [13, 7, 7, 7, 12]), 13).total == 7
}

test "missing every hat is only asked for if nothing else was found" {
  expect choose(patch(1, 1) + patch(4, 0) + row(8, [6]), 2).total == 6
  expect Exam([], 13).target == 1
}

test "a wish that no throw can meet gives way to what can be done" {
  hat = Hat { rule: :double, uses: 1, center: Point { x: 400.0, y: 400.0 }, tilt: 30.0 }
  exam = Exam([hat], 13)
  expect exam.target == 2 and exam.trials.size == 780
}
