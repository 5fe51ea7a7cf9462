import ./papers { paper }

// On the first paper this gives six, where five are wanted.
const miss = Aim { angle: 45, power: 7 }

fn stars_after(misses: Int, hints: Int) -> Int {
  exam = paper(1).exam()
  var sitting = Sitting()
  for _ in 0..misses { sitting.record(exam, miss, Spells()) }
  for _ in 0..hints { _ = sitting.take_hint(exam, miss) }
  sitting.record(exam, exam.answer, Spells())
  sitting.stars
}

test "a pass earns three stars within three throws, two within eight, and one after that" {
  expect [0, 2, 3, 7, 8, 40].map(misses => stars_after(misses, 0)) == [3, 3, 2, 2, 1, 1]
}

test "each hint costs a star, but never the last one" {
  expect [stars_after(0, 1), stars_after(0, 2), stars_after(3, 1), stars_after(9, 2)]
    == [2, 1, 1, 1]
}

test "a throw is counted and marked under its spells, which cost no star" {
  exam = paper(1).exam()
  var spells = Spells(), sitting = Sitting()

  // The miss ends with both twins of two in this +1 hat. As a pair hat, it adds to neither.
  expect spells.cast(exam.hall, 2, :pair)
  sitting.record(exam, miss, spells)
  expect sitting.throws == [Attempt { aim: miss, spells, total: 4 }]
  sitting.record(exam, exam.answer, spells)
  expect not sitting.is_passed()
  sitting.record(exam, exam.answer, Spells())
  expect sitting.stars == 3
}
