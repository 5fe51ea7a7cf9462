// The encores on a passed paper, each of which asks for one rabbit more than the last.
import ./aim { Aim }
import ./cascade { throw }
import ./examiner { Exam }
import ./sitting { Sitting }

// `is_met` says whether a throw has made the number since it was asked for.
pub type Encores { pub readonly taken: Size = 0, pub readonly is_met: Bool = false }

pub fn Encores.new() -> Encores {
  claim result.taken == 0 and not result.is_met

  Encores {}
}

pub fn Encores.has_begun(self) -> Bool { @taken > 0 }

// The number that the examiner is asking for, which is the paper's own until the first encore.
pub fn Encores.target(self, exam: Exam) -> Int {
  claim @taken > 0 or result == exam.target

  exam.target + @taken
}

// An encore that has been earned is still `unfound` if none of the trials made its number.
pub type Offer = unearned | unfound | open

pub fn Encores.offer(self, exam: Exam, sitting: Sitting) -> Offer {
  spec is_earned = sitting.stars > 0 and (@taken == 0 or @is_met)
  spec is_found = any trial in exam.trials { trial.total == @target(exam) + 1 }
  claim (result == :unearned) == not is_earned
  claim (result == :open) == (is_earned and is_found)

  if not sitting.is_passed() or (@has_begun() and not @is_met) { return :unearned }
  next = @target(exam) + 1
  if exam.trials.any(trial => trial.total == next) { :open } else { :unfound }
}

// Returns false if there's no encore on offer.
pub fn Encores.accept(edit self, exam: Exam, sitting: Sitting) -> Bool {
  claim result == ((old self).offer(exam, sitting) == :open)
  claim if not result { identical(self, old self) }
  claim if result { @target(exam) == (old self).target(exam) + 1 }

  // Nobody is asked for the impossible, or needs a spell.
  claim if result {
    any aim: Aim { throw(exam.hall, aim.arc()).total == @target(exam) }
  }

  // No earlier throw meets the new number, whatever the notebook holds.
  claim if result { not @is_met and @offer(exam, sitting) == :unearned }

  if @offer(exam, sitting) != :open { return false }
  @taken += 1
  @is_met = false
  true
}

// Takes the count of a throw that was sprung for the present number.
pub fn Encores.judge(edit self, exam: Exam, total: Int) {
  claim @target(exam) == (old self).target(exam)
  claim @is_met == (old @is_met or total == @target(exam))

  // No throw takes an offer away.
  claim every sitting: Sitting {
    if (old self).offer(exam, sitting) == :open { @offer(exam, sitting) == :open }
  }

  if total == @target(exam) { @is_met = true }
}
