// One student's tries at one exam, and the mark that they earn.
import ./aim { Aim }
import ./cascade { throw }
import ./examiner { Exam, Trial }

// No stars means that the paper hasn't been passed.
pub type Stars = Int where 0 <= it <= 3

pub table Hint | cost: Int {
  unasked      | 0
  power        | 1
  whole_aim    | 2
}

pub type Sitting {
  pub readonly exam: Exam,
  pub readonly throws: List<Trial> = [],
  pub readonly hint: Hint = :unasked,
  pub readonly stars: Stars = 0,
}
  claim every it in @throws { it.total == throw(@exam.hall, it.aim.arc()).total }
  // The exact number always passes, and nothing else does.
  claim (@stars > 0) == @throws.any(it => it.total == @exam.target)

pub fn Sitting.new(take exam: Exam) -> Sitting { Sitting { exam } }

pub fn Sitting.is_passed(self) -> Bool { @stars > 0 }

// What the next throw earns, if it's the first to pass.
pub fn Sitting.stars_on_offer(self) -> Stars {
  for_throws = if @throws.size < 3 { 3 } else if @throws.size < 8 { 2 } else { 1 }
  max(for_throws - @hint.cost, 1)
}

pub fn Sitting.record(edit self, aim: Aim) {
  // Playing on after a pass can't spoil it.
  claim if old @stars > 0 { @stars == old @stars }
  claim @throws.size == old @throws.size + 1 and @throws.last()?.aim == aim

  total = throw(@exam.hall, aim.arc()).total
  if total == @exam.target and not @is_passed() { @stars = @stars_on_offer() }
  @throws.push(Trial { aim, total })
}

pub fn Sitting.has_hint_left(self) -> Bool { @hint != :whole_aim and not @is_passed() }

// Returns the student's aim, corrected by as much as the hint gives away.
pub fn Sitting.take_hint(edit self, aim: Aim) -> Aim {
  claim if @hint == :whole_aim { throw(@exam.hall, result.arc()).total == @exam.target }

  @hint = if @hint == :unasked { :power } else { :whole_aim }
  if @hint == :power { Aim { ..aim, power: @exam.answer.power } } else { @exam.answer }
}
