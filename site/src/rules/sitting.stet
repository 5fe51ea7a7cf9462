// All of a student's tries at one paper, and the mark that they earn.
import json { Json }
import ./aim { Aim }
import ./cascade { throw }
import ./examiner { Exam }
import ./spells { Spells }

// No stars means that the paper hasn't been passed.
pub type Stars = Int where 0 <= it <= 3

pub table Hint | cost: Int {
  unasked      | 0
  power        | 1
  whole_aim    | 2
}

pub Hint is Json

spec fn hints_taken(hint: Hint) -> Int {
  match hint {
    :unasked => 0
    :power => 1
    :whole_aim => 2
  }
}

// The whole scale of marks, for a first pass at throw number `attempt`.
spec fn mark(attempt: Int, hints: Int) -> Int {
  match hints {
    0 => if attempt <= 3 { 3 } else if attempt <= 8 { 2 } else { 1 }
    1 => if attempt <= 3 { 2 } else { 1 }
    else => 1
  }
}

// One line of the notebook. A throw that was saved before there were spells had none.
pub data Attempt { aim: Aim, spells: Spells = Spells(), total: Int }
pub Attempt is Json

// It's saved, so it doesn't hold its exam, which is worked out afresh from the paper's number.
pub type Sitting {
  pub readonly throws: List<Attempt> = [],
  pub readonly hint: Hint = :unasked,
  pub readonly stars: Stars = 0,
  // How many of the throws were taken over from a sitting that the page before spells saved.
  pub readonly inherited: Size = 0,
}
  claim every method { forgets_nothing(old self, self) }

pub Sitting is Json

// No throw or hint is taken back, and a mark is for good.
pub spec fn forgets_nothing(before: Sitting, after: Sitting) -> Bool {
  before.throws.is_prefix_of(after.throws)
    and hints_taken(before.hint) <= hints_taken(after.hint)
    and (before.stars == 0 or after.stars == before.stars)
}

pub fn Sitting.new() -> Sitting {
  claim result.throws.is_empty() and result.hint == :unasked and result.stars == 0

  Sitting {}
}

pub fn Sitting.is_passed(self) -> Bool { @stars > 0 }

// What the next throw earns, if it's the first to pass.
pub fn Sitting.stars_on_offer(self) -> Stars {
  claim result == mark(@throws.size + 1, hints_taken(@hint))

  for_throws = if @throws.size < 3 { 3 } else if @throws.size < 8 { 2 } else { 1 }
  max(for_throws - @hint.cost, 1)
}

pub fn Sitting.record(edit self, exam: Exam, aim: Aim, spells: Spells) {
  spec made = throw(spells.over(exam.hall), aim.arc()).total
  claim @throws.size == old @throws.size + 1
    and @throws.last() == Attempt { aim, spells, total: made }
  claim @hint == old @hint and @inherited == old @inherited

  // The exact number always passes, and nothing else does.
  claim (@stars > 0) == (old @stars > 0 or made == exam.target)
  claim if old @stars == 0 and @stars > 0 { @stars == mark(@throws.size, hints_taken(@hint)) }

  // No paper needs a spell: with none, the aim that the second hint gives always passes.
  claim if spells.is_empty() and aim == exam.answer { @stars > 0 }

  // Nobody gets less than they were offered, or gains by wasting a throw.
  claim if old @stars == 0 and @stars > 0 { @stars == (old self).stars_on_offer() }
  claim @stars_on_offer() <= (old self).stars_on_offer()

  total = throw(spells.over(exam.hall), aim.arc()).total
  if total == exam.target and not @is_passed() { @stars = @stars_on_offer() }
  @throws.push(Attempt { aim, spells, total })
}

// Takes a mark that was earned before throws were saved.
pub fn Sitting.credit(edit self, stars: Stars) {
  claim @stars == if old @stars > 0 { old @stars } else { stars }
  claim identical(self, Sitting { ..old self, stars: @stars })

  if not @is_passed() { @stars = stars }
}

// Each earlier throw is taken over once, and its hints and its mark stay.
pub spec fn has_inherited(before: Sitting, after: Sitting, earlier: Sitting) -> Bool {
  after.throws == before.throws + earlier.throws[min(before.inherited, earlier.throws.size)..]
    and after.inherited == max(before.inherited, earlier.throws.size)
    and hints_taken(after.hint) == max(hints_taken(before.hint), hints_taken(earlier.hint))
    and after.stars == if before.stars > 0 { before.stars } else { earlier.stars }
}

// Takes over whatever is new in a sitting that the page before spells saved. A tab that still has
// that page can go on adding to it.
pub fn Sitting.inherit(edit self, earlier: Sitting) {
  claim has_inherited(old self, self, earlier)

  if earlier.throws.size > @inherited {
    @throws.extend(earlier.throws[@inherited..])
    @inherited = earlier.throws.size
  }

  if earlier.hint.cost > @hint.cost { @hint = earlier.hint }
  @credit(earlier.stars)
}

// What a tab has added to a sitting, and couldn't save. It has `stars` if it passed the paper.
pub data Held { throws: List<Attempt> = [], hints: Size = 0, stars: Stars = 0 }

// `held` is all that `now` has and `saved` doesn't.
pub spec fn is_difference(held: Held, saved: Sitting, now: Sitting) -> Bool {
  now.throws == saved.throws + held.throws
    and hints_taken(now.hint) == hints_taken(saved.hint) + held.hints
    and held.stars == if saved.stars > 0 { 0 } else { now.stars }
}

pub fn Sitting.since(self, saved: Sitting) -> Held {
  require saved.throws.size <= @throws.size and saved.hint.cost <= @hint.cost
  claim if forgets_nothing(saved, self) { is_difference(result, saved, self) }

  Held {
    throws: @throws[saved.throws.size..],
    hints: @hint.cost - saved.hint.cost,
    stars: if saved.is_passed() { 0 } else { @stars },
  }
}

// Each held throw comes once, after those that were there, and the hints add up. A held pass keeps
// its stars, unless there's a mark already.
pub spec fn has_added(before: Sitting, after: Sitting, held: Held) -> Bool {
  after.throws == before.throws + held.throws
    and hints_taken(after.hint) == min(hints_taken(before.hint) + held.hints, 2)
    and after.stars == (if before.stars > 0 { before.stars } else { held.stars })
    and after.inherited == before.inherited
}

pub fn Sitting.add(edit self, held: Held) {
  claim has_added(old self, self, held)

  @throws.extend(held.throws)
  @hint = match @hint.cost + held.hints {
    0 => :unasked
    1 => :power
    else => :whole_aim
  }

  @credit(held.stars)
}

pub fn Sitting.has_hint_left(self) -> Bool {
  claim result == (hints_taken(@hint) < 2 and @stars == 0)

  @hint != :whole_aim and not @is_passed()
}

// Returns the student's aim, corrected by as much as the hint gives away.
pub fn Sitting.take_hint(edit self, exam: Exam, aim: Aim) -> Aim {
  claim if @hint == :whole_aim { throw(exam.hall, result.arc()).total == exam.target }
  claim if @hint == :power {
    result.angle == aim.angle and result.power == exam.answer.power
  }

  claim hints_taken(@hint) == min(hints_taken(old @hint) + 1, 2)

  // A hint costs one star, but never the last. It costs no throw, and no mark that's been earned.
  claim @stars_on_offer() == max((old self).stars_on_offer() - 1, 1)
  claim identical(self, Sitting { ..old self, hint: @hint })

  @hint = if @hint == :unasked { :power } else { :whole_aim }
  if @hint == :power { Aim { ..aim, power: exam.answer.power } } else { exam.answer }
}
