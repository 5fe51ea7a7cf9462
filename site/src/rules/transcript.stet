// Each paper's one sitting, which is what the browser keeps between visits.
import json { Json }
import ./aim { Aim }
import ./cascade { throw }
import ./examiner { Exam }
import ./papers { course }
import ./sitting {
  Attempt, Held, Hint, Sitting, Stars, forgets_nothing, has_added, has_inherited, is_difference,
}
import ./spells { Spells }

// Before sittings were saved, the page kept only the best mark for each paper.
pub data OldMarks { best: Map<Int, Stars> = Map() }
pub OldMarks is Json

pub type Transcript { sittings: Map<Int, Sitting> = Map() }
  claim every method {
    every paper: Int { forgets_nothing((old self).sitting(paper), @sitting(paper)) }
  }

pub Transcript is Json

pub proof fn a_reload_changes_nothing(transcript: Transcript) {
  claim json.try_decode<Transcript>(json.encode(transcript)) == transcript
}

pub fn Transcript.new() -> Transcript {
  claim every paper: Int { result.sitting(paper) == Sitting() }

  Transcript {}
}

pub fn Transcript.sitting(self, paper: Int) -> Sitting { @sittings.get(paper) else Sitting() }

pub fn Transcript.stars(self, paper: Int) -> Stars {
  claim result == @sitting(paper).stars

  @sittings.get(paper)?.stars else 0
}

pub fn Transcript.record(edit self, paper: Int, exam: Exam, aim: Aim, spells: Spells) {
  spec before = (old self).sitting(paper)
  spec made = Attempt { aim, spells, total: throw(spells.over(exam.hall), aim.arc()).total }
  claim @sitting(paper).throws == before.throws + [made] and @sitting(paper).hint == before.hint
  claim @stars(paper)
    == if before.stars == 0 and made.total == exam.target {
      before.stars_on_offer()
    } else {
      before.stars
    }

  claim every other: Int {
    other == paper or @sitting(other) == (old self).sitting(other)
  }

  @sittings.get_or_insert(paper, Sitting()).record(exam, aim, spells)
}

pub fn Transcript.take_hint(edit self, paper: Int, exam: Exam, aim: Aim) -> Aim {
  spec before = (old self).sitting(paper)
  claim @sitting(paper).stars_on_offer() == max(before.stars_on_offer() - 1, 1)
  claim @sitting(paper).throws == before.throws and @stars(paper) == before.stars
  claim @sitting(paper).hint == if before.hint == :unasked { Hint.power } else { Hint.whole_aim }
  claim result.power == exam.answer.power and (before.hint == :unasked or result == exam.answer)
  claim every other: Int {
    other == paper or @sitting(other) == (old self).sitting(other)
  }

  @sittings.get_or_insert(paper, Sitting()).take_hint(exam, aim)
}

// Takes over whatever is new in a transcript that the page before spells saved.
pub fn Transcript.inherit(edit self, earlier: Transcript) {
  claim every paper: Int {
    has_inherited((old self).sitting(paper), @sitting(paper), earlier.sitting(paper))
  }

  for paper, sitting in earlier.sittings {
    @sittings.get_or_insert(paper, Sitting()).inherit(sitting)
  }
}

// Each paper that has no mark yet takes its old one.
pub fn Transcript.credit(edit self, marks: OldMarks) {
  claim every paper: Int {
    is_credited((old self).sitting(paper), @sitting(paper), marks.best.get(paper) else 0)
  }

  for paper, stars in marks.best { @sittings.get_or_insert(paper, Sitting()).credit(stars) }
}

spec fn is_credited(before: Sitting, after: Sitting, old_mark: Int) -> Bool {
  after.throws == before.throws
    and after.hint == before.hint
    and after.stars == if before.stars > 0 { before.stars } else { old_mark }
}

// What a tab holds back on each paper, until it can save.
pub type Backlog = Map<Int, Held>

pub fn Transcript.since(self, saved: Transcript) -> Backlog {
  claim every paper: Int {
    if forgets_nothing(saved.sitting(paper), @sitting(paper)) {
      is_difference(result.get(paper) else Held {}, saved.sitting(paper), @sitting(paper))
    }
  }

  var backlog = Backlog()
  for paper, sitting in @sittings { backlog[paper] = sitting.since(saved.sitting(paper)) }

  backlog
}

pub fn Transcript.add(edit self, backlog: Backlog) {
  claim every paper: Int {
    has_added((old self).sitting(paper), @sitting(paper), backlog.get(paper) else Held {})
  }

  for paper, held in backlog { @sittings.get_or_insert(paper, Sitting()).add(held) }
}

pub fn Transcript.has_diploma(self) -> Bool { @stars(course.size) > 0 }

pub fn Transcript.course_stars(self) -> Int {
  List.filled_by(course.size, index => Int(@stars(index + 1))).sum()
}

pub fn Transcript.first_unpassed(self, from: Int = 1) -> Int {
  var paper = from
  while @stars(paper) > 0 { paper += 1 }

  paper
}
