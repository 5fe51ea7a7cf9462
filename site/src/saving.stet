// The record of every paper's sitting, which the browser keeps and all its tabs share.
import json
import storage
import ./rules/aim { Aim }
import ./rules/examiner { Exam }
import ./rules/spells { Spells }
import ./rules/transcript { Backlog, OldMarks, Transcript }

// The page has saved in three formats, each under a key of its own, since a tab that still has an
// older page would drop what it doesn't know. From the oldest:
//
// 1. "transcript" has `OldMarks`, the best mark on each paper. It's only read.
// 2. "sittings" has a `Transcript` from before spells, whose throws have none. It's only read.
// 3. "notebooks" has today's `Transcript`, which takes in the other two at each save.
live old_marks = storage.slot("transcript", OldMarks {})
live old_sittings = storage.slot("sittings", Transcript())
live notebooks = storage.slot("notebooks", Transcript())

// While its save has failed, a slot shows what it couldn't save, and stops following other tabs.
// This one is never written, so it goes on showing what's really there.
live notebooks_text = storage.slot<Text>("notebooks", "", from_text: text => some("{text}"))

// What's stored, in all three formats together.
live in_storage = {
  var all = if @notebooks.has_failed {
    json.try_decode<Transcript>(@notebooks_text.value) else Transcript()
  } else {
    @notebooks.value
  }

  all.inherit(@old_sittings.value)
  all.credit(@old_marks.value)
  all
}

// This tab's throws and hints that found storage full.
var backlog = Backlog()

// What the game goes by: all that's stored, and after it all that this tab holds back.
pub live on_record = {
  var all = @in_storage
  all.add(@backlog)
  all
}

// The paper of this tab's latest throw, and the throw's number there, once a save has fixed that.
var latest_paper = 1
var saved_number: Int? = 0

// That throw's number in its notebook. While it's held back it stays last, whatever other tabs
// save.
pub live latest_number = @saved_number else @on_record.sitting(@latest_paper).throws.size

pub fn record_throw(paper: Int, exam: Exam, aim: Aim, spells: Spells) {
  @latest_paper = paper
  @saved_number = none
  save(it => it.record(paper, exam, aim, spells))
}

// Returns the aim as the hint corrects it.
pub fn take_hint(paper: Int, exam: Exam, aim: Aim) -> Aim {
  save(it => it.take_hint(paper, exam, aim))
}

// Makes a change to the newest record, and saves it with all that was held back.
fn save<R>(change: fn(edit Transcript) -> R) -> R {
  @notebooks.read_again()
  @notebooks_text.read_again()
  var all = copy @on_record
  outcome = change(edit all)
  @notebooks.set(all)
  if @notebooks.has_failed {
    @backlog = all.since(@in_storage)
  } else {
    @backlog = Backlog()
    @saved_number = @latest_number
  }

  outcome
}
