// The state of the game, and all that the player can do to it. What lasts is in saving.stet.
import ./rules/aim { Aim }
import ./rules/cascade { Cascade, throw }
import ./rules/encores { Encores }
import ./rules/family { lineage }
import ./rules/hats { Rule }
import ./rules/letters { letters_of }
import ./rules/papers
import ./rules/scene { before_throw, final_tick, scene_at }
import ./rules/sitting { Attempt }
import ./rules/spells { Spells }
import ./rules/stage
import ./rules/transcript { Transcript }
import ./saving

// In review, the stage stays as the last throw left it, until the player aims again.
pub type Phase = aiming | flying | review

const opening_aim = Aim { angle: 45, power: 7 }

// A throw is on record once it's sprung, so until the count the page shows what was there before.
var before_spring = Transcript()
pub live transcript = if @phase == :flying { @before_spring } else { saving.on_record }

pub var paper_number = saving.on_record.first_unpassed()
pub live paper = papers.paper(@paper_number)
pub live exam = @paper.exam()
pub live letters = letters_of(@exam.hall)
pub live sitting = @transcript.sitting(@paper_number)

// `target` is the number that's being asked for, where the exam's own is the paper's.
pub var encores = Encores()
pub live target = @encores.target(@exam)
pub live encore_offer = @encores.offer(@exam, @sitting)

pub var aim = opening_aim
pub var phase = Phase.aiming

// `hall` is what the stage shows, where the exam's own has no spells.
pub var spells = Spells()
pub live hall = @spells.over(@exam.hall)

// The hat that has just been refused a third spell.
pub var refused_hat: Size? = none

// This tab's latest throw, and how many of its ticks have been shown.
pub var cascade: Cascade? = none
var clock = 0.0
pub live tick = if @phase == :flying { @clock.to_int_clamped() } else { @last_tick }

// The number that it was first given, which tells its family tree from the last throw's. This stays
// the same though a held throw moves down the notebook, so that the tree keeps its zoom.
pub var number_when_sprung = 0

// The line of descent that the player has picked out in the family tree.
pub var lit_flights: List<Size> = []

pub live scene = if @phase != :aiming and @cascade is some(thrown) {
  scene_at(@hall, thrown, @tick, fraction: @clock - @clock.floor())
} else {
  before_throw(@hall)
}

pub live is_triumph = @phase == :review and @cascade?.total == @target
pub live can_ask_hint = @phase != :flying and @sitting.has_hint_left()
live last_tick = @cascade.map(thrown => final_tick(thrown)) else 0

// The rules are proved one at a time. These say that they're all given the same throw.
tested claim if @phase == :review {
  @sitting.throws.get(saving.latest_number - 1)
    == Attempt { aim: @aim, spells: @spells, total: @scene.in_basket }
}

tested claim if @phase == :review { @is_triumph == (@scene.in_basket == @target) }
tested claim if @is_triumph { @encores.is_met }

// Until the stage is readied again, its signs are those that the throw was flown with.
tested claim if @phase != :aiming and @cascade is some(thrown) {
  thrown.flights.filter_map(it => it.visit).all(it => it.trick.rule == @hall[it.hat].rule)
}

pub fn open_paper(number: Int) {
  if number == @paper_number { return }
  @paper_number = number
  @encores = Encores()
  @cascade = none
  @phase = :aiming
  ready_stage(opening_aim, Spells())
}

// This is the only way that the aim or the spells change.
fn ready_stage(aim: Aim, spells: Spells) {
  if @phase == :flying { return }
  @aim = aim
  @spells = spells
  @phase = :aiming
  @lit_flights = []
  @refused_hat = none
}

pub fn set_aim(chosen: Aim) { ready_stage(chosen, @spells) }

pub fn aim_as_for(number: Int) {
  made = @sitting.throws[number - 1]
  ready_stage(made.aim, made.spells)
}

pub fn cast(hat: Size, rule: Rule) {
  if @phase == :flying { return }
  var wanted = copy @spells
  if wanted.cast(@exam.hall, hat, rule) { ready_stage(@aim, wanted) } else { @refused_hat = hat }
}

pub fn lift_spells() {
  if not @spells.is_empty() { ready_stage(@aim, Spells()) }
}

pub fn spring() {
  if @phase == :flying { return }
  @before_spring = saving.on_record
  saving.record_throw(@paper_number, @exam, @aim, @spells)
  @number_when_sprung = saving.latest_number
  @cascade = throw(@hall, @aim.arc())
  @clock = 0.0
  @lit_flights = []
  @refused_hat = none
  @phase = :flying
}

pub fn finish() {
  if @phase != :flying { return }
  @phase = :review
  @encores.judge(@exam, @scene.in_basket)
}

pub fn take_encore() {
  if @phase == :flying { return }
  if @encores.accept(@exam, @sitting) { ready_stage(@aim, @spells) }
}

pub fn ask_hint() {
  if not @can_ask_hint { return }
  hinted = saving.take_hint(@paper_number, @exam, @aim)
  ready_stage(hinted, Spells())
}

pub fn spotlight(flight: Size?) {
  thrown = @cascade else return
  @lit_flights = flight.map(id => lineage(thrown.flights, id)) else []
}

// Clearing the browser's storage loses the pass, and then the paper asks for its own number again.
task end_encore_without_pass {
  run while @encores.has_begun() and not @sitting.is_passed()

  @encores = Encores()
  ready_stage(@aim, @spells)
}

task play {
  run while @phase == :flying

  var last_frame = await Window.next_frame()
  loop {
    now = await Window.next_frame()

    // A hidden tab gets no frames, and the show should wait for whoever left it.
    @clock += min(now - last_frame, 100.0) / 1000.0 * stage.ticks_per_second
    last_frame = now
    if @tick >= @last_tick { finish() }
  }
}
