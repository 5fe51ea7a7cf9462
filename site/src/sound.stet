// The sounds of the show. They follow the game's state, and the game knows nothing of them.
import browser
import storage
import ./game
import ./rules/hats { Rule }

live muting = storage.slot("muted", false)
pub live is_muted = @muting.value

pub fn toggle() { @muting.set(not @is_muted) }

// Tunes are in semitones above middle C. They share a pentatonic scale, so any can sound together.
const scale = [0, 2, 4, 7, 9]
const fanfare = [0, 4, 7, 12, 7, 12, 16, 19, 24]

table tune(rule: Rule) -> List<Int> {
  :double    => [7, 19]
  :companion => [9, 12]
  :swallow   => [-3, -10]
  :pair      => [4, 4]
}

// This is the flight that most lately went into a hat.
live latest_visit =
  game.cascade?.flights.last_where(it => it.visit is not none and it.end() <= game.tick)

task sound_tricks {
  run while game.phase == :flying
  restart on @latest_visit

  play(if @latest_visit?.visit is some(visit) { tune(visit.trick.rule) } else { [-5, 0, 7] })
}

// Each rabbit in the basket is a step up the scale.
task sound_count {
  run while game.phase == :flying
  restart on game.scene.in_basket

  count = game.scene.in_basket
  if count > 0 { play([scale[count % 5] + 12 * (count / 5 % 3)]) }
}

task sound_triumph {
  run while game.is_triumph

  play(fanfare)
}

// A browser allows sound only after a click or a key press, so this is made for the first note.
var audio: AudioContext? = none

fn play(semitones: [Int]) {
  if @is_muted { return }
  if @audio is none and window.supports("AudioContext") { @audio = AudioContext() }
  context = @audio else return
  for index, semitone in semitones {
    start = context.current_time + 0.08 * F64(index)
    tone =
      OscillatorNode(context, frequency: 261.63 * (F64(semitone) / 12.0).exp2(), type: :triangle)
    volume = GainNode(context)
    volume.gain.set_value_at_time(0.1, start)
    volume.gain.exponential_ramp_to_value_at_time(0.001, start + 0.4)
    tone.connect(volume)
    volume.connect(context.destination)
    tone.start(start)
    tone.stop(start + 0.4)
  }
}
