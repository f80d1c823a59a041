// A few soft chimes, for the moments when the best seat changes hands.
import browser
import storage
import ./game
import ./rules/round
import ./rules/ticks { ticks_a_second }

// A pentatonic scale, in hertz.
const notes: List<F64> = [220.0, 261.63, 293.66, 329.63, 392.0, 440.0, 523.25, 587.33, 659.25]

pub live is_muted = storage.slot("muted", false)

// A browser allows sound only after a click or a key press, so this is made for the first note.
var audio: AudioContext? = none

pub fn toggle() { @is_muted.set(not @is_muted.value) }

// Both of these keep quiet during a soak, which would crowd their chimes together.
task announce_holder {
  run while game.is_steering

  var holder = game.round.holder()
  loop {
    await until game.round.holder() != holder
    previous = holder
    holder = game.round.holder()
    match (previous, holder) {
      (_, some(round.youngster_index)) => play([3, 5, 8], 0.12)
      (some(round.youngster_index), some(_)) => play([2, 0], 0.14)
      (some(_), none) if previous != round.youngster_index => play([6], 0.07)
      else => continue
    }
  }
}

// Each second in the seat rings the next note of the scale.
task count_seconds {
  run while game.is_steering

  loop {
    counted = game.round.score() / ticks_a_second
    await until game.round.score() / ticks_a_second != counted
    play([counted % notes.size], 0.035)
  }
}

task announce_end {
  run while game.phase == :over

  play([8, 5, 4, 3, 0], 0.1)
}

fn play(tune: [Int], loudness: F64) {
  if not @is_muted.value { Chimes.ring(tune, loudness) }
}

// It's a port so that a test can listen.
pub port Chimes {
  ring(tune: [Int], loudness: F64)
}

pub data Speaker {}

pub Speaker is Chimes {
  fn ring(self, tune: [Int], loudness: F64) { synthesize(tune, loudness) }
}

fn synthesize(tune: [Int], loudness: F64) {
  if @audio is none and window.supports("AudioContext") { @audio = AudioContext() }
  context = @audio else return
  for i, note in tune {
    start = context.current_time + 0.11 * F64(i)
    tone = OscillatorNode(context, frequency: notes[note], type: :triangle)
    volume = GainNode(context, gain: 0)
    volume.gain.set_value_at_time(0, start)
    volume.gain.linear_ramp_to_value_at_time(loudness, start + 0.01)
    volume.gain.exponential_ramp_to_value_at_time(0.0005, start + 1.3)
    tone.connect(volume)
    volume.connect(context.destination)
    tone.start(start)
    tone.stop(start + 1.3)
  }
}
