// The band. It plays only for a verdict, so that no sound gives away the moment of the flash.
import browser
import storage
import ./paint/reveal { smash_time }
import ./rules/trial { Outcome }

live saved_choice = storage.slot("sound", true)
pub live is_on = @saved_choice.value

// A browser allows sound only after a click or a key press, so this is made for the first verdict.
var audio: AudioContext? = none

pub fn toggle() { @saved_choice.set(not @is_on) }

pub fn announce(outcome: Outcome) {
  claim if not old @is_on { play never called }

  if not @is_on { return }
  if @audio is none and window.supports("AudioContext") { @audio = AudioContext() }
  context = @audio else return
  for note in tune(outcome) { play(context, note) }
}

// Pitches are in hertz, and times are in seconds.
data Note { pitch: F64, delay: F64, length: F64, volume: F64 = 0.12 }

// Breaking china is a quick scatter of high notes that don't belong together.
const clatter: List<Note> = List.filled_by(14, i => Note {
  pitch: 1700.0 + F64(i * 1237 % 4300),
  delay: smash_time + 0.0016 * F64(i * i),
  length: 0.14,
  volume: 0.06,
})

table tune(outcome: Outcome) -> List<Note> {
  :caught     => [
    Note { pitch: 784.0, delay: 0.0, length: 0.25 },
    Note { pitch: 988.0, delay: 0.07, length: 0.25 },
    Note { pitch: 1319.0, delay: 0.14, length: 0.7 },
  ]
  :missed     => clatter
  :wrong_suit => [
    Note { pitch: 233.0, delay: 0.0, length: 0.3 },
    Note { pitch: 196.0, delay: 0.18, length: 0.5 },
  ]
}

fn play(context: AudioContext, note: Note) {
  start = context.current_time + note.delay
  tone = OscillatorNode(context, frequency: note.pitch, type: :triangle)
  envelope = GainNode(context)
  envelope.gain.set_value_at_time(note.volume, start)
  envelope.gain.exponential_ramp_to_value_at_time(0.001, start + note.length)
  tone.connect(envelope)
  envelope.connect(context.destination)
  tone.start(start)
  tone.stop(start + note.length)
}
