// A music box, which plays a rising note for each stitch as it's pulled out.
import browser
import storage
import ./game { Outcome }

// These are semitones above middle C.
const pentatonic = [0, 2, 4, 7, 9]
const middle_c = 261.63

live saved_choice = storage.slot("sound", true)
pub live is_on = @saved_choice.value

// A browser allows sound only after a click or a key press, so this is made for the first note.
var audio: AudioContext? = none

// Every note goes through this, even one that has yet to begin, so unplugging it ends them all.
var outlet: GainNode? = none

pub fn toggle() { @saved_choice.set(not @is_on) }

// It may be another tab that turns the sound off.
task fall_silent {
  run while not @is_on

  @outlet.take()?.disconnect()
}

pub fn pluck(stitch: Int) {
  ring(pentatonic[stitch % pentatonic.size] + 12 * (stitch / pentatonic.size), 0.0, 0.3)
}

table tune(outcome: Outcome) -> List<Int> {
  :playing => []
  :won     => [12, 16, 19, 24, 19, 24, 28]
  :spoiled => [3, 2, 1, -5]
}

pub fn announce(outcome: Outcome) {
  for beat, semitone in tune(outcome) { ring(semitone, 0.14 * F64(beat + 1), 0.9) }
}

fn ring(semitone: Int, delay: F64, seconds: F64) {
  if not @is_on { return }
  Speaker.play(semitone, delay, seconds)
}

// This is a port so that a test can listen.
pub port Speaker {
  play(semitone: Int, delay: F64, seconds: F64)
}

pub data WebAudio {}

pub WebAudio is Speaker {
  fn play(self, semitone: Int, delay: F64, seconds: F64) { synthesize(semitone, delay, seconds) }
}

fn synthesize(semitone: Int, delay: F64, seconds: F64) {
  if @audio is none and window.supports("AudioContext") { @audio = AudioContext() }
  context = @audio else return
  start = context.current_time + delay
  frequency = middle_c * 2.0.pow(F64(semitone) / 12.0)
  tone = OscillatorNode(context, frequency: frequency, type: :triangle)
  volume = GainNode(context)
  volume.gain.set_value_at_time(0.07, start)
  volume.gain.exponential_ramp_to_value_at_time(0.001, start + seconds)
  tone.connect(volume)
  volume.connect(outlet_of(context))
  tone.start(start)
  tone.stop(start + seconds)
}

fn outlet_of(context: AudioContext) -> GainNode {
  if @outlet is some(outlet) { return outlet }
  plugged = GainNode(context)
  plugged.connect(context.destination)
  @outlet = plugged
  plugged
}
