// A few small sounds, each made of notes that die away.
import browser
import ./saved

pub type Sound = lift | refusal | stop | delivery | win

// A browser allows sound only after a click or a key press, so this is made for the first note.
var audio: AudioContext? = none

pub fn play(sound: Sound) {
  if not saved.progress.has_sound { return }
  match sound {
    :lift => note(330.0, 560.0, 0.12)
    :refusal => note(160.0, 120.0, 0.15)
    :stop => note(130.0, 55.0, 0.16)
    :delivery => tune([659.3, 880.0])
    :win => tune([523.3, 659.3, 784.0, 1046.5, 1318.5])
  }
}

fn tune(pitches: [F64]) {
  for i, pitch in pitches { note(pitch, pitch, 0.5, delay: 0.11 * F64(i)) }
}

// The note slides from one pitch to the other, in hertz.
fn note(pitch: F64, glide_to: F64, seconds: F64, delay: F64 = 0.0) {
  if @audio is none and window.supports("AudioContext") { @audio = AudioContext() }
  context = @audio else return
  (start, end) = (context.current_time + delay, context.current_time + delay + seconds)
  tone = OscillatorNode(context, type: :triangle)
  tone.frequency.set_value_at_time(pitch, start)
  tone.frequency.exponential_ramp_to_value_at_time(glide_to, end)
  volume = GainNode(context)
  volume.gain.set_value_at_time(0.16, start)
  volume.gain.exponential_ramp_to_value_at_time(0.001, end)
  tone.connect(volume)
  volume.connect(context.destination)
  tone.start(start)
  tone.stop(end)
}
