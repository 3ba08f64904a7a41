// Small sounds for what the guest does, each made of a few tones.
import browser
import storage

live saved_choice = storage.slot("sound", true)
pub live is_on = @saved_choice.value

// A browser allows sound only after a click or a key press, so this is made for the first tone.
var audio: AudioContext? = none

pub fn switch() { @saved_choice.set(not @is_on) }

// A smaller balloon has a higher voice.
pub fn bop(radius: F64) {
  pitch = 4600.0 / radius
  tone(pitch * 1.7, to: pitch, seconds: 0.16, volume: 0.3)
}

pub fn snip() {
  tone(2600.0, to: 4200.0, seconds: 0.03, volume: 0.05)
  tone(3400.0, to: 1500.0, seconds: 0.04, volume: 0.07, after: 0.05)
}

pub fn squeak() { tone(520.0, to: 880.0, seconds: 0.12, volume: 0.08) }

pub fn clink() { tone(1760.0, to: 1740.0, seconds: 0.3, volume: 0.06) }

pub fn chime() {
  for i, pitch in [659.3, 830.6, 987.8, 1318.5] {
    tone(pitch, to: pitch, seconds: 0.9, volume: 0.06, after: F64(i) * 0.11)
  }
}

fn speakers() -> AudioContext? {
  if @audio is none and window.supports("AudioContext") { @audio = AudioContext() }
  @audio
}

fn tone(pitch: F64, to: F64 = 440.0, seconds: F64 = 0.1, volume: F64 = 0.1, after: F64 = 0.0) {
  claim if not old @is_on { speakers never called }

  if not @is_on { return }
  context = speakers() else return
  start = context.current_time + after
  voice = OscillatorNode(context)
  voice.frequency.set_value_at_time(pitch, start)
  voice.frequency.exponential_ramp_to_value_at_time(to, start + seconds)
  loudness = GainNode(context)
  loudness.gain.set_value_at_time(volume, start)
  loudness.gain.exponential_ramp_to_value_at_time(0.001, start + seconds)
  voice.connect(loudness)
  loudness.connect(context.destination)
  voice.start(start)
  voice.stop(start + seconds)
}
