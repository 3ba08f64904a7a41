// The browser's audio, behind a port so that a test can listen to it.
import browser

// It slides from one pitch to another as it fades, and begins `after` some seconds.
pub data Tone { pitch: F64, to: F64, seconds: F64, volume: F64, after: F64 = 0.0 }

pub port Speakers {
  // A tone that's started while they're asleep is held back until they wake.
  start(tone: Tone)
  are_awake() -> Bool

  // They can't be woken until the guest has clicked, pressed a key or lifted a finger.
  wake() within 1s -> awake | refused
}

// This is made for the first sound, since a browser warns about one that's made as the page opens.
var audio: AudioContext? = none

fn audio_context() -> AudioContext? {
  if @audio is none and window.supports("AudioContext") { @audio = AudioContext() }
  @audio
}

pub data WebAudio {}

pub WebAudio is Speakers {
  fn start(self, tone: Tone) {
    context = audio_context() else return
    start = context.current_time + tone.after
    end = start + tone.seconds
    voice = OscillatorNode(context)
    voice.frequency.set_value_at_time(tone.pitch, start)
    voice.frequency.exponential_ramp_to_value_at_time(tone.to, end)
    loudness = GainNode(context)
    loudness.gain.set_value_at_time(tone.volume, start)
    loudness.gain.exponential_ramp_to_value_at_time(0.001, end)
    voice.connect(loudness)
    loudness.connect(context.destination)
    voice.start(start)
    voice.stop(end)
  }

  fn are_awake(self) -> Bool {
    speakers.audio is some(context) and context.state == :running
  }

  fn wake(self) -> Speakers.wake {
    context = audio_context() else return :refused
    await context.resume() catch _ { return :refused }
    :awake
  }
}
