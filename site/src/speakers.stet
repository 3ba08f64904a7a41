// The browser's audio, behind a port so that a test can listen to it.
import browser
import random

// It slides from one pitch to another as it fades, and begins `after` some seconds. One that's
// noise is a rush of air around that pitch.
pub data Tone {
  pitch: F64,
  to: F64,
  seconds: F64,
  volume: F64,
  after: F64 = 0.0,
  is_noise: Bool = false,
}

pub port Speakers {
  // A tone that's started while they're asleep is held back until they wake.
  start(tone: Tone)
  are_awake() -> Bool

  // They can't be woken until the guest has clicked, pressed a key or lifted a finger.
  wake() within 1s -> awake | refused
}

// This is made for the first sound, since a browser warns about one that's made as the page opens.
var audio: AudioContext? = none

fn audio_context() -> AudioContext? {
  if @audio is none and window.supports("AudioContext") { @audio = AudioContext() }
  @audio
}

// Each of these connects a voice to the output, and returns it with the control for its pitch.
fn note(context: AudioContext, output: AudioNode) -> (AudioScheduledSourceNode, AudioParam) {
  voice = OscillatorNode(context)
  voice.connect(output)
  (voice, voice.frequency)
}

fn noise(context: AudioContext, output: AudioNode) -> (AudioScheduledSourceNode, AudioParam) {
  var dice = random.new(0)
  samples = List.filled_by(16384, _ => F32(dice.float() * 2.0 - 1.0))
  buffer = AudioBuffer(length: samples.size, sample_rate: context.sample_rate)
  buffer.copy_to_channel(samples, 0)
  voice = AudioBufferSourceNode(context, buffer: buffer, loop_value: true)
  filter = BiquadFilterNode(context, type: :bandpass)
  voice.connect(filter)
  filter.connect(output)
  (voice, filter.frequency)
}

pub data WebAudio {}

pub WebAudio is Speakers {
  fn start(self, tone: Tone) {
    context = audio_context() else return
    start = context.current_time + tone.after
    end = start + tone.seconds
    loudness = GainNode(context)
    loudness.gain.set_value_at_time(tone.volume, start)
    loudness.gain.exponential_ramp_to_value_at_time(0.001, end)
    loudness.connect(context.destination)

    (voice, pitch) = if tone.is_noise { noise(context, loudness) } else { note(context, loudness) }
    pitch.set_value_at_time(tone.pitch, start)
    pitch.exponential_ramp_to_value_at_time(tone.to, end)
    voice.start(start)
    voice.stop(end)
  }

  fn are_awake(self) -> Bool {
    speakers.audio is some(context) and context.state == :running
  }

  fn wake(self) -> Speakers.wake {
    context = audio_context() else return :refused
    await context.resume() catch _ { return :refused }
    :awake
  }
}
