// Small sounds for what the guest does, each made of a few tones.
import storage
import ./speakers { Speakers, Tone }

live saved_choice = storage.slot("sound", true)
pub live is_on = @saved_choice.value

pub fn switch() { @saved_choice.set(not @is_on) }

// A smaller balloon has a higher voice.
pub fn bop(radius: F64) {
  pitch = 4600.0 / radius
  play([Tone { pitch: pitch * 1.7, to: pitch, seconds: 0.16, volume: 0.3 }])
}

pub fn snip() {
  play([
    Tone { pitch: 2600.0, to: 4200.0, seconds: 0.03, volume: 0.05 },
    Tone { pitch: 3400.0, to: 1500.0, seconds: 0.04, volume: 0.07, after: 0.05 },
  ])
}

pub fn squeak() {
  play([Tone { pitch: 520.0, to: 880.0, seconds: 0.12, volume: 0.08 }])
}

pub fn clink() {
  play([Tone { pitch: 1760.0, to: 1740.0, seconds: 0.3, volume: 0.06 }])
}

// It rises as a balloon fills, and falls as one is let out.
pub fn hiss(is_filling: Bool) {
  to = if is_filling { 7000.0 } else { 2000.0 }
  play([Tone { pitch: 4000.0, to, seconds: 0.5, volume: 0.3, is_noise: true }])
}

pub fn pop() {
  play([
    Tone { pitch: 1800.0, to: 400.0, seconds: 0.1, volume: 0.9, is_noise: true },
    Tone { pitch: 220.0, to: 60.0, seconds: 0.09, volume: 0.4, after: 0.002 },
  ])
}

pub fn chime() {
  var tones = List<Tone>()
  for i, pitch in [659.3, 830.6, 987.8, 1318.5] {
    tones.push(Tone { pitch, to: pitch, seconds: 0.9, volume: 0.06, after: F64(i) * 0.11 })
  }

  play(tones)
}

// A sound that's waiting for the speakers gives way to a newer one, or it would be heard with that.
action play(tones: List<Tone>) {
  restart if running

  // No tone is left with the browser, to be heard late.
  claim before start(_) {
    Speakers.are_awake returned true or Speakers.wake returned :awake
  }

  if not @is_on { return }
  if Speakers.are_awake() or await Speakers.wake() == :awake { start(tones) }
}

fn start(tones: [Tone]) {
  claim if not old @is_on { Speakers.start never called }

  if not @is_on { return }
  for tone in tones { Speakers.start(tone) }
}
