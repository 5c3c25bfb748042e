// The game's few sounds, which are all made of plain tones.
import browser
import ./settings

// A browser allows sound only after a click or a key press, so this is made for the first tone.
var audio: AudioContext? = none

const chime_notes = [392.0, 493.9, 587.3, 784.0, 987.8]

// A plop as the hook goes in, and then a rumble that's deeper for a heavier load.
pub fn haul(tiles: Int) {
  tone(620.0, 170.0, delay: 0.1, seconds: 0.14, volume: 0.2)
  pitch = 150.0 - F64(min(tiles, 60)) * 1.4
  tone(pitch, pitch * 1.5, delay: 0.2, seconds: 0.8, volume: 0.25)
}

pub fn snag() { tone(140.0, 90.0, delay: 0.0, seconds: 0.18, volume: 0.2) }

// A rising run of notes, which is longer when the last boat comes home.
pub fn chime(is_won: Bool) {
  for i in 0..if is_won { 5 } else { 2 } {
    tone(chime_notes[i], chime_notes[i], delay: 0.6 + F64(i) * 0.12, seconds: 0.9, volume: 0.12)
  }
}

fn tone(from: F64, to: F64, delay: F64 = 0.0, seconds: F64 = 1.0, volume: F64 = 0.2) {
  if not settings.has_sound { return }
  if @audio is none and window.supports("AudioContext") { @audio = AudioContext() }
  context = @audio else return
  start = context.current_time + delay
  oscillator = OscillatorNode(context, type: :triangle)
  oscillator.frequency.set_value_at_time(from, start)
  oscillator.frequency.exponential_ramp_to_value_at_time(to, start + seconds)
  envelope = GainNode(context)
  envelope.gain.set_value_at_time(0.001, start)
  envelope.gain.exponential_ramp_to_value_at_time(volume, start + 0.02)
  envelope.gain.exponential_ramp_to_value_at_time(0.001, start + seconds)
  oscillator.connect(envelope)
  envelope.connect(context.destination)
  oscillator.start(start)
  oscillator.stop(start + seconds)
}
