// A few synthesized sounds, and the switch that silences them.
import browser
import storage
import ./rules/marking { Grade }
import ./rules/shape { Kind }

live muted = storage.slot("muted", false)
pub live is_on = not @muted.value

// A browser allows sound only after a click, so this is made for the first note.
var audio: AudioContext? = none

pub fn toggle() { @muted.set(not @muted.value) }

// Each kind of shape has its own note, so a misread stroke can be heard.
pub fn recognized(kind: Kind) {
  match kind {
    :ring => tone(523.25, 0.5)
    :bar => tone(659.25, 0.5)
    :hook => tone(783.99, 0.5)
    :smudge => tone(180, 0.25, bend: 0.6)
  }
}

pub fn arrival() {
  for pitch in [65.4, 92.5, 130.8] { tone(pitch, 1.6, bend: 3.0) }
}

pub fn sprout() { tone(220, 0.2, bend: 3.5) }

pub fn fanfare(grade: Grade) {
  pitches: List<F64> = match grade {
    :distinction => [523.25, 659.25, 783.99, 1046.5]
    :pass => [392.0, 523.25]
    :resit => [311.13, 293.66, 277.18]
  }

  for i, pitch in pitches { tone(pitch, 0.8, delay: F64(i) * 0.15) }
}

// The pitch slides to `bend` times itself as the note fades.
fn tone(pitch: F64, seconds: F64, bend: F64 = 1.0, delay: F64 = 0.0) {
  if not @is_on { return }
  if @audio is none and window.supports("AudioContext") { @audio = AudioContext() }
  context = @audio else return
  start = context.current_time + delay
  voice = OscillatorNode(context, type: :triangle)
  voice.frequency.set_value_at_time(pitch, start)
  voice.frequency.exponential_ramp_to_value_at_time(pitch * bend, start + seconds)

  volume = GainNode(context)
  volume.gain.set_value_at_time(0.001, start)
  volume.gain.exponential_ramp_to_value_at_time(0.09, start + 0.02)
  volume.gain.exponential_ramp_to_value_at_time(0.001, start + seconds)
  voice.connect(volume)
  volume.connect(context.destination)
  voice.start(start)
  voice.stop(start + seconds)
}
