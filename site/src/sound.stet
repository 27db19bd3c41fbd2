// A small music box. Notes are in semitones above middle C.
import browser
import storage

const major_scale = [0, 2, 4, 5, 7, 9, 11]

var audio: AudioContext? = none

// A choice that can't be saved still lasts for the visit, and isn't worth a notice over the game.
live setting = storage.slot("sound", true, shows_notice: false)
pub live is_on = @setting.value

pub fn toggle() { @setting.set(not @is_on) }

// A browser allows sound only after a click or a key press, so call this from one.
pub fn wake() {
  if @audio is none and window.supports("AudioContext") { @audio = AudioContext() }
}

// Each floor is a note higher than the last.
pub fn arrival(floor: Size) { play([major_scale[floor % 7] + 12 * (floor / 7)], 0.0) }

pub fn warning() { play([24, 21, 24, 21], 0.09) }
pub fn fall() { play([19, 16, 13, 10, 7, 4, 1, -2, -5, -12], 0.1) }
pub fn triumph() { play([0, 4, 7, 12, 7, 12, 16, 19, 24], 0.13) }

fn play(notes: [Int], seconds_apart: F64) {
  context = @audio else return
  if not @is_on { return }
  for i, note in notes {
    start = context.current_time + F64(i) * seconds_apart
    tone = OscillatorNode(context, frequency: 261.63 * (F64(note) / 12.0).exp2(), type: :triangle)
    volume = GainNode(context)
    volume.gain.set_value_at_time(0.1, start)
    volume.gain.exponential_ramp_to_value_at_time(0.001, start + 0.7)
    tone.connect(volume)
    volume.connect(context.destination)
    tone.start(start)
    tone.stop(start + 0.7)
  }
}
