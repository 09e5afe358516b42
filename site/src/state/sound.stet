// A note for each letter, and a chime for each coin.
import browser
import storage
import ./draft
import ./session

// In hertz. It's a pentatonic scale, with a note for each letter of the longest word.
const scale = [261.6, 293.7, 329.6, 392.0, 440.0, 523.3, 587.3, 659.3]

live wanted = storage.slot("shadow-tax-sound", false)
pub live is_on = @wanted.value

// A browser allows sound only after a click or a key press, so this is made for the first note.
var audio: AudioContext? = none

live letters_spelled = draft.letters.size + session.rival_fields.size

live coins_falling = if session.playback is some(playback) and playback.is_paying {
  playback.turn.tax.player
} else {
  0
}

pub fn toggle() {
  @wanted.set(not @is_on)
  ring(scale[5])
}

task sound_letters {
  restart on @letters_spelled

  if scale.get(@letters_spelled - 1) is some(pitch) { ring(pitch) }
}

task sound_coins {
  restart on @coins_falling

  for coin, pitch in scale.first_items(@coins_falling) {
    ring(pitch * 4.0, delay: 0.5 + 0.07 * F64(coin))
  }
}

fn ring(frequency: F64, delay: F64 = 0.0) {
  if not @is_on { return }
  if @audio is none and window.supports("AudioContext") { @audio = AudioContext() }
  context = @audio else return
  start = context.current_time + delay
  tone = OscillatorNode(context, frequency: frequency, type: :triangle)
  volume = GainNode(context)
  volume.gain.set_value_at_time(0.1, start)
  volume.gain.exponential_ramp_to_value_at_time(0.001, start + 0.4)
  tone.connect(volume)
  volume.connect(context.destination)
  tone.start(start)
  tone.stop(start + 0.4)
}
