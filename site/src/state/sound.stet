// A note for each letter, and a chime for each coin.
import storage
import ./draft
import ./present
import ./speaker { Speaker }

// In hertz. It's a pentatonic scale, with a note for each letter of the longest word.
const scale = [261.6, 293.7, 329.6, 392.0, 440.0, 523.3, 587.3, 659.3]

live wanted = storage.slot("shadow-tax-sound", false)
pub live is_on = @wanted.value

live letters_spelled = draft.letters.size + present.rival_fields.size

live coins_falling = if present.playback is some(playback) and playback.is_paying {
  playback.turn.tax.player
} else {
  0
}

pub fn toggle() {
  @wanted.set(not @is_on)
  ring(scale[5])
}

task sound_letters {
  restart on @letters_spelled

  if scale.get(@letters_spelled - 1) is some(pitch) { ring(pitch) }
}

task sound_coins {
  restart on @coins_falling

  for coin, pitch in scale.first_items(@coins_falling) {
    ring(pitch * 4.0, delay: 0.5 + 0.07 * F64(coin))
  }
}

fn ring(frequency: F64, delay: F64 = 0.0) {
  // No note is left waiting for the browser to allow it.
  claim before Speaker.play(_, _) { last Speaker.is_allowed() returned true }

  if @is_on and Speaker.is_allowed() { Speaker.play(frequency, delay) }
}
