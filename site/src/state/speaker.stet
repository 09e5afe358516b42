// The browser's audio. It's behind a port so that a test can listen.
import browser

pub port Speaker {
  // A browser allows sound only after a click or a key press. It holds back a note that's played
  // any sooner, and sounds it then.
  is_allowed() -> Bool

  // The frequency is in hertz, and the delay in seconds.
  play(frequency: F64, delay: F64)
}

pub data WebAudio {}

// This is made for the first note.
var audio: AudioContext? = none

pub WebAudio is Speaker {
  fn is_allowed(self) -> Bool { navigator.user_activation.has_been_active }

  fn play(self, frequency: F64, delay: F64) {
    if speaker.audio is none and window.supports("AudioContext") { speaker.audio = AudioContext() }
    context = speaker.audio else return
    start = context.current_time + delay
    tone = OscillatorNode(context, frequency: frequency, type: :triangle)
    volume = GainNode(context)
    volume.gain.set_value_at_time(0.1, start)
    volume.gain.exponential_ramp_to_value_at_time(0.001, start + 0.4)
    tone.connect(volume)
    volume.connect(context.destination)
    tone.start(start)
    tone.stop(start + 0.4)
  }
}
