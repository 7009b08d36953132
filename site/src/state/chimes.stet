// The sound of the bells.
import browser
import storage

import ../rules/cast { person }
import ../rules/island { Islander }

// A bell's overtones aren't whole multiples of its note, which is what makes it sound like one.
// Each is a multiple of the note, and its loudness.
const overtones = [(0.5, 0.03), (1.0, 0.09), (2.0, 0.04), (2.76, 0.025), (5.4, 0.01)]

// Bells of one evening are struck this far apart, so that each can be heard.
const stagger_seconds = 0.05

// The notes leave by a port, so that a test can hear them. `note` is in hertz.
pub port Belfry {
  strike(note: F64, delay_seconds: F64)
}

live mute = storage.slot("is_muted", false)
pub live is_muted = @mute.value

// A browser allows sound only after a click or a key press, so this is made for the first bell.
var audio: AudioContext? = none

pub fn toggle_mute() { @mute.set(not @is_muted) }

pub fn ring(ringers: [Islander]) {
  if @is_muted or ringers.is_empty() { return }
  for i, who in ringers { Belfry.strike(person(who).note, F64(i) * stagger_seconds) }
}

pub data WebAudio {}

pub WebAudio is Belfry {
  fn strike(self, note: F64, delay_seconds: F64) {
    context = audio_context() else return
    sound(context, note, context.current_time + delay_seconds)
  }
}

fn audio_context() -> AudioContext? {
  if @audio is none and window.supports("AudioContext") { @audio = AudioContext() }
  @audio
}

fn sound(context: AudioContext, note: F64, start: F64) {
  for (multiple, loudness) in overtones {
    end = start + 2.4 / multiple.sqrt()
    tone = OscillatorNode(context, frequency: note * multiple)
    volume = GainNode(context)
    volume.gain.set_value_at_time(loudness, start)
    volume.gain.exponential_ramp_to_value_at_time(0.0001, end)
    tone.connect(volume)
    volume.connect(context.destination)
    tone.start(start)
    tone.stop(end)
  }
}
