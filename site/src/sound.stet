// A twang for a snag, a bell for a clean pass, and a horn for a ship that's in.
import browser
import storage

live setting = storage.slot("sweep-the-harbor-sound", true)
pub live is_on = @setting.value

// A browser allows sound only after a click or a key press, so this is made for the first order.
var audio: AudioContext? = none

pub fn toggle() { @setting.set(not @is_on) }

pub fn prepare() {
  if @is_on and @audio is none and window.supports("AudioContext") { @audio = AudioContext() }
}

// The pitch slides by the factor `bend`, while the volume dies away.
data Note { hertz: F64, bend: F64 = 1.0, volume: F64, seconds: F64, is_reedy: Bool = false }

pub type Cue = snag | clean_pass | arrival

fn notes(cue: Cue) -> List<Note> {
  match cue {
    :snag => [
      Note { hertz: 110.0, bend: 1.9, volume: 0.08, seconds: 0.8, is_reedy: true },
      Note { hertz: 90.0, bend: 0.5, volume: 0.3, seconds: 0.3 },
    ]
    :clean_pass => [
      Note { hertz: 880.0, volume: 0.1, seconds: 1.4 },
      Note { hertz: 2112.0, volume: 0.03, seconds: 0.7 },
    ]
    :arrival => [
      Note { hertz: 110.0, volume: 0.09, seconds: 3.0, is_reedy: true },
      Note { hertz: 138.6, volume: 0.07, seconds: 3.0, is_reedy: true },
    ]
  }
}

pub fn play(cue: Cue) {
  if not @is_on { return }
  context = @audio else return
  for note in notes(cue) { play_note(context, note) }
}

fn play_note(context: AudioContext, note: Note) {
  (start, end) = (context.current_time, context.current_time + note.seconds)
  tone = OscillatorNode(context, type: if note.is_reedy { :sawtooth } else { :sine })
  tone.frequency.set_value_at_time(note.hertz, start)
  tone.frequency.exponential_ramp_to_value_at_time(note.hertz * note.bend, end)

  volume = GainNode(context)
  volume.gain.set_value_at_time(0.0, start)
  volume.gain.linear_ramp_to_value_at_time(note.volume, start + 0.02)
  volume.gain.exponential_ramp_to_value_at_time(0.001, end)

  tone.connect(volume)
  volume.connect(context.destination)
  tone.start(start)
  tone.stop(end)
}
