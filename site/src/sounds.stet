// Little tunes for what happens in the playroom. They're made on the spot, so there's nothing to
// load.
import browser
import storage
import ./acrobat { Who }
import ./attempt { Attempt }

live muted = storage.slot("pretend-mirror-muted", false)
pub live is_on = not @muted.value

pub fn toggle() { @muted.set(@is_on) }

// A browser allows sound only after a click or a key press, so this is made for the first note.
var audio: AudioContext? = none

// Each pose has its own note, so a twin can be heard to land upright. Aron echoes Nora an octave
// down.
pub fn tumble(attempt: Attempt) {
  for who in Who.all {
    (octave, delay) = if who == :nora { (1.0, 0.0) } else { (0.5, 0.06) }
    pitch = octave * match who.twin(attempt.after).pose {
      :hands => 523.25
      :back => 659.25
      :feet => 783.99
    }

    if attempt.is_completed(who) {
      slide(pitch * 0.75, pitch, delay, 0.3)
    } else {
      slide(170.0, 70.0, 0.08, 0.18)
    }
  }
}

pub fn shimmer() { run_up([880.0, 1108.73, 1318.51, 1760.0], 0.0, 0.06) }

pub fn fanfare() { run_up([523.25, 659.25, 783.99, 1046.5], 0.42, 0.13) }

fn run_up(pitches: [F64], delay: F64, gap: F64) {
  for i, pitch in pitches { slide(pitch, pitch, delay + F64(i) * gap, 0.7) }
}

// Plays one note, which bends from one pitch to another as it fades. Times are in seconds.
fn slide(from: F64, to: F64, delay: F64, length: F64) {
  if not @is_on { return }
  if @audio is none and window.supports("AudioContext") { @audio = AudioContext() }
  context = @audio else return

  start = context.current_time + delay
  tone = OscillatorNode(context, type: :triangle)
  tone.frequency.set_value_at_time(from, start)
  tone.frequency.exponential_ramp_to_value_at_time(to, start + length / 3.0)
  volume = GainNode(context)
  volume.gain.set_value_at_time(0.12, start)
  volume.gain.exponential_ramp_to_value_at_time(0.001, start + length)
  tone.connect(volume)
  volume.connect(context.destination)
  tone.start(start)
  tone.stop(start + length)
}
