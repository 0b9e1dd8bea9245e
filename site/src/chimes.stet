// The sounds, which are off until they're asked for. Peas patter, flowers chime, and a replay plays
// its route as a tune.
import browser
import shading { random }
import ./studio { Status }

const peas_per_tick = 14
const pentatonic_semitones = [0, 2, 4, 7, 9]

data Note { hertz: F64, loudness: F64, seconds: F64 }

pub var is_on = false

// A browser allows sound only after a click or a key press, so this is made when it's turned on.
var audio: AudioContext? = none

pub fn toggle() {
  @is_on = not @is_on
  if @audio is none and window.supports("AudioContext") { @audio = AudioContext() }
}

// Sounds whatever has happened from one frame to the next.
pub fn accompany(before: Status, after: Status) {
  if @is_on and @audio is some(audio) {
    for note in notes_between(before, after) { play(audio, note) }
  }
}

// So many steps up a pentatonic scale from the A above middle C.
fn hertz_of(step: Int) -> F64 {
  semitones = step.floor_div(5) * 12 + pentatonic_semitones[step.floor_mod(5)]
  440.0 * (F64(semitones) / 12.0).exp2()
}

fn notes_between(before: Status, after: Status) -> List<Note> {
  // Another picture's peas and flowers haven't just come.
  if after.showing != before.showing { return [] }

  var notes = List<Note>()
  if after.peas / peas_per_tick > before.peas / peas_per_tick {
    luck = F64(random(after.peas))
    notes.push(Note { hertz: 1400.0 + luck * 1600.0, loudness: 0.03 - luck * 0.025, seconds: 0.04 })
  }

  if after.flowers > before.flowers {
    notes.push(Note { hertz: hertz_of(after.flowers * 3 % 8), loudness: 0.12, seconds: 3.0 })
  }

  // The tune goes up a step for each slot that the pea moves to the right.
  if after.story is some(story) and story.bounces > (before.story?.bounces else 0) {
    step = story.route.drift(story.bounces).floor_div(2) + 1
    notes.push(Note { hertz: hertz_of(step), loudness: 0.09, seconds: 0.6 })
  }

  notes
}

fn play(context: AudioContext, note: Note) {
  now = context.current_time
  tone = OscillatorNode(context, frequency: note.hertz, type: :sine)
  volume = GainNode(context)
  volume.gain.set_value_at_time(note.loudness, now)
  volume.gain.exponential_ramp_to_value_at_time(0.0005, now + note.seconds)
  tone.connect(volume)
  volume.connect(context.destination)
  tone.start(now)
  tone.stop(now + note.seconds)
}
