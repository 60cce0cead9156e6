// The music for the dance.
import browser
import icons { Icon }
import storage
import ./game
import ./procession
import ./rules/tune { tune_of }

const keynote_hertz = 261.63

live is_wanted = storage.slot("wedding-islands.music", true)

// A browser allows sound only after a click or a key press, so this is made for the first note.
var audio: AudioContext? = none

// A note for each step, a drone on every third, and a chord to finish.
task accompany {
  restart on procession.steps_taken

  docking = game.dance else return
  step = procession.steps_taken
  if step == 0 or not @is_wanted.value { return }
  if procession.is_over {
    for i, note in [-12, 0, 4, 7, 12, 16] { pluck(note, delay: 0.07 * F64(i), seconds: 2.0) }
  } else {
    pluck(tune_of(docking.seam)[step - 1])
    if step % 3 == 1 {
      pluck(if step % 6 == 1 { -12 } else { -5 }, seconds: 0.9)
    }
  }
}

fn pluck(semitones: Int, delay: F64 = 0.0, seconds: F64 = 0.5) {
  if @audio is none and window.supports("AudioContext") { @audio = AudioContext() }
  context = @audio else return
  start = context.current_time + delay
  frequency = keynote_hertz * (F64(semitones) / 12.0).exp2()
  string = OscillatorNode(context, frequency: frequency, type: :triangle)
  volume = GainNode(context, gain: 0.0)
  volume.gain.set_value_at_time(0.0, start)
  volume.gain.linear_ramp_to_value_at_time(0.13, start + 0.01)
  volume.gain.exponential_ramp_to_value_at_time(0.001, start + seconds)
  string.connect(volume)
  volume.connect(context.destination)
  string.start(start)
  string.stop(start + seconds)
}

pub view MusicButton() {
  <button
    class="ghost icon"
    aria-label="Music"
    aria-pressed={@is_wanted.value}
    on.click={@is_wanted.set(not @is_wanted.value)}
  >
    <Icon name={if @is_wanted.value { icons.volume_2 } else { icons.volume_x }}/>
  </button>
}
