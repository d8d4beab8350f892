// The game's sounds, and the button that silences them. They play only while it's drawn.
import browser
import icons { Icon }
import ../state/play
import ../state/preferences
import ../state/timer
import ../state/tracing
import ../state/turn

// A pentatonic scale, in semitones above middle C, with a note for each letter of the longest word.
const scale = [0, 2, 4, 7, 9, 12, 14, 16]

var audio: AudioContext? = none

fn pluck(semitones: Int, after: F64 = 0.0, lasting: F64 = 0.4) {
  if preferences.current.is_muted { return }
  if @audio is none and window.supports("AudioContext") { @audio = AudioContext() }
  context = @audio else return

  start = context.current_time + after
  tone =
    OscillatorNode(context, frequency: 261.63 * (F64(semitones) / 12.0).exp2(), type: :triangle)
  volume = GainNode(context)
  volume.gain.set_value_at_time(0.12, start)
  volume.gain.exponential_ramp_to_value_at_time(0.001, start + lasting)
  tone.connect(volume)
  volume.connect(context.destination)
  tone.start(start)
  tone.stop(start + lasting)
}

pub view Sound() {
  live is_muted = preferences.current.is_muted

  task ring_letters {
    restart on tracing.trace.path.size

    if scale.get(tracing.trace.path.size - 1) is some(note) { pluck(note) }
  }

  task ring_stitches {
    restart on turn.spent.size

    if scale.get(turn.spent.size - 1) is some(note) { pluck(note + 12, lasting: 0.2) }
  }

  task grumble {
    restart on tracing.slip

    if tracing.slip is not none { pluck(-17, lasting: 0.2) }
  }

  task tick {
    run while timer.is_urgent
    restart on timer.seconds_left

    // A kept game may come back paused in its last seconds.
    if not timer.is_paused { pluck(24, lasting: 0.05) }
  }

  task celebrate {
    run while play.game.ending is not none

    for i, note in scale { pluck(note, after: F64(i) * 0.09, lasting: 1.2) }
  }

  <button
    class="icon"
    aria-label="Mute"
    data-tip="Mute"
    aria-pressed={@is_muted}
    on.click={preferences.set_muted(not @is_muted)}
  >
    <Icon name={if @is_muted { icons.volume_x } else { icons.volume_2 }}/>
  </button>
}
